// What every change to the stored data has to pass, whichever route or job makes it.
part of state

import error

pub State is saved_state.Stored {
  // A request that began with a token which has since been replaced saves nothing.
  fn check_caller(self, user: saved_state.AppUser, _now: Moment) {
    hash = user.key_hash else return
    if @registrars.get(user.id)?.token_hash != hash { fail error.new(401, code: "token_replaced") }
  }

  // These don't call the routes' helpers, so that a slip in one isn't repeated here.
  fn rules(before: State, after: State, edit tx: Tx) {
    State { registrars, domains, transfers, history, response_seconds } = after
    is_operator = tx.role == operator_role

    kept_registrars = tx.keeps_rule(
      "only the operator changes registrars, and none is removed",
      registrars.all_changes(before.registrars, (_, _, now) => is_operator and now is not none),
    )
    proved require kept_registrars

    kept_period = tx.keeps_rule(
      "only the operator sets the response period",
      is_operator or response_seconds == before.response_seconds,
    )
    proved require kept_period

    kept_registration = tx.keeps_rule(
      "only the operator registers a name, and none is removed",
      domains.all_changes(before.domains, (_, was, now) => {
        now is not none and (was is not none or is_operator)
      }),
    )
    proved require kept_registration

    kept_registrar_exists = tx.keeps_rule(
      "a domain's registrar exists",
      domains.all_new_values(before.domains, domain => domain.registrar, id => registrars.has(id)),
    )
    proved require kept_registrar_exists

    kept_locks = tx.keeps_rule(
      "only a domain's registrar locks or unlocks it",
      domains.all_changes(before.domains, (_, was, now) => {
        (was?.status is some(:locked)) == (now?.status is some(:locked))
          or was?.registrar == tx.user_id
      }),
    )
    proved require kept_locks

    kept_requests = tx.keeps_rule(
      "a registrar requests a transfer for itself, of another's unlocked domain",
      transfers.all_changes(before.transfers, (_, was, now) => {
        was is not none or (now is some(transfer) and is_fair_request(before, tx, transfer))
      }),
    )
    proved require kept_requests

    kept_recorded = tx.keeps_rule(
      "each change to a domain is the next event in its history",
      domains.all_changes(before.domains, (name, _, now) => {
        next = (copy name, before.history.count_under(name) + 1)
        event = history.get(next) else return false
        not before.history.has(next)
          and event.at == tx.now
          and event.by == tx.user_id
          and event.registrar == now?.registrar
      }),
    )
    proved require kept_recorded

    kept_history =
      tx.keeps_rule("history is never rewritten", history.all_old_rows(before.history, _ => false))
    proved require kept_history
  }
}

// An `unlocked` domain has neither a lock nor a pending transfer, so whichever came first wins.
fn is_fair_request(before: State, tx: Tx, transfer: Transfer) -> Bool {
  transfer.status == :pending
    and transfer.gaining == tx.user_id
    and transfer.gaining != transfer.losing
    and before.registrars.has(transfer.gaining)
    and before.domains.get(transfer.domain)
      == Domain { registrar: transfer.losing, status: :unlocked }
    and transfer.requested_at == tx.now
    and transfer.deadline == tx.now + Duration.from_seconds(before.response_seconds)
}
