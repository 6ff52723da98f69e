// What every change to the stored data has to pass, whichever route or job makes it. Nothing here
// calls the routes' helpers, so that a slip in one isn't repeated.
//
// Every rule is both checked as a change is saved and proved, and its proof is on the next line.
// - `keeps_rule` is for a rule that's proved whatever rows the store had before.
// - `guard_rule` is for one that's proved if they were consistent, as every change is proved to
//   leave them. `keeps_rule` has no place for that condition.
part of state

import error

pub State is saved_state.Stored {
  // A request that began with a token which has since been replaced saves nothing.
  fn check_caller(self, user: saved_state.AppUser, _now: Moment) {
    hash = user.key_hash else return
    if @registrars.get(user.id)?.token_hash != hash { fail error.new(401, code: "token_replaced") }
  }

  fn rules(before: State, after: State, edit tx: Tx) {
    // This has no `..`, so that a new field has to be listed here. Give it rules too.
    State { registrars: _, domains: _, transfers: _, history: _, response_seconds: _ } = after

    check_registrars_and_period(before, after, edit tx)
    check_domains(before, after, edit tx)
    check_transfers(before, after, edit tx)
    check_codes(before, after, edit tx)
    check_moves(before, after, edit tx)
    check_history(before, after, edit tx)
    proved require if starts_consistent(before, tx) { after.is_consistent() }
  }
}

// `skips_proof` leaves out the tests that break a rule on purpose.
spec fn starts_consistent(before: State, tx: Tx) -> Bool {
  not tx.skips_proof and before.is_consistent()
}

// ---- Registrars and the response period ----

fn check_registrars_and_period(before: State, after: State, edit tx: Tx) {
  State { registrars, response_seconds, .. } = after
  is_operator = tx.role == operator_role

  kept_registrars = tx.keeps_rule(
    "only the operator changes registrars, and none is removed",
    registrars.all_changes(before.registrars, (_, _, now) => is_operator and now is not none),
  )
  proved require kept_registrars

  kept_generations = tx.keeps_rule(
    "a new token starts a new generation",
    registrars.all_changes(before.registrars, (_, was, now) => {
      earlier = was else return true
      now is some(later) and (later == earlier or later.generation > earlier.generation)
    }),
  )
  proved require kept_generations

  kept_period = tx.keeps_rule(
    "only the operator sets the response period",
    is_operator or response_seconds == before.response_seconds,
  )
  proved require kept_period
}

// ---- Domains and their locks ----

fn check_domains(before: State, after: State, edit tx: Tx) {
  State { registrars, domains, .. } = after
  is_operator = tx.role == operator_role

  only_operator_registers = domains.all_changes(before.domains, (_, was, now) => {
    now is not none and (was is not none or is_operator)
  })

  tx.guard_rule("only the operator registers a name, and none is removed", only_operator_registers)
  proved require if starts_consistent(before, tx) { only_operator_registers }

  registrar_exists =
    domains.all_new_values(before.domains, domain => domain.registrar, id => registrars.has(id))
  tx.guard_rule("a domain's registrar exists", registrar_exists)
  proved require if starts_consistent(before, tx) { registrar_exists }

  only_own_locks = domains.all_changes(before.domains, (_, was, now) => {
    (was?.status is some(:locked)) == (now?.status is some(:locked)) or was?.registrar == tx.user_id
  })

  tx.guard_rule("only a domain's registrar locks or unlocks it", only_own_locks)
  proved require if starts_consistent(before, tx) { only_own_locks }
}

// ---- Opening and closing a transfer ----

fn check_transfers(before: State, after: State, edit tx: Tx) {
  State { domains, transfers, .. } = after

  kept_requests = tx.keeps_rule(
    "a registrar requests a transfer for itself, of another's unlocked domain",
    transfers.all_changes(before.transfers, (_, was, now) => {
      was is not none or (now is some(transfer) and is_fair_request(before, tx, transfer))
    }),
  )
  proved require kept_requests

  kept_final = tx.keeps_rule(
    "a closed transfer never changes",
    transfers.all_old_rows(before.transfers, was => was.status == :pending),
  )
  proved require kept_final

  kept_closings = tx.keeps_rule(
    "a transfer is closed by the right side, at the right time",
    transfers.all_changes(before.transfers, (_, was, now) => {
      pending = was else return true
      now is some(closed) and is_fair_closing(tx, pending, closed)
    }),
  )
  proved require kept_closings

  kept_settled = tx.keeps_rule(
    "a domain follows its transfer",
    transfers.all_changes(before.transfers, (id, _, now) => {
      now is some(transfer) and follows_transfer(domains.get(transfer.domain), id, transfer)
    }),
  )
  proved require kept_settled
}

// An `unlocked` domain has neither a lock nor a pending transfer, so whichever came first wins.
fn is_fair_request(before: State, tx: Tx, transfer: Transfer) -> Bool {
  transfer.status == :pending
    and transfer.gaining == tx.user_id
    and transfer.gaining != transfer.losing
    and before.registrars.has(transfer.gaining)
    and before.domains.get(transfer.domain) is some(domain)
    and domain.registrar == transfer.losing
    and domain.status == :unlocked
    and transfer.requested_at == tx.now
    and transfer.deadline == tx.now + Duration.from_seconds(before.response_seconds)
}

fn is_fair_closing(tx: Tx, pending: Transfer, closed: Transfer) -> Bool {
  is_allowed = match closed.status {
    :pending => false
    :approved | :rejected => tx.user_id == pending.losing and tx.now < pending.deadline
    :canceled => tx.user_id == pending.gaining and tx.now < pending.deadline
    :auto_approved => tx.now >= pending.deadline
  }

  is_allowed and closed == Transfer { ..pending, status: closed.status, closed_at: tx.now }
}

fn follows_transfer(domain: Domain?, id: Str, transfer: Transfer) -> Bool {
  match transfer.status {
    :pending => domain == Domain { registrar: transfer.losing, status: :pending(id) }
    :approved | :auto_approved => domain
      == Domain { registrar: transfer.gaining, status: :unlocked }
    :canceled => domain == Domain { registrar: transfer.losing, status: :unlocked }
    :rejected =>
      domain?.registrar == transfer.losing and domain?.status is some(:unlocked | :locked)
  }
}

// ---- Authorization codes ----

fn check_codes(before: State, after: State, edit tx: Tx) {
  State { domains, transfers, .. } = after

  codes_are_fair = domains.all_changes(before.domains, (_, was, now) => {
    now is some(domain) and is_fair_code_change(before, tx, was, domain)
  })

  tx.guard_rule(
    "only a domain's registrar or the operator revokes its code, or issues one for up to 30 days",
    codes_are_fair,
  )
  proved require if starts_consistent(before, tx) { codes_are_fair }

  // The rules can't see which code was sent, so `transfers.open` claims that. This one is used
  // up, because a pending domain has none.
  kept_consent = tx.keeps_rule(
    "a transfer only opens while its domain has a live code",
    transfers.all_changes(before.transfers, (_, was, now) => {
      if was is not none { return true }
      transfer = now else return false
      before.domains.get(transfer.domain) is some(domain)
        and code_is_live_for_rules(before, tx, domain)
    }),
  )
  proved require kept_consent

  // These are only proved, since they're about every domain and not just those that changed.
  if not tx.skips_proof {
    proved require if before.has_no_future_codes() { after.has_no_future_codes() }
    proved require if before.has_no_future_codes() { no_code_outlives_a_token(before, after) }
  }
}

// The rules and the claims each say for themselves what a live code is. Neither calls the program's
// `State.live_code`, so that a slip there isn't repeated.
fn code_is_live_for_rules(state: State, tx: Tx, domain: Domain) -> Bool {
  domain.code is some(code)
    and tx.now < code.expires_at
    and state.registrars.get(domain.registrar)?.generation == code.generation
}

pub spec fn State.code_is_live_for_claims(self, domain: Domain, now: Moment) -> Bool {
  domain.code is some(code)
    and now < code.expires_at
    and @registrars.row(domain.registrar)?.generation == code.generation
}

fn is_fair_code_change(before: State, tx: Tx, was: Domain?, now: Domain) -> Bool {
  // A lock or a request ends a code too, and each has its own rule.
  if now.code == was?.code or now.status != :unlocked { return true }
  was?.status == :unlocked
    and (was?.registrar == tx.user_id or tx.role == operator_role)
    and if now.code is some(code) {
      code_is_live_for_rules(before, tx, now) and code.expires_at <= tx.now + 24h * 30
    } else {
      true
    }
}

// The harm from a leak. If a code is live after a change, by any clock, then that change didn't
// replace its registrar's token, and didn't bring it back from an earlier replacement either.
spec fn no_code_outlives_a_token(before: State, after: State) -> Bool {
  every name: DomainName, now: Moment {
    if after.domains.row(name) is some(domain) and after.code_is_live_for_claims(domain, now) {
      after.registrars.row(domain.registrar)?.token_hash
          == before.registrars.row(domain.registrar)?.token_hash
        and if before.domains.row(name) is some(was) and was.code == domain.code {
          before.code_is_live_for_claims(was, now)
        }
    }
  }
}

// Such a code would come to life when its registrar's token was replaced.
spec fn State.has_no_future_codes(self) -> Bool {
  every name: DomainName {
    if @domains.row(name) is some(domain) and domain.code is some(code) {
      @registrars.row(domain.registrar) is some(holder) and code.generation <= holder.generation
    }
  }
}

// ---- Moving a domain to another registrar ----

fn check_moves(before: State, after: State, edit tx: Tx) {
  State { domains, transfers, .. } = after

  only_approved_moves = domains.all_changes(before.domains, (name, was, now) => {
    domain = was else return true
    if now?.registrar == domain.registrar { return true }
    :pending(id) = domain.status else return false
    transfer = transfers.get(id) else return false
    transfer.status is :approved | :auto_approved
      and transfer.domain == name
      and transfer.gaining == now?.registrar
  })

  tx.guard_rule("only an approved transfer moves a domain", only_approved_moves)
  proved require if starts_consistent(before, tx) { only_approved_moves }

  // The harm that the rules above are meant to prevent, from the losing registrar's side.
  nobody_is_robbed = domains.all_changes(before.domains, (_, was, now) => {
    domain = was else return true
    now?.registrar == domain.registrar or could_have_refused(before, tx, domain)
  })

  tx.guard_rule("nobody loses a domain without a chance to refuse", nobody_is_robbed)
  proved require if starts_consistent(before, tx) { nobody_is_robbed }
}

// The domain's registrar was asked, hadn't answered, and is now either acting itself or out of
// time.
fn could_have_refused(before: State, tx: Tx, domain: Domain) -> Bool {
  :pending(id) = domain.status else return false
  asked = before.transfers.get(id) else return false
  asked.losing == domain.registrar
    and asked.closed_at is none
    and (tx.user_id == domain.registrar or tx.now >= asked.deadline)
}

// ---- History ----

fn check_history(before: State, after: State, edit tx: Tx) {
  State { domains, history, .. } = after

  kept_recorded = tx.keeps_rule(
    "each change to a domain is the next event in its history",
    domains.all_changes(before.domains, (name, was, now) => {
      if only_forgets_ended_code(before, tx, was, now) { return true }
      next = (copy name, before.history.count_under(name) + 1)
      event = history.get(next) else return false
      not before.history.has(next)
        and event.at == tx.now
        and event.by == tx.user_id
        and event.registrar == now?.registrar
    }),
  )
  proved require kept_recorded

  kept_history =
    tx.keeps_rule("history is never rewritten", history.all_old_rows(before.history, _ => false))
  proved require kept_history

  events_are_true = history.all_changes(before.history, ((name, number), _, now) => {
    event = now else return false
    next = before.history.count_under(name) + 1
    (was, domain) = (before.domains.get(name), domains.get(name))

    // A rejection and a lock are the only two steps that one change may take.
    if was?.status is some(:pending(id)) and domain?.status is some(:locked) {
      (number == next or number == next + 1) and tells_rejection_and_lock(after, name, next, id)
    } else {
      number == next
        and tells_change(event, was, domain, after)
        and not only_forgets_ended_code(before, tx, was, domain)
    }
  })

  tx.guard_rule("an event says what happened to its domain", events_are_true)
  proved require if starts_consistent(before, tx) { events_are_true }

  // This is only proved, and isn't checked as a change is saved.
  if not tx.skips_proof {
    proved require no_transfer_goes_untold(before, after)
  }
}

// That's the one edit of a domain's row that nobody can see, and so the one that has no event.
fn only_forgets_ended_code(before: State, tx: Tx, was: Domain?, now: Domain?) -> Bool {
  domain = was else return false
  domain.code is not none
    and not code_is_live_for_rules(before, tx, domain)
    and now == Domain { ..domain, code: none }
}

// Whether the event has the action and the transfer that took a domain from `was` to `now`.
fn tells_change(event: Event, was: Domain?, now: Domain?, after: State) -> Bool {
  match (was?.status, now?.status) {
    (none, some(:unlocked)) => event.action == :registered and event.transfer is none
    (some(:unlocked), some(:unlocked)) => now?.code != was?.code
      and event.action == (if now?.code is none { Action.code_revoked } else { Action.code_issued })
      and event.transfer is none
    (some(:unlocked), some(:locked)) => event.action == :locked and event.transfer is none
    (some(:locked), some(:unlocked)) => event.action == :unlocked and event.transfer is none
    (some(:unlocked), some(:pending(id))) => event.action == :requested and event.transfer == id
    (some(:pending(id)), some(:unlocked)) => event.transfer == id
      and after.transfers.get(id) is some(closed)
      and tells_closing(event, closed)
    else => false
  }
}

// Whether the event with this number rejects the transfer, and the one after it is a lock with the
// same time, caller and registrar.
fn tells_rejection_and_lock(after: State, name: DomainName, number: Int, id: Str) -> Bool {
  rejection = after.history.get((name, number)) else return false
  rejection.action == :rejected
    and rejection.transfer == id
    and after.transfers.get(id)?.status == :rejected
    and after.history.get((name, number + 1))
      == Event { ..rejection, action: :locked, transfer: none }
}

fn tells_closing(event: Event, closed: Transfer) -> Bool {
  match closed.status {
    :pending => false
    :approved => event.action == :approved
    :rejected => event.action == :rejected
    :canceled => event.action == :canceled
    :auto_approved => event.action == :auto_approved and event.by == ""
  }
}

// The rules on history start from the domain. This starts from the transfer, so it would notice one
// that opened or closed without touching its domain.
spec fn no_transfer_goes_untold(before: State, after: State) -> Bool {
  every id: Text {
    if after.transfers.row(id) is some(transfer) and before.transfers.row(id) != transfer {
      next = (transfer.domain, before.history.count_in(:under(transfer.domain)) + 1)
      after.history.row(next)?.transfer == id
    }
  }
}

// ---- Consistent states ----

// Pending transfers and pending domains name each other, and each such transfer would go to a
// registrar that exists.
pub spec fn State.is_consistent(self) -> Bool {
  transfers_have_domains = every id: Text {
    if @transfers.row(id) is some(transfer) and transfer.status == :pending {
      @domains.row(transfer.domain) == Domain { registrar: transfer.losing, status: :pending(id) }
        and @registrars.row(transfer.gaining) is not none
    }
  }

  domains_have_transfers = every name: DomainName {
    if @domains.row(name) is some(domain) and domain.status is :pending(id) {
      @transfers.row(id) is some(transfer)
        and transfer.status == :pending
        and transfer.domain == name
    }
  }

  transfers_have_domains and domains_have_transfers
}

pub proof fn new_state_is_consistent() {
  claim State {}.is_consistent() and State {}.has_no_future_codes()
}

pub proof fn one_pending_transfer_for_a_domain(state: State, id: Text, other_id: Text) {
  require state.is_consistent()
  claim if state.transfers.row(id) is some(one) and state.transfers.row(other_id) is some(other) {
    id == other_id
      or one.domain != other.domain
      or one.status != :pending
      or other.status != :pending
  }
}
