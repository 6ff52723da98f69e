// The stored data, and the rules that every change to it has to follow.
import error
import server/saved_state { Tx }
import server/store
import ./names { DomainName }

pub const registrar_role = 0
pub const operator_role = 1

pub data Registrar { token_hash: Text }
pub data RegistrarIndexes { token_hash: store.Index<Text> }

RegistrarIndexes is store.Indexes<Text, Registrar> {
  fn add_keys(edit self, _id: Text, registrar: Registrar) {
    @token_hash.add_unique(registrar.token_hash)
  }
}

pub type DomainStatus = unlocked | locked
pub data Domain { registrar: Text, status: DomainStatus = :unlocked }
pub data DomainIndexes { registrar: store.Index<Text> }

DomainIndexes is store.Indexes<DomainName, Domain> {
  fn add_keys(edit self, _name: DomainName, domain: Domain) { @registrar.add(domain.registrar) }
}

pub type Action = registered | locked | unlocked

// One change to a domain. `registrar` is who had the domain afterward.
pub data Event { at: Moment, action: Action, by: Text, registrar: Text }

pub type ResponseSeconds = Int where 1 <= it <= 365 * 86_400

pub type State {
  pub registrars: store.Table<Text, Registrar, store.InMemory, RegistrarIndexes> = store.Table(),
  pub domains: store.Table<DomainName, Domain, store.InMemory, DomainIndexes> = store.Table(),
  pub history: store.Table<(DomainName, Int), Event> = store.Table(),  // numbered from 1
  pub response_seconds: ResponseSeconds = 5 * 86_400,
}

pub State is store.Tables

pub const database = saved_state.Database<State>.new()

// Saves a domain, and adds the change to its history.
pub fn State.record(edit self, tx: Tx, name: DomainName, domain: Domain, action: Action) {
  event = Event { at: tx.now, action, by: tx.user_id, registrar: domain.registrar }
  @history.insert((name, @history.count_under(name) + 1), event)
  @domains.put(name, domain)
}

pub State is saved_state.Stored {
  // A request that began with a token which has since been replaced saves nothing.
  fn check_caller(self, user: saved_state.AppUser, _now: Moment) {
    hash = user.key_hash else return
    if @registrars.get(user.id)?.token_hash != hash { fail error.new(401, code: "token_replaced") }
  }

  // These don't call the routes' helpers, so that a slip in one isn't repeated here.
  fn rules(before: State, after: State, edit tx: Tx) {
    State { registrars, domains, history, response_seconds } = after
    is_operator = tx.role == operator_role

    kept_registrars = tx.keeps_rule(
      "only the operator changes registrars, and none is removed",
      registrars.all_changes(before.registrars, (_, _, now) => is_operator and now is not none),
    )
    proved require kept_registrars

    kept_period = tx.keeps_rule(
      "only the operator sets the response period",
      is_operator or response_seconds == before.response_seconds,
    )
    proved require kept_period

    kept_registration = tx.keeps_rule(
      "only the operator registers a name, and none is removed",
      domains.all_changes(before.domains, (_, was, now) => {
        now is not none and (was is not none or is_operator)
      }),
    )
    proved require kept_registration

    kept_registrar_exists = tx.keeps_rule(
      "a domain's registrar exists",
      domains.all_new_values(before.domains, domain => domain.registrar, id => registrars.has(id)),
    )
    proved require kept_registrar_exists

    kept_locks = tx.keeps_rule(
      "only a domain's registrar locks or unlocks it",
      domains.all_changes(before.domains, (_, was, now) => {
        (was?.status is some(:locked)) == (now?.status is some(:locked))
          or was?.registrar == tx.user_id
      }),
    )
    proved require kept_locks

    kept_recorded = tx.keeps_rule(
      "each change to a domain is the next event in its history",
      domains.all_changes(before.domains, (name, _, now) => {
        next = (copy name, before.history.count_under(name) + 1)
        event = history.get(next) else return false
        not before.history.has(next)
          and event.at == tx.now
          and event.by == tx.user_id
          and event.registrar == now?.registrar
      }),
    )
    proved require kept_recorded

    kept_history =
      tx.keeps_rule("history is never rewritten", history.all_old_rows(before.history, _ => false))
    proved require kept_history
  }
}
