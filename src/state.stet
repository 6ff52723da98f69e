// The stored data, and the rules that every change to it has to follow.
import error
import server/saved_state { Tx }
import server/store

pub const registrar_role = 0
pub const operator_role = 1

pub data Registrar { token_hash: Text }
pub data RegistrarIndexes { token_hash: store.Index<Text> }

RegistrarIndexes is store.Indexes<Text, Registrar> {
  fn add_keys(edit self, _id: Text, registrar: Registrar) {
    @token_hash.add_unique(registrar.token_hash)
  }
}

pub type State {
  pub registrars: store.Table<Text, Registrar, store.InMemory, RegistrarIndexes> = store.Table(),
}

pub State is store.Tables

pub const database = saved_state.Database<State>.new()

pub State is saved_state.Stored {
  // A request that began with a token which has since been replaced saves nothing.
  fn check_caller(self, user: saved_state.AppUser, _now: Moment) {
    hash = user.key_hash else return
    if @registrars.get(user.id)?.token_hash != hash { fail error.new(401, code: "token_replaced") }
  }

  // These don't call the routes' helpers, so that a slip in one isn't repeated here.
  fn rules(before: State, after: State, edit tx: Tx) {
    State { registrars } = after
    is_operator = tx.role == operator_role

    kept_registrars = tx.keeps_rule(
      "only the operator changes registrars, and none is removed",
      registrars.all_changes(before.registrars, (_, _, now) => is_operator and now is not none),
    )
    proved require kept_registrars
  }
}
