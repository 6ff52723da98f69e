// Who is calling. The operator's token is a setting, and registrars' tokens are in the store.
import codec
import error
import keys
import settings
import server/auth
import server/http
import server/saved_state { Tx }
import ./state { database, operator_role, registrar_role, Domain, Transfer }

pub type Operator = http.Staff<Text>

// What history calls the operator. No registrar can have this id, because of the colon.
const operator_id = "registry:operator"

pub fn operator_key() -> keys.Key {
  key = Keys.get("OPERATOR_TOKEN") else fail settings.invalid("OPERATOR_TOKEN", "is required")
  if not keys.has_min_size(key, 16) {
    fail settings.invalid("OPERATOR_TOKEN", "needs at least 16 bytes")
  }

  key
}

pub fn sign_in(request: http.SignInRequest, operator_key: keys.Key) -> auth.SignIn<Text> {
  operator = auth.verify_key("OPERATOR_TOKEN", request.bearer(), operator_key) catch e {
    return auth.key_unavailable(e)
  }

  if operator is not none {
    return auth.by_proof_lookup(operator, _ => :found(operator_id, operator_role))
  }

  auth.by_hash(request.bearer(), hash => {
    match database.state().registrars.find(it => it.token_hash, codec.hex(hash)) {
      some((id, _)) => :found(id, registrar_role)
      none => :unknown
    }
  })
}

pub fn is_operator(caller: http.SignedIn<Text>) -> Bool { caller.role == operator_role }

pub fn may_see(user_id: Str, role: Int, transfer: Transfer) -> Bool {
  role == operator_role or user_id == transfer.losing or user_id == transfer.gaining
}

// The operator does, for a customer whose registrar doesn't answer.
pub fn manages_code(user_id: Str, role: Int, domain: Domain) -> Bool {
  role == operator_role or user_id == domain.registrar
}

// A route that takes an `Operator` has already tested this, but the rules' proofs only see what's
// tested inside the change.
pub fn require_operator(tx: Tx) {
  if tx.role != operator_role { fail error.forbidden() }
}
