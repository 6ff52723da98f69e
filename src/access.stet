// Who is calling, and what they may see and do. The operator's token is a setting, and registrars'
// tokens are in the store.
import codec
import error
import keys
import settings
import server/auth
import server/http
import server/saved_state { Tx }
import ./state { database, operator_role, registrar_role, Domain, Transfer }

pub type Operator = http.Staff<Text>

// What history calls the operator. No registrar can have this id, because of the colon.
const operator_id = "registry:operator"

pub fn operator_key() -> keys.Key {
  key = Keys.get("OPERATOR_TOKEN") else fail settings.invalid("OPERATOR_TOKEN", "is required")
  if not keys.has_min_size(key, 16) {
    fail settings.invalid("OPERATOR_TOKEN", "needs at least 16 bytes")
  }

  key
}

pub fn sign_in(request: http.SignInRequest, operator_key: keys.Key) -> auth.SignIn<Text> {
  operator = auth.verify_key("OPERATOR_TOKEN", request.bearer(), operator_key) catch e {
    return auth.key_unavailable(e)
  }

  if operator is not none {
    return auth.by_proof_lookup(operator, _ => :found(operator_id, operator_role))
  }

  auth.by_hash(request.bearer(), hash => {
    match database.state().registrars.find(it => it.token_hash, codec.hex(hash)) {
      some((id, _)) => :found(id, registrar_role)
      none => :unknown
    }
  })
}

// The server gives a handler a `SignedIn`, and the store gives a change a `Tx`. Both turn into this
// before anything is decided about who is calling.
pub data Caller { id: Str, role: Int }

pub fn Caller.of_request(signed_in: http.SignedIn<Text>) -> Caller {
  Caller { id: signed_in.id, role: signed_in.role }
}

// Use this one inside a change, since the rules' proofs don't know that the two are the same.
pub fn Caller.of_change(tx: Tx) -> Caller { Caller { id: tx.user_id, role: tx.role } }

pub fn Caller.is_operator(self) -> Bool { @role == operator_role }

pub fn Caller.holds(self, domain: Domain) -> Bool { @id == domain.registrar }

pub fn Caller.has_part_in(self, transfer: Transfer) -> Bool {
  @id == transfer.losing or @id == transfer.gaining
}

pub fn Caller.may_see(self, transfer: Transfer) -> Bool { @is_operator() or @has_part_in(transfer) }

// Whether the caller may issue and revoke the domain's code, and see when it expires. The operator
// may do that for any domain, so that it can help a customer whose registrar doesn't answer.
pub fn Caller.manages_code(self, domain: Domain) -> Bool { @is_operator() or @holds(domain) }

// A route that takes an `Operator` has already tested this, but the rules' proofs only see what's
// tested inside the change.
pub fn require_operator(tx: Tx) {
  if not Caller.of_change(tx).is_operator() { fail error.forbidden() }
}
