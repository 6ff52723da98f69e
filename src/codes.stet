// A customer gets an authorization code from its registrar, and hands it to the next one. This
// module issues codes, revokes them, and checks the one that comes with a request.
import codec
import error
import json { Json }
import sha256
import server/auth
import server/http { Request, Response, SignedIn }
import server/rate
import server/rules
import server/saved_state { Tx }
import server/verbs { Verbs }
import ./access { Caller }
import ./deadlines
import ./domains
import ./free_space
import ./names { DomainName }
import ./quota
import ./state { operator_role, Code, Domain, State }
import ./unsilenced

pub fn add_routes(edit router: http.Router<Text>) {
  router.write("POST /domains/:name/code", post_code)
  router.write("DELETE /domains/:name/code", delete_code)
}

pub type ValidSeconds = Int where 1 <= it <= 30 * 86_400

data NewCode is Json { valid_seconds: ValidSeconds = 14 * 86_400 }

// The reply also has the `code`, which `with_token` keeps out of the store and the log.
pub data IssuedView is Json { name: DomainName, expires_at: Moment }

fn post_code(
  signed_in: SignedIn<Text>,
  request: Request,
  name: DomainName,
  new: NewCode,
) -> Response {
  claim before deadlines.write(_, _, _, _) {
    if signed_in.role == operator_role {
      free_space.require_room returned _
    } else {
      quota.spend returned _
    }
  }

  if Caller.of_request(signed_in).is_operator() {
    free_space.require_room()
  } else {
    quota.spend(signed_in)
  }

  code = auth.new_token()
  deadlines.write(request, rules.caller(signed_in), :domain(name), (state, tx) => {
    issued = issue(edit state, tx, name, codec.hex(code.hash), new.valid_seconds)
    http.json_of(201, issued).with_token("code", code)
  })
}

// Gives the domain the code with this hash, in place of any earlier one.
pub fn issue(
  edit state: State,
  tx: Tx,
  name: DomainName,
  hash: Str,
  valid_seconds: ValidSeconds,
) -> IssuedView {
  spec was = (old state).domains.row(name)
  claim succeeds
    == (was?.status == :unlocked and (was?.registrar == tx.user_id or tx.role == operator_role))
  claim if succeeds {
    state.domains.row(name) is some(saved)
      and state.code_is_live_for_claims(saved, tx.now)
      and saved.code?.hash == hash
      and saved.code?.expires_at == result.expires_at
      and result.expires_at == tx.now + Duration.from_seconds(valid_seconds)
  }

  claim state.domains.differs_only_at((old state).domains, name)

  domain = managed_domain(state, Caller.of_change(tx), name)
  domains.require_unlocked(domain)
  if domain.code?.hash == hash { panic("a new code is drawn at random") }

  registrar = state.registrars.get(domain.registrar) else panic("a domain's registrar exists")
  expires_at = tx.now + Duration.from_seconds(valid_seconds)
  code = Code { hash, expires_at, generation: registrar.generation }
  state.record(tx, name, Domain { ..domain, code }, :code_issued)
  IssuedView { name, expires_at }
}

// `revoked` is whether this call ended a live code.
pub data RevokedView is Json { name: DomainName, revoked: Bool }

fn delete_code(signed_in: SignedIn<Text>, request: Request, name: DomainName) -> Response {
  claim deadlines.write called
  claim never uses rate.Rates
  claim before revoke(_, _, _) { Tx.allow_when_full called }

  unsilenced.write(request, signed_in, :domain(name), (state, tx) => {
    http.json_of(200, revoke(edit state, tx, name))
  })
}

pub fn revoke(edit state: State, tx: Tx, name: DomainName) -> RevokedView {
  spec was = (old state).domains.row(name)
  claim succeeds == (was is not none and (was?.registrar == tx.user_id or tx.role == operator_role))
  claim if succeeds {
    result.revoked == (was is some(domain) and (old state).code_is_live_for_claims(domain, tx.now))
  }

  // No code is left, live or not, so no later time or request can make use of one.
  claim if succeeds and was is some(domain) {
    state.domains.row(name) == Domain { ..domain, code: none }
  }

  claim if was?.code is none { identical(state, old state) }
  claim identical(state.transfers, (old state).transfers)
  claim state.domains.differs_only_at((old state).domains, name)

  domain = managed_domain(state, Caller.of_change(tx), name)
  is_live = state.live_code(domain, tx.now) is not none
  if is_live {
    state.record(tx, name, Domain { ..domain, code: none }, :code_revoked)
  } else if domain.code is not none {
    // It has ended, so there's no event. But if it only expired, setting the clock back revives it.
    state.domains.put(name, Domain { ..domain, code: none })
  }

  RevokedView { name, revoked: is_live }
}

fn managed_domain(state: State, caller: Caller, name: DomainName) -> Domain {
  domain = error.found(state.domains.get(name))
  if not caller.manages_code(domain) {
    fail error.forbidden(
      "Only the domain's registrar or the operator may do that.",
      code: "not_allowed",
    )
  }

  domain
}

// Refuses a request unless it came with the domain's live code. Every wrong one gets the same
// refusal, so a guess can't tell whether the domain has a code.
pub fn require_right_code(state: State, domain: Domain, sent_hash: Str?, now: Moment) {
  claim succeeds == (state.code_is_live_for_claims(domain, now) and sent_hash == domain.code?.hash)

  is_right = state.live_code(domain, now) is some(code) and sent_hash == code.hash
  if not is_right {
    fail error.forbidden("That isn't the domain's authorization code.", code: "bad_code")
  }
}

// This has to give what `post_code` saved, which is the SHA-256 of the code's text, in hex.
pub fn hash_of_sent(code: Str?) -> Text? { codec.hex(sha256.sha256(try code)) }
