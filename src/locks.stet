// A domain's registrar locks it to block requests for it.
import error
import format
import json { Json }
import server/http { Request, Response, SignedIn }
import server/rate
import server/rules
import server/saved_state { Tx }
import server/verbs { Verbs }
import ./access { Caller }
import ./answers
import ./deadlines
import ./domains { DomainView }
import ./names { DomainName }
import ./quota
import ./state { Domain, State, Transfer }
import ./unsilenced

pub const reject_and_lock_route = "POST /domains/:name/reject-and-lock"

pub fn add_routes(edit router: http.Router<Text>) {
  router.write("PUT /domains/:name/lock", put_lock)
  router.write("DELETE /domains/:name/lock", delete_lock)
  router.write(reject_and_lock_route, post_reject_and_lock)
}

fn put_lock(signed_in: SignedIn<Text>, request: Request, name: DomainName) -> Response {
  deadlines.write(request, rules.caller(signed_in), :domain(name), (state, tx) => {
    // A repeated lock would only save its idempotency key, in space that a rejection may need.
    if state.domains.get(name)?.status == :unlocked { tx.allow_when_full() }
    domain = lock(edit state, tx, name)
    http.json_of(200, domains.view(state, name, domain, Caller.of_change(tx), tx.now))
  })
}

fn delete_lock(signed_in: SignedIn<Text>, request: Request, name: DomainName) -> Response {
  quota.spend(signed_in)
  deadlines.write(request, rules.caller(signed_in), :domain(name), (state, tx) => {
    domain = unlock(edit state, tx, name)
    http.json_of(200, domains.view(state, name, domain, Caller.of_change(tx), tx.now))
  })
}

// The domain's fields, and then the id of the transfer that this call rejected.
pub data LockedView { domain: format.Flat<DomainView>, rejected: Text? }
pub LockedView is Json { writes_null = true }

fn post_reject_and_lock(signed_in: SignedIn<Text>, request: Request, name: DomainName) -> Response {
  claim deadlines.write called
  claim never uses rate.Rates
  claim before reject_and_lock(_, _, _) { Tx.allow_when_full called }

  unsilenced.write(request, signed_in, :domain(name), (state, tx) => {
    http.json_of(200, reject_and_lock(edit state, tx, name))
  })
}

// Rejects the domain's pending transfer, if it has one, and locks it. That's one change, so a rival
// can't ask again in between.
pub fn reject_and_lock(edit state: State, tx: Tx, name: DomainName) -> LockedView {
  spec was = (old state).domains.row(name)
  spec pending_id = if was?.status is some(:pending(id)) { some(id) } else { none }
  spec pending = if pending_id is some(id) { (old state).transfers.row(id) } else { none }

  // It's always taken from the domain's registrar before the deadline, and never otherwise.
  claim if (old state).is_consistent() {
    succeeds
      == (was?.registrar == tx.user_id and if pending is some(asked) { tx.now < asked.deadline })
  }

  claim if succeeds {
    state.domains.row(name) == Domain { registrar: tx.user_id, status: :locked }
      and result.domain.value
        == DomainView { name, registrar: tx.user_id, status: "locked", code_expires_at: none }
      and result.rejected == pending_id
  }

  claim if succeeds and pending_id is some(id) {
    pending is some(asked)
      and state.transfers.row(id) == Transfer { ..asked, status: :rejected, closed_at: tx.now }
      and state.transfers.differs_only_at((old state).transfers, id)
  }

  claim if pending_id is none { identical(state.transfers, (old state).transfers) }
  claim if was?.status == :locked { identical(state, old state) }
  claim if fails and (old state).is_consistent() { identical(state, old state) }
  claim if (old state).is_consistent() { state.domains.differs_only_at((old state).domains, name) }

  // The harm to each side: no transfer of the domain is left open to be approved later, and none
  // that was already approved, or due to be, is touched.
  claim if succeeds and (old state).is_consistent() {
    every id: Text {
      if state.transfers.row(id) is some(transfer) and transfer.domain == name {
        transfer.status != :pending
      }
    }
  }

  claim every id: Text {
    if (old state).transfers.row(id) is some(transfer)
        and (transfer.status != :pending or tx.now >= transfer.deadline) {
      state.transfers.row(id) == transfer
    }
  }

  var rejected: Text? = none
  if own_domain(state, Caller.of_change(tx), name).status is :pending(id) {
    _ = answers.give(edit state, tx, id, :reject, may_be_retry: false)
    rejected = id
  }

  locked = lock(edit state, tx, name)
  shown = domains.view(state, name, locked, Caller.of_change(tx), tx.now)
  LockedView { domain: format.Flat(shown), rejected }
}

pub fn lock(edit state: State, tx: Tx, name: DomainName) -> Domain {
  claim succeeds
    == ((old state).domains.row(name) is some(was)
      and was.registrar == tx.user_id
      and was.status is not :pending(_))
  claim if succeeds {
    result == Domain { registrar: tx.user_id, status: :locked }
      and state.domains.row(name) == result
  }

  claim state.domains.differs_only_at((old state).domains, name)

  var domain = own_domain(state, Caller.of_change(tx), name)
  match domain.status {
    :locked => {}
    :pending(_) => fail domains.already_pending()
    :unlocked => {
      domain = Domain { ..domain, status: :locked, code: none }
      state.record(tx, name, domain, :locked)
    }
  }

  domain
}

pub fn unlock(edit state: State, tx: Tx, name: DomainName) -> Domain {
  // A domain's registrar can always lift its lock, and nobody else can.
  spec was = (old state).domains.row(name)
  claim succeeds == (was?.registrar == tx.user_id)
  claim if succeeds { state.domains.row(name) == result }
  claim if succeeds and was?.status == :locked {
    result == Domain { registrar: tx.user_id, status: :unlocked }
  } else {
    identical(state, old state)  // In particular, an unlock doesn't end a pending transfer.
  }

  claim state.domains.differs_only_at((old state).domains, name)

  var domain = own_domain(state, Caller.of_change(tx), name)
  if domain.status is :locked {
    domain.status = :unlocked
    state.record(tx, name, domain, :unlocked)
  }

  domain
}

fn own_domain(state: State, caller: Caller, name: DomainName) -> Domain {
  domain = error.found(state.domains.get(name))
  if not caller.holds(domain) {
    fail error.forbidden("Only the domain's registrar may do that.", code: "not_allowed")
  }

  domain
}
