// Proves that a registrar learns nothing of a transfer in which it has no part, beyond the domain's
// public status, or of another's authorization code. Nothing calls this code.
import error
import server/saved_state { Tx }
import ./access { Caller }
import ./answers { Answer }
import ./codes { IssuedView, RevokedView, ValidSeconds }
import ./domains { DomainView }
import ./history { EventView }
import ./locks { LockedView }
import ./names { DomainName }
import ./paging { Page }
import ./state { operator_role, Domain, State, Transfer }
import ./transfers { TransferView }

// What a registrar can send about one domain or one transfer. Add a case for each new route.
pub type Call =
  | show_domain(DomainName)
  | show_history(DomainName, paging.Wanted)
  | lock(DomainName)
  | unlock(DomainName)
  | reject_and_lock(DomainName)
  | issue(DomainName, hash: Text, ValidSeconds)
  | revoke(DomainName)
  | request(DomainName, new_id: Text, code_hash: Text?)
  | show_transfer(id: Text)
  | answer(id: Text, Answer, may_be_retry: Bool)

type Outcome =
  | domain(DomainView)
  | history(Page<EventView>)
  | locked(LockedView)
  | issued(IssuedView)
  | revoked(RevokedView)
  | transfer(TransferView)
  | refused(error.Error)

fn reply_to(edit state: State, tx: Tx, call: Call) -> Outcome {
  caller = Caller.of_change(tx)
  match call {
    :show_domain(name) => :domain(domains.look_up(state, name, caller, tx.now))
    :show_history(name, wanted) => :history(history.look_up(state, caller, name, wanted))
    :lock(name) => {
      domain = locks.lock(edit state, tx, name)
      :domain(domains.view(state, name, domain, caller, tx.now))
    }
    :unlock(name) => {
      domain = locks.unlock(edit state, tx, name)
      :domain(domains.view(state, name, domain, caller, tx.now))
    }
    :reject_and_lock(name) => :locked(locks.reject_and_lock(edit state, tx, name))
    :issue(name, hash, seconds) => :issued(codes.issue(edit state, tx, name, hash, seconds))
    :revoke(name) => :revoked(codes.revoke(edit state, tx, name))
    :request(name, id, code_hash) =>
      :transfer(transfers.view(id, transfers.open(edit state, tx, id, name, code_hash)))
    :show_transfer(id) => :transfer(transfers.view(id, transfers.find(state, caller, id)))
    :answer(id, answer, may_be_retry) =>
      :transfer(transfers.view(id, answers.give(edit state, tx, id, answer, may_be_retry)))
  }
}

fn outcome_of(edit state: State, tx: Tx, call: Call) -> Outcome {
  reply_to(edit state, tx, call) catch refusal { :refused(refusal) }
}

// The two states agree on all that this registrar may know. They may have quite different
// histories, different transfers between other registrars, and different codes, or none, for other
// registrars' domains.
//
// This doesn't call `Caller.may_see` or `domains.view`, so that a slip in one isn't repeated here.
spec fn look_alike(one: State, other: State, registrar: Str) -> Bool {
  domains_look_alike(one, other)
    and codes_look_alike(one, other, registrar)
    and transfers_look_alike(one, other, registrar)
    and one.registrars.row(registrar) == other.registrars.row(registrar)
    and one.response_seconds == other.response_seconds
}

spec fn domains_look_alike(one: State, other: State) -> Bool {
  every name: DomainName {
    have_same_status(one.domains.row(name), other.domains.row(name))
  }
}

spec fn codes_look_alike(one: State, other: State, registrar: Str) -> Bool {
  every name: DomainName {
    if one.domains.row(name)?.registrar == registrar {
      identical(one.domains.row(name)?.code, other.domains.row(name)?.code)
    }
  }
}

spec fn transfers_look_alike(one: State, other: State, registrar: Str) -> Bool {
  every id: Text {
    if has_part(registrar, one.transfers.row(id)) or has_part(registrar, other.transfers.row(id)) {
      one.transfers.row(id) == other.transfers.row(id)
    }
  }
}

// Anyone may know that a domain is pending, but not in which transfer.
spec fn have_same_status(one: Domain?, other: Domain?) -> Bool {
  one?.registrar == other?.registrar
    and (one?.status == other?.status
      or (one?.status is some(:pending(_)) and other?.status is some(:pending(_))))
}

spec fn has_part(registrar: Str, transfer: Transfer?) -> Bool {
  transfer?.losing == registrar or transfer?.gaining == registrar
}

spec fn sends_live_code(call: Call, state: State, now: Moment) -> Bool {
  call is :request(name, _, code_hash)
    and state.domains.row(name) is some(domain)
    and state.code_is_live_for_claims(domain, now)
    and code_hash == domain.code?.hash
}

// States that look alike may have different histories. history.stet claims what a domain's own
// registrar is shown of one.
spec fn reads_own_history(call: Call, state: State, registrar: Str) -> Bool {
  call is :show_history(name, _) and state.domains.row(name)?.registrar == registrar
}

type Proved = ProofOnly<Bool>

// Whether a call gets the same reply or refusal in two states that look alike, and they still look
// alike afterward. If every call does, no series of calls can tell them apart.
fn reveals_nothing(edit one: State, edit other: State, tx: Tx, call: Call) -> Proved {
  // Whoever has the live code does learn that it's live.
  spec is_equally_right = sends_live_code(call, one, tx.now) == sends_live_code(call, other, tx.now)
  spec were_alike = tx.role != operator_role
    and look_alike(one, other, tx.user_id)
    and is_equally_right
    and not reads_own_history(call, one, tx.user_id)
  in_one = outcome_of(edit one, tx, call)
  in_other = outcome_of(edit other, tx, call)
  proof_only(
    if were_alike {
      identical(in_one, in_other) and look_alike(one, other, tx.user_id)
    }
  )
}

// One proof for every call is too large, so each kind has its own, below.
pub fn no_call_reveals_a_transfer_or_code(
  edit one: State,
  edit other: State,
  tx: Tx,
  call: Call,
) -> Proved {
  claim succeeds and result

  match call {
    :show_domain(name) => show_domain_is_safe(edit one, edit other, tx, name)
    :show_history(name, wanted) => show_history_is_safe(edit one, edit other, tx, name, wanted)
    :lock(name) => lock_is_safe(edit one, edit other, tx, name)
    :unlock(name) => unlock_is_safe(edit one, edit other, tx, name)
    :reject_and_lock(name) => reject_and_lock_is_safe(edit one, edit other, tx, name)
    :issue(name, hash, seconds) => issue_is_safe(edit one, edit other, tx, name, hash, seconds)
    :revoke(name) => revoke_is_safe(edit one, edit other, tx, name)
    :request(name, id, hash) => request_is_safe(edit one, edit other, tx, name, id, hash)
    :show_transfer(id) => show_transfer_is_safe(edit one, edit other, tx, id)
    :answer(id, answer, may_be_retry) =>
      answer_is_safe(edit one, edit other, tx, id, answer, may_be_retry)
  }
}

fn show_domain_is_safe(edit one: State, edit other: State, tx: Tx, name: DomainName) -> Proved {
  claim succeeds and result

  reveals_nothing(edit one, edit other, tx, :show_domain(name))
}

fn show_history_is_safe(
  edit one: State,
  edit other: State,
  tx: Tx,
  name: DomainName,
  wanted: paging.Wanted,
) -> Proved {
  claim succeeds and result

  reveals_nothing(edit one, edit other, tx, :show_history(name, wanted))
}

fn lock_is_safe(edit one: State, edit other: State, tx: Tx, name: DomainName) -> Proved {
  claim succeeds and result

  reveals_nothing(edit one, edit other, tx, :lock(name))
}

fn unlock_is_safe(edit one: State, edit other: State, tx: Tx, name: DomainName) -> Proved {
  claim succeeds and result

  reveals_nothing(edit one, edit other, tx, :unlock(name))
}

// This is `reveals_nothing` with one more condition. Reject-and-lock goes from a domain to its
// transfer, so those have to name each other, as every change is proved to leave them.
fn reject_and_lock_is_safe(edit one: State, edit other: State, tx: Tx, name: DomainName) -> Proved {
  claim succeeds and result

  spec were_alike = tx.role != operator_role
    and look_alike(one, other, tx.user_id)
    and one.is_consistent()
    and other.is_consistent()

  // The domain has the same registrar in both states, so anyone else is refused in both.
  prove if were_alike {
    have_same_status(one.domains.row(name), other.domains.row(name))
  }

  // The caller has a part in its own domain's pending transfer, so it sees the whole of both rows.
  spec is_own = one.domains.row(name)?.registrar == tx.user_id
  prove if were_alike and is_own {
    identical(one.domains.row(name), other.domains.row(name))
      and if one.domains.row(name)?.status is some(:pending(id)) {
        identical(one.transfers.row(id), other.transfers.row(id))
      }
  }

  in_one = outcome_of(edit one, tx, :reject_and_lock(name))
  in_other = outcome_of(edit other, tx, :reject_and_lock(name))

  // Settling the refusals first saves the prover a long search.
  prove if were_alike { (in_one is :locked(_)) == (in_other is :locked(_)) }
  prove if were_alike and not is_own { identical(in_one, in_other) }

  // So does settling the successes.
  prove if were_alike and in_one is :locked(_) { identical(in_one, in_other) }
  prove if were_alike { identical(in_one, in_other) }

  // The states still look alike, in each of the three ways that a call could change.
  prove if were_alike { domains_look_alike(one, other) }
  prove if were_alike { codes_look_alike(one, other, tx.user_id) }
  prove if were_alike { transfers_look_alike(one, other, tx.user_id) }
  proof_only(
    if were_alike {
      identical(in_one, in_other) and look_alike(one, other, tx.user_id)
    }
  )
}

fn issue_is_safe(
  edit one: State,
  edit other: State,
  tx: Tx,
  name: DomainName,
  hash: Text,
  seconds: ValidSeconds,
) -> Proved {
  claim succeeds and result

  reveals_nothing(edit one, edit other, tx, :issue(name, hash, seconds))
}

fn revoke_is_safe(edit one: State, edit other: State, tx: Tx, name: DomainName) -> Proved {
  claim succeeds and result

  reveals_nothing(edit one, edit other, tx, :revoke(name))
}

fn request_is_safe(
  edit one: State,
  edit other: State,
  tx: Tx,
  name: DomainName,
  id: Text,
  hash: Text?,
) -> Proved {
  claim succeeds and result

  prove if look_alike(one, other, tx.user_id) {
    have_same_status(one.domains.row(name), other.domains.row(name))
  }

  reveals_nothing(edit one, edit other, tx, :request(name, id, hash))
}

fn show_transfer_is_safe(edit one: State, edit other: State, tx: Tx, id: Text) -> Proved {
  claim succeeds and result

  reveals_nothing(edit one, edit other, tx, :show_transfer(id))
}

fn answer_is_safe(
  edit one: State,
  edit other: State,
  tx: Tx,
  id: Text,
  answer: Answer,
  may_be_retry: Bool,
) -> Proved {
  claim succeeds and result

  reveals_nothing(edit one, edit other, tx, :answer(id, answer, may_be_retry))
}
