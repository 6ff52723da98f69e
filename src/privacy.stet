// Proves that a registrar learns nothing of a transfer in which it has no part, beyond the domain's
// public status. Nothing calls this code.
import error
import server/saved_state { Tx }
import ./answers { Answer }
import ./domains { DomainView }
import ./locks { LockedView }
import ./names { DomainName }
import ./state { operator_role, Domain, State, Transfer }
import ./transfers { TransferView }

// What a registrar can send about one domain or one transfer. Add a case for each new route.
pub type Call =
  | show_domain(DomainName)
  | lock(DomainName)
  | unlock(DomainName)
  | reject_and_lock(DomainName)
  | request(DomainName, new_id: Text, code_hash: Text?)
  | show_transfer(id: Text)
  | answer(id: Text, Answer, may_be_retry: Bool)

type Outcome =
  | domain(DomainView)
  | locked(LockedView)
  | transfer(TransferView)
  | refused(error.Error)

fn reply_to(edit state: State, tx: Tx, call: Call) -> Outcome {
  viewer = domains.writer(tx)
  match call {
    :show_domain(name) => :domain(domains.look_up(state, name, viewer))
    :lock(name) => :domain(domains.view(name, locks.lock(edit state, tx, name), viewer))
    :unlock(name) => :domain(domains.view(name, locks.unlock(edit state, tx, name), viewer))
    :reject_and_lock(name) => :locked(locks.reject_and_lock(edit state, tx, name))
    :request(name, id, code_hash) =>
      :transfer(transfers.view(id, transfers.open(edit state, tx, id, name, code_hash)))
    :show_transfer(id) =>
      :transfer(transfers.view(id, transfers.find(state, tx.user_id, tx.role, id)))
    :answer(id, answer, may_be_retry) =>
      :transfer(transfers.view(id, answers.give(edit state, tx, id, answer, may_be_retry)))
  }
}

fn outcome_of(edit state: State, tx: Tx, call: Call) -> Outcome {
  reply_to(edit state, tx, call) catch refusal { :refused(refusal) }
}

// The two states agree on all that this registrar may know. They may have quite different
// histories, and different transfers between other registrars.
//
// This doesn't call `access.may_see` or `domains.view`, so that a slip in one isn't repeated here.
spec fn look_alike(one: State, other: State, registrar: Str) -> Bool {
  domains_look_alike(one, other)
    and transfers_look_alike(one, other, registrar)
    and one.registrars.row(registrar) == other.registrars.row(registrar)
    and one.response_seconds == other.response_seconds
}

spec fn domains_look_alike(one: State, other: State) -> Bool {
  every name: DomainName {
    have_same_status(one.domains.row(name), other.domains.row(name))
  }
}

spec fn transfers_look_alike(one: State, other: State, registrar: Str) -> Bool {
  every id: Text {
    if has_part(registrar, one.transfers.row(id)) or has_part(registrar, other.transfers.row(id)) {
      one.transfers.row(id) == other.transfers.row(id)
    }
  }
}

// Anyone may know that a domain is pending, but not in which transfer.
spec fn have_same_status(one: Domain?, other: Domain?) -> Bool {
  one == other
    or (one?.registrar == other?.registrar
      and one?.status is some(:pending(_))
      and other?.status is some(:pending(_)))
}

spec fn has_part(registrar: Str, transfer: Transfer?) -> Bool {
  transfer?.losing == registrar or transfer?.gaining == registrar
}

// A call gets the same reply or refusal in two states that look alike, and they still look alike
// afterward. So no series of calls can tell them apart.
pub fn no_call_reveals_a_transfer(
  edit one: State,
  edit other: State,
  tx: Tx,
  call: Call,
) -> ProofOnly<Bool> fails nothing {
  claim result

  // Reject-and-lock goes from a domain to its transfer, so those have to name each other, as every
  // change is proved to leave them.
  spec are_linked =
    call is not :reject_and_lock(_) or (one.is_consistent() and other.is_consistent())
  spec were_alike = tx.role != operator_role and look_alike(one, other, tx.user_id) and are_linked
  in_one = outcome_of(edit one, tx, call)
  in_other = outcome_of(edit other, tx, call)

  // For each kind of call, the replies match, and so does all that the caller may know of each
  // table.
  prove if were_alike { identical(in_one, in_other) } by { cases call }
  prove if were_alike { domains_look_alike(one, other) } by { cases call }
  prove if were_alike { transfers_look_alike(one, other, tx.user_id) } by { cases call }
  proof_only(
    if were_alike {
      identical(in_one, in_other) and look_alike(one, other, tx.user_id)
    }
  )
}
