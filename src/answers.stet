// Before its deadline, a transfer's losing registrar may approve or reject it, and its gaining
// registrar may cancel it.
import error
import server/http { Request, Response, SignedIn }
import server/rate
import server/saved_state { Tx }
import server/verbs { Verbs }
import ./access { Caller }
import ./deadlines
import ./state { State, Transfer, TransferStatus }
import ./transfers
import ./unsilenced

pub table Answer | status: TransferStatus {
  approve        | :approved
  reject         | :rejected
  cancel         | :canceled
}

pub const reject_route = "POST /transfers/:id/reject"

pub fn add_routes(edit router: http.Router<Text>) {
  router.write("POST /transfers/:id/approve", approve)
  router.write(reject_route, reject)
  router.write("POST /transfers/:id/cancel", cancel)
}

fn approve(signed_in: SignedIn<Text>, request: Request, id: Str) -> Response {
  respond(signed_in, request, id, :approve)
}

fn reject(signed_in: SignedIn<Text>, request: Request, id: Str) -> Response {
  respond(signed_in, request, id, :reject)
}

fn cancel(signed_in: SignedIn<Text>, request: Request, id: Str) -> Response {
  respond(signed_in, request, id, :cancel)
}

// No reply is stored under the idempotency key. A closed transfer never changes, so a retry can be
// answered from the transfer itself.
fn respond(signed_in: SignedIn<Text>, request: Request, id: Str, answer: Answer) -> Response {
  claim deadlines.write called  // Nothing here refuses an answer before it gets to the store.
  claim never uses rate.Rates
  claim before give(_, _, _, _, _) { Tx.allow_when_full called }

  // `give` leaves the domain unlocked, and nothing around it locks one.
  claim before State.record(_, _, _, domain, _, _) { domain.status == :unlocked }

  // A key that can't be read, as when it's sent twice, is still a key.
  may_be_retry = (request.header("idempotency-key") is not none) catch _ { true }
  unsilenced.write(request, signed_in, :transfer(id), (state, tx) => {
    http.json_of(200, transfers.view(id, give(edit state, tx, id, answer, may_be_retry)))
  })
}

// The answer counts as received at `tx.now`.
pub fn give(edit state: State, tx: Tx, id: Str, answer: Answer, may_be_retry: Bool) -> Transfer {
  // The right side's answer is always taken before the deadline, and no other answer is. A retry of
  // the one that was taken succeeds again, and changes nothing.
  spec was_open = (old state).transfers.row(id)?.status == :pending
  claim succeeds
    == ((old state).transfers.row(id) is some(was)
      and tx.user_id == (if answer == :cancel { was.gaining } else { was.losing })
      and if was_open {
        tx.now < was.deadline
      } else {
        may_be_retry and was.status == answer.status
      })

  claim if not was_open { identical(state, old state) }

  // What's saved is the answer that was given, and only an approval moves the domain.
  claim if succeeds {
    state.transfers.row(id) == result
      and (result.status == :approved) == (answer == :approve)
      and (result.status == :rejected) == (answer == :reject)
      and (result.status == :canceled) == (answer == :cancel)
  }

  claim if succeeds and was_open {
    state.domains.row(result.domain)?.registrar
      == if answer == :approve { result.gaining } else { result.losing }
  }

  // The store's rules let a rejection end in a lock, but that's only for reject-and-lock.
  claim if succeeds and was_open { state.domains.row(result.domain)?.status == :unlocked }

  claim if succeeds {
    state.domains.differs_only_at((old state).domains, result.domain)
  }

  claim state.transfers.differs_only_at((old state).transfers, id)

  caller = Caller.of_change(tx)
  transfer = transfers.find(state, caller, id)
  entitled = match answer {
    :approve | :reject => transfer.losing
    :cancel => transfer.gaining
  }

  if caller.id != entitled {
    fail error.forbidden("That answer isn't yours to give.", code: "not_allowed")
  }

  if may_be_retry and transfer.status == answer.status { return transfer }
  if transfer.is_due(tx.now) { fail too_late() }
  match transfer.status {
    :pending => transfers.close(edit state, tx, id, transfer, answer.status)
    :approved => fail error.conflict("The transfer was approved.", code: "already_approved")
    :rejected => fail error.conflict("The transfer was rejected.", code: "already_rejected")
    :canceled => fail error.conflict("The transfer was canceled.", code: "already_canceled")
    :auto_approved => fail too_late()
  }
}

fn too_late() -> error.Error {
  error.conflict("The deadline has passed, so the transfer is approved.", code: "too_late")
}
