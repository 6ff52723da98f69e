// Before its deadline, a transfer's losing registrar may approve or reject it, and its gaining
// registrar may cancel it.
import error
import server/http { Request, Response, SignedIn }
import server/saved_state { Tx }
import server/verbs { Verbs }
import ./access
import ./deadlines
import ./state { database, State, Transfer, TransferStatus }
import ./transfers

table Answer | status: TransferStatus {
  approve    | :approved
  reject     | :rejected
  cancel     | :canceled
}

pub fn add_routes(edit router: http.Router<Text>) {
  router.write("POST /transfers/:id/approve", approve)
  router.write("POST /transfers/:id/reject", reject)
  router.write("POST /transfers/:id/cancel", cancel)
}

fn approve(caller: SignedIn<Text>, request: Request, id: Str) -> Response {
  respond(caller, request, id, :approve)
}

fn reject(caller: SignedIn<Text>, request: Request, id: Str) -> Response {
  respond(caller, request, id, :reject)
}

fn cancel(caller: SignedIn<Text>, request: Request, id: Str) -> Response {
  respond(caller, request, id, :cancel)
}

fn respond(caller: SignedIn<Text>, request: Request, id: Str, answer: Answer) -> Response {
  database.write(request, caller, (state, tx) => {
    tx.allow_when_full()  // Otherwise a full store would turn a rejection into silence.
    http.json_of(200, transfers.view(id, give(edit state, tx, id, answer)))
  }) catch e {
    // This comes after the write, so that it can't delay an answer that's in time. It comes before
    // the reply, so that once an answer is called late, setting the clock back can't let it in.
    if e.status == 409 { deadlines.catch_up_transfer(id) }
    fail e
  }
}

// The answer counts as received at `tx.now`.
fn give(edit state: State, tx: Tx, id: Str, answer: Answer) -> Transfer {
  // The right side's answer is always taken before the deadline, and no other answer is.
  claim succeeds
    == ((old state).transfers.row(id) is some(was)
      and was.status == :pending
      and tx.now < was.deadline
      and tx.user_id == if answer == :cancel { was.gaining } else { was.losing })

  // What's saved is the answer that was given, and only an approval moves the domain.
  claim if succeeds {
    state.transfers.row(id) == result
      and (result.status == :approved) == (answer == :approve)
      and (result.status == :rejected) == (answer == :reject)
      and (result.status == :canceled) == (answer == :cancel)
      and state.domains.row(result.domain)?.registrar
        == if answer == :approve { result.gaining } else { result.losing }
  }

  transfer = error.found(state.transfers.get(id))
  if not access.may_see(tx.user_id, tx.role, transfer) { fail error.not_found() }

  entitled = match answer {
    :approve | :reject => transfer.losing
    :cancel => transfer.gaining
  }

  if tx.user_id != entitled {
    fail error.forbidden("That answer isn't yours to give.", code: "not_allowed")
  }

  if transfer.is_due(tx.now) { fail too_late() }
  match transfer.status {
    :pending => transfers.close(edit state, tx, id, transfer, answer.status)
    :approved => fail error.conflict("The transfer was approved.", code: "already_approved")
    :rejected => fail error.conflict("The transfer was rejected.", code: "already_rejected")
    :canceled => fail error.conflict("The transfer was canceled.", code: "already_canceled")
    :auto_approved => fail too_late()
  }
}

fn too_late() -> error.Error {
  error.conflict("The deadline has passed, so the transfer is approved.", code: "too_late")
}
