// Silence until the deadline approves a transfer.
//
// The deadline is stored with the transfer, and every answer is judged against it. So the outcome
// never depends on when this module gets to a transfer. It only records what's already decided.
import error
import server/http { Request, Response }
import server/jobs
import server/rules
import server/saved_state { Tx }
import ./access { Caller }
import ./names { DomainName }
import ./state { database, State }
import ./transfers

pub fn add_job(edit router: http.Router<Text>) {
  router.background(
    () => jobs.when_due(database, s => s.transfers.times(it => it.deadline), settle)
  )
}

// What a route's write is about.
pub type Subject = domain(DomainName) | transfer(Text)

fn Subject.transfer_id(self, state: State) -> Text? {
  match self {
    :domain(name) => if state.domains.get(name)?.status is some(:pending(id)) { id } else { none }
    :transfer(id) => id
  }
}

fn Subject.is_overdue(self, state: State, tx: Tx) -> Bool {
  id = @transfer_id(state) else return false
  transfer = state.transfers.get(id) else return false

  // To an outsider who names it, a transfer doesn't exist.
  transfer.is_due(tx.now) and (self is :domain(_) or Caller.of_change(tx).may_see(transfer))
}

// Makes a route's write, and never while its subject has an approval that's due but not recorded.
//
// The job can run late, so this does its work for that one transfer, and then tries the write
// again. The approval is a change of its own, so it's kept even if the write is refused. Only the
// write can tell that it's due, since the saved rows and the clock may both be behind what it sees.
pub fn write(
  request: Request,
  by: rules.Actor<Text>,
  subject: Subject,
  edits: saved_state.Edit<State, Response>,
) -> Response {
  loop {
    return database.write(request, by, (state, tx) => {
      if subject.is_overdue(state, tx) {
        tx.rollback()  // This lets the request write again.
        fail error.conflict(code: "overdue")
      }

      edits(edit state, edit tx)
    }) catch error.Error { code: "overdue", .. } {
      database.change(rules.no_caller(), (state, tx) => {
        if subject.transfer_id(state) is some(id) { settle(edit state, edit tx, id) }
      })

      continue
    }
  }
}

// Approves the transfer if it's due. The row is read again here, because an answer that came in
// time may have been recorded since the caller looked.
fn settle(edit state: State, edit tx: Tx, id: Str) {
  claim succeeds
  claim if (old state).transfers.row(id) is some(was) {
    if was.status == :pending and (old tx).now >= was.deadline {
      state.transfers.row(id)?.status == :auto_approved
        and state.domains.row(was.domain)?.registrar == was.gaining
        and state.domains.differs_only_at((old state).domains, was.domain)
        and state.transfers.differs_only_at((old state).transfers, id)
    } else {
      identical(state, old state)
    }
  }

  transfer = state.transfers.get(id) else panic("a transfer is never removed")
  if transfer.is_due(tx.now) {
    tx.allow_when_full()
    _ = transfers.close(edit state, tx, id, transfer, :auto_approved)
  }
}
