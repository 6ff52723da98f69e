// Silence until the deadline approves a transfer.
//
// The deadline is stored with the transfer, and every answer is judged against it. So the outcome
// never depends on when this module gets to a transfer. It only records what's already decided.
import server/http
import server/jobs
import server/rules
import server/saved_state { Tx }
import server/store
import ./names { DomainName }
import ./state { database, State }
import ./transfers

pub fn add_job(edit router: http.Router<Text>) {
  router.background(
    () => jobs.when_due(database, s => s.transfers.times(it => it.deadline), settle)
  )
}

// The job can run late, as after a restart, so a route that writes does its work for the one
// transfer that it's about. That's a change of its own, so it's kept even if the write is refused.
pub fn catch_up_transfer(id: Str) {
  saved = store.read_state(database.state(), state => state.transfers.get(id))
  if saved is some(transfer) and transfer.is_due(Clock.now()) {
    database.change(rules.no_caller(), (state, tx) => settle(edit state, edit tx, id))
  }
}

pub fn catch_up_domain(name: DomainName) {
  saved = store.read_state(database.state(), state => state.domains.get(name))
  if saved?.status is some(:pending(id)) { catch_up_transfer(id) }
}

// Approves the transfer if it's due. The row is read again here, because an answer that came in
// time may have been recorded since the caller looked.
fn settle(edit state: State, edit tx: Tx, id: Str) {
  claim succeeds
  claim if (old state).transfers.row(id) is some(was) {
    if was.status == :pending and (old tx).now >= was.deadline {
      state.transfers.row(id)?.status == :auto_approved
        and state.domains.row(was.domain)?.registrar == was.gaining
        and state.domains.differs_only_at((old state).domains, was.domain)
        and state.transfers.differs_only_at((old state).transfers, id)
    } else {
      identical(state, old state)
    }
  }

  transfer = state.transfers.get(id) else panic("a transfer is never removed")
  if transfer.is_due(tx.now) {
    tx.allow_when_full()
    _ = transfers.close(edit state, tx, id, transfer, :auto_approved)
  }
}
