// Silence until the deadline approves a transfer.
//
// The deadline is stored with the transfer, and every answer is judged against it. So the outcome
// never depends on when this module gets to a transfer. It only records what's already decided.
import server/http
import server/jobs
import server/saved_state { Tx }
import ./state { database, State }
import ./transfers

pub fn add_job(edit router: http.Router<Text>) {
  router.background(
    () => jobs.when_due(database, s => s.transfers.times(it => it.deadline), settle)
  )
}

// Approves the transfer if it's due. The row is read again here, because an answer that came in
// time may have been recorded since the caller looked.
pub fn settle(edit state: State, edit tx: Tx, id: Str) {
  transfer = state.transfers.get(id) else panic("a transfer is never removed")
  if transfer.is_due(tx.now) {
    tx.allow_when_full()
    _ = transfers.close(edit state, tx, id, transfer, :auto_approved)
  }
}
