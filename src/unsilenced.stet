// The desk's main promise is that nothing may silence a registrar. A rejection that's refused
// counts as silence, and silence gives the domain away. Answers, reject-and-lock and revocations
// all make their write here, and each handler claims that it adds no refusal or quota of its own.
import server/http { Request, Response, SignedIn }
import server/rules
import server/saved_state
import ./deadlines { Subject }
import ./state { State }

// Makes a write that no quota, idempotency key or full disk stands in the way of.
//
// The store would refuse a key that's been used or is over the caller's limit, so it isn't given
// the key. That means `edits` runs again for a retry. It must then save nothing, or repeats could
// use up the disk's reserve.
pub fn write(
  request: Request,
  signed_in: SignedIn<Text>,
  subject: Subject,
  edits: saved_state.Edit<State, Response>,
) -> Response {
  by = rules.caller(signed_in).ignore_idempotency_key()
  deadlines.write(request, by, subject, (state, tx) => {
    tx.allow_when_full()
    edits(edit state, edit tx)
  })
}
