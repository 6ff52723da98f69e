// A rejection that can't be saved counts as silence, so /healthz tells the operator of one.
import error
import server/http { Request }
import ./answers
import ./locks

pub const route_path = "/healthz"
const unhealthy_for = 1m

const rejection_routes: List<Text> = [answers.reject_route, locks.reject_and_lock_route]

// This is kept in memory, since the disk may be what has failed.
pub data LastFailure { at: MonotonicTime? = none }

fn LastFailure.record(edit self, now: MonotonicTime) { @at = now }

fn LastFailure.is_recent(self, now: MonotonicTime) -> Bool {
  @at is some(at) and now - at < unhealthy_for
}

pub locked port FailedRejections = LastFailure { record, is_recent }

pub fn add_route(edit router: http.Router<Text>) {
  router.health(route_path, () => not FailedRejections.is_recent(Clock.monotonic()))
}

// This is given every request's failure. A handler couldn't catch them all, because the store stops
// a request whose rows can't be read.
pub fn note_failure(request: Request, failure: error.Error) {
  if is_about_data(failure) and rejection_routes.has("{request.method} {request.route()}") {
    FailedRejections.record(Clock.monotonic())
  }
}

// Any caller can bring about the server's own 5xx, by overloading it or by sending HTTP that it
// doesn't support. A disk's failure may have any other cause.
fn is_about_data(failure: error.Error) -> Bool {
  failure.status >= 500 and failure.cause is not :request_check | :not_started | :stopped
}
