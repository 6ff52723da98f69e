// Limits what a caller can have the desk log, so that a rival can't fill the disk that way.
import error
import rate_limit { Window, WindowLimit }
import system { LogRecord }
import server/http { Request }
import ./free_space
import ./health

// The server logs 64 refusals of a batch at most, so a larger batch counts as 64.
const max_refusals = WindowLimit { n: 64, per: 2s }
const max_failures = WindowLimit { n: 30, per: 2s }

// Refusals and failures each have their own allowance, so a flood of one doesn't hide the other.
pub data AllowancesSpent { refusals: Window = Window.new(), failures: Window = Window.new() }

fn AllowancesSpent.admit_refusals(edit self, count: Int, now: MonotonicTime) -> Bool {
  logged = min(count, max_refusals.n)
  (@refusals.try_take_many(max_refusals, now, logged) is :allowed) catch _ { false }
}

fn AllowancesSpent.admit_failure(edit self, now: MonotonicTime) -> Bool {
  @failures.try_take(max_failures, now) is :allowed
}

pub locked port Allowances = AllowancesSpent { admit_refusals, admit_failure }

// Says whether the server should log a batch of the calls that its own checks have turned away.
pub fn on_refusals(count: Int) -> http.AuditSinkResult {
  if Allowances.admit_refusals(count, Clock.monotonic()) { :log } else { :sent }
}

// The server logs one 503 or 507 in a hundred, however fast they come, and a `Log` provider may not
// count. So `WithoutFloods` drops all of those lines, and this writes them at a fixed rate.
pub fn log_failure(request: Request, failure: error.Error) {
  if failure.status is not 503 | 507 { return }

  // A call that the server's own checks turned away is logged through `on_refusals`.
  if failure.cause is :request_check { return }

  // A 503 from the health check only repeats that something else has failed.
  if request.route() == health.route_path { return }

  if not Allowances.admit_failure(Clock.monotonic()) { return }

  call: LogLine = "({request.method} {request.route_for_log()}) (request {request.audit_id()})"
  Log.line("failed: {failure.status} {failure.server_line()} {call}")
}

// Matches the server's own lines for a 503 or a 507. Those about free space are kept, because only
// the operator can cause one, and `log_failure` isn't told that reason.
fn could_flood(line: Str) -> Bool {
  (line.starts_with("http: 503 ") or line.starts_with("http: 507 "))
    and not free_space.is_own_failure(line)
}

pub data WithoutFloods {}

pub WithoutFloods is Log {
  forward is_enabled

  fn line(self, line: LogLine) {
    if not could_flood(line) { Log.line(line) }
  }

  fn record(self, record: LogRecord) {
    if not could_flood(record.text()) { Log.record(record) }
  }
}
