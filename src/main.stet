// The Domain Transfer Desk, where registrars move domain names between them.
//
// NOTES.md lists what must always hold. state_rules.stet enforces it on every change,
// whichever route or job makes it.

import cores
import error
import settings
import system
import server/config
import server/http
import server/saved_state
import server/saved_state_disk
import ./access
import ./answers
import ./codes
import ./deadlines
import ./domains
import ./free_space
import ./health
import ./history
import ./locks
import ./log_limit
import ./policy
import ./privacy
import ./quota
import ./registrars
import ./state { database, operator_role }
import ./transfers

fn add_routes(edit router: http.Router<Text>) {
  claim before http.Router.adds(_, route, _) {
    route.entry is :credential | :staff or route.text == "GET /healthz"
  }

  registrars.add_routes(edit router)
  domains.add_routes(edit router)
  history.add_routes(edit router)
  locks.add_routes(edit router)
  codes.add_routes(edit router)
  policy.add_routes(edit router)
  transfers.add_routes(edit router)
  answers.add_routes(edit router)
  deadlines.add_job(edit router)
  health.add_route(edit router)
}

fn respond_to_failure(request: http.Request, failure: error.Error) -> http.Response {
  health.note_failure(request, failure)
  log_limit.log_failure(request, failure)
  http.coded_errors(request, failure)
}

pub fn main() { serve(saved_state.Options {}) }

pub fn serve(store_options: saved_state.Options) {
  system.private_file_modes()
  host = settings.host("HOST") else "127.0.0.1"
  port = settings.port("PORT") else 8080
  operator_key = access.operator_key()
  daily_quota = quota.from_settings()
  keep_free = free_space.from_settings()

  // With a line for each write, a registrar could fill the disk by sending ones that cost no quota.
  http_config = http.Config {
    max_body: 65_536,
    staff_role: operator_role,
    audit_before_write: false,
  }

  // Check the settings first, since opening the data may upgrade it, and that can't be undone.
  http_config.validate(host)
  with settings.Given = settings.give(daily_quota),
      settings.Given = settings.give(keep_free),
      health.FailedRejections = health.LastFailure {},
      log_limit.Allowances = log_limit.AllowancesSpent {},
      Log = log_limit.WithoutFloods {},
      saved_state.Store = saved_state_disk.open(database, store_options) {
    cores.each(config.core_count(port), _ => {
      http.serve(
        host,
        port,
        http_config,
        request => access.sign_in(request, operator_key),
        respond_to_failure,
        add_routes,
        store: database.upkeep(),
        on_audit: batch => log_limit.on_refusals(batch.events.size),
      )
    })
  }
}
