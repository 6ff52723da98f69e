// Tests of the whole service. Each feature's own scenes are beside its module, and model.tests
// compares the service with a model.
import server/access_test { Customer }
import server/request_search
import server/scenarios
import ./desk {
  actions, add_domain, add_registrar, ask, issue_code, operator, set_period, transfer_path,
  with_desk, with_key, with_server,
}

with scenarios

test "whatever fails, a request that's retried under its key opens one transfer" {
  with_desk((ann, bo, _) => {
    code = issue_code(ann)
    _ = simulate(() => ask(with_key(bo, "k"), code))
    expect ask(with_key(bo, "k"), code).status() == 201
    expect actions() == ["registered", "code_issued", "requested"]
  })
}

// A customer here is two registrars, who trade domains with each other.
fn set_up_customer(name: Str) -> Customer {
  (losing, gaining) = (add_registrar("{name}-losing"), add_registrar("{name}-gaining"))
  set_period(1h)
  for (caller, verb) in [
    (losing, "approve"),
    (losing, "reject"),
    (gaining, "cancel"),
    (losing, ""),
  ] {
    domain = "{name}{verb}.example"
    add_domain(domain, "{name}-losing")
    expect losing.put("/domains/{domain}/lock", "").status() == 200
    expect losing.post("/domains/{domain}/reject-and-lock", "").status() == 200
    expect losing.delete("/domains/{domain}/lock").status() == 200
    _ = issue_code(losing, domain)
    expect losing.delete("/domains/{domain}/code").status() == 200
    transfer = transfer_path(ask(gaining, issue_code(losing, domain), domain))
    if verb != "" { expect caller.post("{transfer}/{verb}", "").status() == 200 }
  }

  Customer {
    people: [losing, gaining],
    staff: [operator()],
    staff_only: ["/registrars/*", "POST /domains", "PUT /policy"],
  }
}

// Any registrar may look up any name, request one whose code it has, and read the response period.
test "each route keeps registrars apart" {
  set_time_limit(5m)
  access_test.run(with_server, set_up_customer, [
    :shared("GET /domains/:name"),
    :shared("POST /transfers"),
    :shared("GET /policy"),
  ])
}

test "no sequence of requests breaks a rule" (seed: request_search.Seed) {
  request_search.run(with_server, seed, set_up_customer)
}
