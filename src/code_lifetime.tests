// When a code opens a transfer, and what ends it: use, expiry, a lock or a revocation.
// leaked_token.tests has the last way, a new token. code_routes.tests has the calls about codes.
import tasks
import server/scenarios {
  TestClient, checkpoint, count_writes_containing, kill, move_clock, power_loss, start, wait,
}
import ./desk {
  actions, add_domain, ask, code_path, column, domain_path, expiry_shown, holder, issue_code,
  lock_path, operator, refusal, reject_and_lock_path, set_period, transfer_path, with_desk,
  with_key,
}

with scenarios

test "a code outlasts a restart, moves the domain once, and is never saved or logged" {
  with_desk((ann, bo, cy) => {
    since = checkpoint()
    code = issue_code(ann)
    power_loss()
    start([])
    opened = ask(with_key(bo, "k"), code)
    again = ask(with_key(bo, "k"), code)
    expect opened.status() == 201 and again.status() == 201 and again.body == opened.body

    expect ann.post("{transfer_path(opened)}/approve", "").status() == 200
    expect holder() == "bo unlocked" and expiry_shown(bo) == "null"
    expect refusal(ask(with_key(cy, "k"), code)) == "403 bad_code"
    expect ask(cy, code, "not a name").status() == 400
    expect actions() == ["registered", "code_issued", "requested", "approved"]
    wait(1m)
    expect count_writes_containing(code) == 0 and since.places_reached(code) == []
  })
}

test "either kind of lock ends a code, and unlocking doesn't bring it back" {
  with_desk((ann, bo, _) => {
    code = issue_code(ann)
    (method, path) = each(("PUT", lock_path), ("POST", reject_and_lock_path))
    locked = ann.call(method, path, "")
    expect locked.status() == 200 and locked.json_at("code_expires_at") == "null"
    expect refusal(ask(bo, code)) == "409 locked"
    for caller in [ann, operator()] { expect refusal(caller.post(code_path, `{}`)) == "409 locked" }

    unlocked = ann.delete(lock_path)
    expect unlocked.status() == 200 and unlocked.json_at("code_expires_at") == "null"
    expect expiry_shown(ann) == "null" and refusal(ask(bo, code)) == "403 bad_code"
    expect actions() == ["registered", "code_issued", "locked", "unlocked"]
  })
}

test "an expired code opens nothing, but a transfer that it has opened goes on" {
  with_desk((ann, bo, _) => {
    add_domain("b.example", "ann")
    set_period(4s)
    brief = `{"valid_seconds":2}`
    for_a = ann.post(code_path, brief).text_at("code")
    for_b = ann.post("/domains/b.example/code", brief).text_at("code")
    expect ask(bo, for_a).status() == 201
    wait(3s)

    expect refusal(ask(bo, for_b, "b.example")) == "403 bad_code"
    expect ann.get("/domains/b.example").json_at("code_expires_at") == "null"
    expect ann.delete("/domains/b.example/code").json_at("revoked") == "false"
    expect column(operator().get("/domains/b.example/history"), "action")
      == ["registered", "code_issued"]

    expect refusal(ann.post(code_path, `{}`)) == "409 transfer_pending"
    expect ann.delete(code_path).json_at("revoked") == "false" and holder() == "ann pending"
    wait(1s)
    expect refusal(ann.post(code_path, `{}`)) == "403 not_allowed"
    expect bo.post(code_path, `{}`).status() == 201
  })
}

test "the operator's code opens a transfer that the registrar can still reject" {
  with_desk((ann, bo, _) => {
    issued = with_key(operator(), "k").post(code_path, `{"valid_seconds":2592000}`)
    again = with_key(operator(), "k").post(code_path, `{"valid_seconds":2592000}`)
    expect refusal(again) == "409 already_done"
    expect ann.get(domain_path).text_at("code_expires_at") == issued.text_at("expires_at")
    transfer = transfer_path(ask(bo, issued.text_at("code")))
    expect ann.post("{transfer}/reject", "").status() == 200 and holder() == "ann unlocked"
    expect refusal(ask(bo, issued.text_at("code"))) == "403 bad_code"
  })
}

test "a request that's refused for its quota or its key leaves the code live" {
  with_desk((ann, bo, cy) => {
    start(["DAILY_QUOTA=2"])
    add_domain("b.example", "bo")
    code = issue_code(ann)
    expect with_key(bo, "k").delete("/domains/b.example/lock").status() == 200
    expect refusal(ask(with_key(bo, "k"), code)) == "409 key_reused"
    expect ask(bo, code).status() == 429
    expect ask(cy, code).status() == 201
  })
}

test "setting the clock far back revives a code that has only expired" {
  with_desk((ann, bo, _) => {
    code = ann.post(code_path, `{"valid_seconds":60}`).text_at("code")
    move_clock(1h)
    expect refusal(ask(bo, code)) == "403 bad_code"
    move_clock(-1h)
    expect ask(bo, code).status() == 201
  })
}

test "setting the clock back doesn't revive a code that was ended after it had expired" {
  with_desk((ann, bo, _) => {
    code = ann.post(code_path, `{"valid_seconds":60}`).text_at("code")
    move_clock(1h)
    (method, path) = each(("DELETE", code_path), ("PUT", lock_path), ("POST", reject_and_lock_path))
    ended = ann.call(method, path, "")
    expect ended.status() == 200
    if path == code_path {
      expect ended.body == `{"name":"a.example","revoked":false}`
    } else {
      expect ann.delete(lock_path).status() == 200
    }

    if each(false, true) { power_loss() } else { kill() }
    move_clock(-1h)
    start([])
    expect expiry_shown(ann) == "null" and refusal(ask(bo, code)) == "403 bad_code"
    expect actions().join(" ")
      == if path == code_path {
        "registered code_issued"
      } else {
        "registered code_issued locked unlocked"
      }
  })
}

// Bo and Cy both hold a code and ask with it, while Ann revokes it. Returns whether she won.
fn race_revocation(ann: TestClient, rivals: [TestClient], delay: Duration) -> Bool {
  code = issue_code(ann)
  (revoked, asked) = tasks.all(
    () => {
      wait(delay)
      ann.delete(code_path)
    },
    () => tasks.map_index(rivals.size, i => {
      wait(1ms)
      ask(rivals[i], code)
    }),
  )

  refusals = asked.filter(it => it.status() != 201).map(refusal)
  if revoked.json_at("revoked") == "true" {
    expect refusals == ["403 bad_code", "403 bad_code"] and holder() == "ann unlocked"
    return true
  }

  expect refusals == ["409 transfer_pending"]
  for opened in asked.filter(it => it.status() == 201) {
    expect ann.post("{transfer_path(opened)}/reject", "").status() == 200
  }

  false
}

test "when a revocation races two requests, just one of the three wins, 100 times over" {
  set_time_limit(120s)
  with_desk((ann, bo, cy) => {
    wins = List.filled_by(100, turn => race_revocation(ann, [bo, cy], 1ms * (turn % 3)))
    expect wins.has(true) and wins.has(false)
  })
}

test "that holds in any order of the server's tasks" {
  with_desk((ann, bo, cy) => {
    _ = simulate(only: [], () => race_revocation(ann, [bo, cy], 1ms))
  })
}

test "whatever fails, a code opens nothing after a revocation that was acknowledged" {
  set_time_limit(120s)
  with_desk((ann, bo, _) => {
    code = issue_code(ann)
    reply = simulate(() => ann.delete(code_path))
    wait(2m)
    asked = ask(bo, code)
    if reply.end is :status(200) or asked.status() != 201 {
      expect refusal(asked) == "403 bad_code"
      expect actions() == ["registered", "code_issued", "code_revoked"]
    } else {
      expect actions() == ["registered", "code_issued", "requested"]
    }
  })
}

test "whatever fails, one code opens one transfer" {
  set_time_limit(120s)
  with_desk((ann, bo, cy) => {
    code = issue_code(ann)
    first = simulate(() => ask(bo, code))
    wait(2m)
    listed = ann.get("/transfers?pending=true")
    pending = column(listed, "id")
    if first.end is :status(201) { expect pending == [first.text_at("id")] }
    for at in 0..pending.size {
      expect ann.post("{transfer_path(listed, "items.{at}.id")}/reject", "").status() == 200
    }

    power_loss()
    start([])
    expect ask(cy, code).status() == if pending.is_empty() { 201 } else { 403 }
    expect actions().count(action => action == "requested") == 1
  })
}
