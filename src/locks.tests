import tasks
import server/scenarios { TestClient, day, power_loss, start, wait }
import ./desk {
  actions, add_domain, ask, ask_with_new_code, column, history_path, holder, issue_code, lock_path,
  open_transfer, operator, refusal, reject_and_lock_path, set_period, set_up_desk, transfer_path,
  with_desk, with_key, with_two_keys,
}

with scenarios

test "a registrar locks and unlocks its domain, and a repeat changes nothing" {
  with_desk((ann, _, _) => {
    expect holder() == "ann unlocked"
    for _ in 0..2 { expect ann.put(lock_path, "").text_at("status") == "locked" }
    expect holder() == "ann locked"
    for _ in 0..2 { expect ann.delete(lock_path).text_at("status") == "unlocked" }
    expect holder() == "ann unlocked"
    expect actions() == ["registered", "locked", "unlocked"]
  })
}

test "nobody else locks or unlocks it" {
  with_desk((ann, bo, _) => {
    other = each(bo, operator())
    expect refusal(other.put(lock_path, "")) == "403 not_allowed"
    _ = ann.put(lock_path, "")
    expect refusal(other.delete(lock_path)) == "403 not_allowed"
    expect holder() == "ann locked"
    expect ann.put("/domains/unknown.example/lock", "").status() == 404
  })
}

test "an unlock that's retried under its key doesn't lift a later lock" {
  with_desk((ann, _, _) => {
    for _ in 0..2 {
      expect ann.put(lock_path, "").status() == 200
      expect with_key(ann, "k").delete(lock_path).status() == 200
    }

    expect holder() == "ann locked"
  })
}

test "a registrar that has used up its keys can lock, unlock and request without one" {
  with_two_keys(() => {
    (ann, _, _) = set_up_desk()
    add_domain("b.example", "bo")
    for key in ["first", "second"] { expect with_key(ann, key).put(lock_path, "").status() == 200 }
    expect refusal(with_key(ann, "third").delete(lock_path)) == "429 too_many"

    expect ann.delete(lock_path).text_at("status") == "unlocked"
    expect ann.put(lock_path, "").text_at("status") == "locked"
    expect ask(ann, issue_code(operator(), "b.example"), "b.example").status() == 201
  })
}

test "one call rejects a transfer and locks its domain, for good" {
  with_desk((ann, bo, cy) => {
    transfer = open_transfer(bo)
    id = bo.get(transfer).text_at("id")
    reply = ann.post(reject_and_lock_path, "")
    expect reply.status() == 200
    expect reply.body
      == `{"name":"a.example","registrar":"ann","status":"locked","code_expires_at":null,`
        + `"rejected":"`
        + id
        + `"}`

    for _ in 0..2 {
      expect holder() == "ann locked" and bo.get(transfer).text_at("status") == "rejected"
      for rival in [bo, cy] { expect refusal(ask(rival, "")) == "409 locked" }
      history = operator().get(history_path)
      expect column(history, "action")
        == ["registered", "code_issued", "requested", "rejected", "locked"]
      expect column(history, "by")[3..] == ["ann", "ann"]
      expect history.text_at("items.3.at") == history.text_at("items.4.at")
      expect history.text_at("items.3.transfer") == id
        and history.json_at("items.4.transfer") == "null"

      wait(day * 6)
      power_loss()
      start([])
    }
  })
}

test "with nothing pending, reject-and-lock just locks, and a repeat acts on the domain as it is" {
  with_desk((ann, bo, _) => {
    client = if each(false, true) { with_key(ann, "k") } else { ann }
    for _ in 0..2 {
      reply = client.post(reject_and_lock_path, "")
      expect reply.status() == 200 and reply.text_at("status") == "locked"
      expect reply.json_at("rejected") == "null"
    }

    expect actions() == ["registered", "locked"]
    expect ann.delete(lock_path).status() == 200
    transfer = open_transfer(bo)
    expect transfer_path(client.post(reject_and_lock_path, ""), "rejected") == transfer
  })
}

test "reject-and-lock can't undo an approval, and is then the new registrar's call" {
  with_desk((ann, bo, _) => {
    set_period(1s)
    transfer = open_transfer(bo)
    wait(2s)
    expect refusal(ann.post(reject_and_lock_path, "")) == "403 not_allowed"
    expect bo.get(transfer).text_at("status") == "auto_approved" and holder() == "bo unlocked"
    reply = bo.post(reject_and_lock_path, "")
    expect reply.status() == 200 and reply.json_at("rejected") == "null"
  })
}

test "only a domain's registrar may reject and lock" {
  with_desk((ann, bo, cy) => {
    transfer = open_transfer(bo)
    for other in [bo, cy, operator()] {
      expect refusal(other.post(reject_and_lock_path, "")) == "403 not_allowed"
    }

    expect ann.post("/domains/b.example/reject-and-lock", "").status() == 404
    expect refusal(ann.put(lock_path, "")) == "409 transfer_pending"
    expect bo.get(transfer).text_at("status") == "pending"
    expect actions() == ["registered", "code_issued", "requested"]
  })
}

test "no request, cancellation or reader comes between the rejection and the lock" {
  with_desk((ann, bo, cy) => {
    transfer = open_transfer(bo)
    (reply, canceled, asked, seen) = simulate(
      only: [],
      () => tasks.all(
        () => ann.post(reject_and_lock_path, ""),
        () => bo.post("{transfer}/cancel", ""),
        () => ask_with_new_code(cy),
        () => actions(),
      ),
    )

    expect reply.status() == 200 and holder() == "ann locked"
    expect seen.last() != "rejected"
    steps = actions().filter(action => action != "code_issued")
    expect steps[2..].join(" ") == match (canceled.status(), asked.status()) {
      (409, 409) => "rejected locked"
      (200, 409) => "canceled locked"
      (200, 201) => "canceled requested rejected locked"
      else => panic("a request opened though nothing was canceled")
    }
  })
}

shared port Rivals = Switch { stop, are_stopped }

type Switch { is_off: Bool = false }

fn Switch.stop(edit self) { @is_off = true }
fn Switch.are_stopped(self) -> Bool { @is_off }

// Asks for the domain over and over, and perhaps cancels each request.
fn pester(rival: TestClient, pause: Duration, cancels: Bool) {
  while not Rivals.are_stopped() {
    wait(pause)
    asked = ask_with_new_code(rival)
    if cancels and asked.status() == 201 { _ = rival.post("{transfer_path(asked)}/cancel", "") }
  }
}

test "a registrar can lock out rivals that keep asking and canceling" with Rivals = Switch {} {
  set_time_limit(120s)
  with_desk((ann, bo, cy) => {
    var rejections = 0
    _ = tasks.all(
      () => {
        for turn in 0..100 {
          expect ann.delete(lock_path).status() == 200
          wait(1ms * (turn % 25))
          reply = ann.post(reject_and_lock_path, "")
          expect reply.status() == 200 and holder() == "ann locked"
          if reply.json_at("rejected") != "null" { rejections += 1 }
        }

        Rivals.stop()
      },
      () => pester(bo, 1ms, cancels: true),
      () => pester(cy, 5ms, cancels: false),
    )

    // The rivals did get their requests in.
    expect rejections >= 25
    expect column(operator().get("/transfers"), "status").has("canceled")
  })
}
