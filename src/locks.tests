import tasks
import server/scenarios { TestClient, wait }
import ./desk {
  actions, add_domain, ask, column, holder, lock_path, operator, refusal, reject_and_lock_path,
  set_up_desk, with_desk, with_key, with_two_keys,
}

with scenarios

test "a registrar locks and unlocks its domain, and a repeat changes nothing" {
  with_desk((ann, _, _) => {
    expect holder() == "ann unlocked"
    for _ in 0..2 { expect ann.put(lock_path, "").text_at("status") == "locked" }
    expect holder() == "ann locked"
    for _ in 0..2 { expect ann.delete(lock_path).text_at("status") == "unlocked" }
    expect holder() == "ann unlocked"
    expect actions() == ["registered", "locked", "unlocked"]
  })
}

test "nobody else locks or unlocks it" {
  with_desk((ann, bo, _) => {
    other = each(bo, operator())
    expect refusal(other.put(lock_path, "")) == "403 not_allowed"
    _ = ann.put(lock_path, "")
    expect refusal(other.delete(lock_path)) == "403 not_allowed"
    expect holder() == "ann locked"
    expect ann.put("/domains/unknown.example/lock", "").status() == 404
  })
}

test "an unlock that's retried under its key doesn't lift a later lock" {
  with_desk((ann, _, _) => {
    for _ in 0..2 {
      expect ann.put(lock_path, "").status() == 200
      expect with_key(ann, "k").delete(lock_path).status() == 200
    }

    expect holder() == "ann locked"
  })
}

test "a registrar that has used up its keys can lock, unlock and request without one" {
  with_two_keys(() => {
    (ann, _, _) = set_up_desk()
    add_domain("b.example", "bo")
    for key in ["first", "second"] { expect with_key(ann, key).put(lock_path, "").status() == 200 }
    expect refusal(with_key(ann, "third").delete(lock_path)) == "429 too_many"

    expect ann.delete(lock_path).text_at("status") == "unlocked"
    expect ann.put(lock_path, "").text_at("status") == "locked"
    expect ann.post("/transfers", `{"domain":"b.example"}`).status() == 201
  })
}

// Asks for the domain, and perhaps cancels, over and over until the task is canceled.
fn pester(rival: TestClient, pause: Duration, cancels: Bool) {
  while tasks.sleep(pause) is :woke {
    asked = ask(rival)
    if cancels and asked.end is :status(201) {
      _ = rival.post("/transfers/{asked.text_at("id")}/cancel", "")
    }
  }
}

test "a registrar can lock out rivals that keep asking and canceling" {
  set_time_limit(120s)
  with_desk((ann, bo, cy) => {
    var rejections = 0
    tasks.cancel_when(
      () => for turn in 0..100 {
        expect ann.delete(lock_path).status() == 200
        wait(1ms * (turn % 10))
        reply = ann.post(reject_and_lock_path, "")
        expect reply.status() == 200 and holder() == "ann locked"
        if reply.json_at("rejected") != "null" { rejections += 1 }
      },
      () => {
        _ = tasks.all(() => pester(bo, 1ms, cancels: true), () => pester(cy, 5ms, cancels: false))
      },
    )

    // The rivals did get their requests in.
    expect rejections >= 25
    expect column(operator().get("/transfers"), "status").has("canceled")
  })
}
