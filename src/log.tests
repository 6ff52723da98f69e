// What the log has, and what a registrar can add to it. test/log_flood.py floods the built program.
import tasks
import server/scenarios { checkpoint, set_disk_fault, start, wait }
import ./desk {
  code_path, fill_disk, lock_path, open_transfer, operator, register, reject_and_lock_path,
  set_free_bytes, set_period, with_desk, with_key,
}

with scenarios

test "no write of a registrar's adds a line, whether it's taken, repeated or refused" {
  with_desk((ann, bo, cy) => {
    start(["DAILY_QUOTA={each(1, 1000)}"])
    transfer = open_transfer(bo)
    wait(5s)
    since = checkpoint()
    for (method, path) in [
      ("POST", "{transfer}/reject"),
      ("POST", "{transfer}/approve"),
      ("POST", "{transfer}/cancel"),
      ("POST", code_path),
      ("POST", "/transfers"),
      ("DELETE", code_path),
      ("PUT", lock_path),
      ("POST", reject_and_lock_path),
      ("DELETE", lock_path),
    ] {
      for caller in [cy, bo, ann, with_key(ann, "k"), with_key(ann, "k")] {
        for body in [`{}`, `{"domain":"a.example"}`] { _ = caller.call(method, path, body) }
      }
    }

    wait(5s)

    // The server counts a few kinds of refusal, and gives each count now and then.
    expect since.log_lines().filter(it => not it.contains("a built-in check applied")) == []
  })
}

test "the operator's new registrars, tokens and periods are logged, without the tokens" {
  with_desk((_, _, _) => {
    since = checkpoint()
    added = operator().post("/registrars", `{"id":"di"}`)
    replaced = operator().post("/registrars/di/token", "")
    set_period(1m)
    expect since.was_logged("registrar di was added")
    expect since.was_logged("the token of registrar di was replaced")
    expect since.was_logged("the response period is now 60 seconds")
    for reply in [added, replaced] { expect since.places_reached(reply.text_at("token")) == [] }
  })
}

test "a failure to save is logged" {
  with_desk((ann, bo, _) => {
    transfer = open_transfer(bo)
    since = checkpoint()
    set_disk_fault(each(:full, :error))
    failed = ann.post("{transfer}/reject", "")
    expect failed.status() >= 500 and since.was_logged(failed.header("x-request-id"))
  })
}

test "the log says when it's KEEP_FREE_MB that refuses the operator" {
  with_desk((_, _, _) => {
    set_free_bytes(500_000_000)
    since = checkpoint()
    expect register("b.example", "ann").status() == 507 and since.was_logged("KEEP_FREE_MB")
  })
}

test "a flood of refusals and 5xx adds 10 KB a second at most, and the operator's lines get through" {
  set_time_limit(120s)
  with_desk((ann, _, _) => {
    fill_disk()
    since = checkpoint()
    _ = tasks.map_index(100, caller => {
      for turn in 0..60 {
        if caller == 0 and turn == 59 {
          expect operator().post("/registrars/bo/token", "").status() == 200
        } else if caller % 10 == 0 {
          expect ann.get("/registrars").status() == 403
        } else {
          expect ann.post(code_path, `{}`).status() == 507
        }
      }
    })

    expect checkpoint().at - since.at < 1000
    wait(2s)
    expect since.was_logged("the token of registrar bo was replaced")
    lines = since.log_lines()
    for kind in ["audit: role_too_low", "failed: 507"] {
      expect lines.any(it => it.starts_with(kind))
    }

    expect lines.sum(it => it.size) <= 11_000  // That allows for the other lines.
  })
}
