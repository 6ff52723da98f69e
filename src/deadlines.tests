import tasks
import time
import server/scenarios {
  Reply, TestClient, checkpoint, day, kill, move_clock, power_loss, set_disk_fault, start, wait,
}
import ./desk {
  actions, ask, ask_with_new_code, code_path, history_path, holder, issue_code, lock_path,
  open_transfer, operator, refusal, reject_and_lock_path, set_period, transfer_path, with_desk,
  with_key,
}

with scenarios

test "silence approves a transfer at its deadline, and not before" {
  with_desk((ann, bo, _) => {
    set_period(1m)
    transfer = open_transfer(bo)
    wait(59s)
    expect holder() == "ann pending"
    wait(2s)
    expect holder() == "bo unlocked" and bo.get(transfer).text_at("status") == "auto_approved"
    expect operator().get(history_path).json_at("items.3.by") == "null"

    for (caller, verb) in [(ann, "approve"), (ann, "reject"), (bo, "cancel")] {
      expect refusal(caller.post("{transfer}/{verb}", "")) == "409 too_late"
    }

    expect actions() == ["registered", "code_issued", "requested", "auto_approved"]
  })
}

test "a deadline that passes while the service is down is processed when it starts" {
  with_desk((_, bo, _) => {
    _ = open_transfer(bo)
    power_loss()
    move_clock(day * 6)
    start([])
    wait(2s)
    expect holder() == "bo unlocked"
  })
}

test "that approval keeps its deadline, and has the time when it was recorded" {
  with_desk((ann, bo, _) => {
    set_period(1s)
    opened = ask(bo, issue_code(ann))
    kill()
    wait(3s)
    restarted_at = Moment.from_ms(checkpoint().at)
    start([])
    wait(2s)

    closed = bo.get(transfer_path(opened))
    expect closed.text_at("status") == "auto_approved"
    expect closed.text_at("deadline") == opened.text_at("deadline")
    expect time.parse(closed.text_at("closed_at")) is some(closed_at) and closed_at >= restarted_at
    history = bo.get(history_path)
    expect history.int_at("items.size") == 4 and history.json_at("items.3.by") == "null"
    expect history.text_at("items.3.at") == closed.text_at("closed_at")
  })
}

test "a rejection in time outlasts a power loss and the deadline" {
  with_desk((ann, bo, _) => {
    set_period(1m)
    transfer = open_transfer(bo)
    wait(59s)
    expect ann.post("{transfer}/reject", "").status() == 200
    power_loss()
    move_clock(day)
    start([])
    wait(1m)
    expect holder() == "ann unlocked" and bo.get(transfer).text_at("status") == "rejected"
  })
}

test "a rejection in time counts though a slow disk only saves it after the deadline" {
  with_desk((ann, bo, _) => {
    set_period(10s)
    transfer = open_transfer(bo)
    wait(8s)
    set_disk_fault(:slow(5s))

    // The rejection arrives while another write is holding the disk.
    (_, rejected, seen) = tasks.all(
      () => operator().post("/registrars", `{"id":"di"}`),
      () => {
        wait(1s)
        ann.post("{transfer}/reject", "")
      },
      () => {
        wait(3s)
        bo.get(transfer)
      },
    )

    expect rejected.status() == 200 and seen.text_at("status") == "pending"
    wait(30s)
    expect holder() == "ann unlocked"
  })
}

test "a deadline ends only its own transfer" {
  with_desk((ann, bo, _) => {
    set_period(1m)
    _ = ann.post("{open_transfer(bo)}/reject", "")
    wait(30s)
    _ = open_transfer(bo)
    wait(45s)
    expect holder() == "ann pending"
    wait(16s)
    expect holder() == "bo unlocked"
  })
}

// The job takes a moment to notice that the clock has moved, which makes it late.
fn pass_deadline_unnoticed() {
  wait(100ms)
  move_clock(day * 6)
  expect holder() == "ann pending"
}

test "the history changes hands when an approval is recorded, and reading it records none" {
  with_desk((ann, bo, _) => {
    _ = open_transfer(bo)
    pass_deadline_unnoticed()
    expect ann.get(history_path).status() == 200 and bo.get(history_path).status() == 403
    expect holder() == "ann pending"

    wait(3s)
    expect holder() == "bo unlocked" and ann.get(history_path).status() == 403
    expect bo.get(history_path).text_at("items.3.action") == "auto_approved"
  })
}

test "a late rejection is refused though the job hasn't run, and the approval is then final" {
  with_desk((ann, bo, _) => {
    transfer = open_transfer(bo)
    pass_deadline_unnoticed()
    expect refusal(ann.post("{transfer}/reject", "")) == "409 too_late"

    power_loss()
    move_clock(day * -6)
    start([])
    expect refusal(ann.post("{transfer}/reject", "")) == "409 too_late"
    expect holder() == "bo unlocked"
  })
}

test "a domain is its new registrar's from the deadline on, though the job hasn't run" {
  with_desk((ann, bo, cy) => {
    _ = open_transfer(bo)
    pass_deadline_unnoticed()
    match each(0..5) {
      0 => expect bo.put(lock_path, "").status() == 200
      1 => expect ann.delete(lock_path).status() == 403
      2 => expect ask_with_new_code(cy).text_at("losing") == "bo"
      3 => expect refusal(ask(cy, "")) == "403 bad_code" and holder() == "bo unlocked"
      else => expect refusal(ask(bo, "")) == "409 already_yours"
    }

    wait(5s)
    expect actions().count(action => action == "auto_approved") == 1
  })
}

test "a rejection that was called late stays late, though the clock had been set back a little" {
  with_desk((ann, bo, _) => {
    set_period(1m)
    transfer = open_transfer(bo)
    wait(40100ms)

    // A change sees the fast clock, and the store's time then stands still past the deadline.
    move_clock(30s)
    set_period(2m)
    move_clock(-30s)
    expect refusal(ann.post("{transfer}/reject", "")) == "409 too_late"

    move_clock(-1h)
    expect ann.post("{transfer}/reject", "").status() == 409
    expect holder() == "bo unlocked"
  })
}

test "a small step back doesn't extend a deadline that a write has seen pass, but a large one does" {
  with_desk((ann, bo, _) => {
    (step, status, afterward) = each((30s, 409, "bo unlocked"), (1h, 200, "ann unlocked"))
    set_period(20s)
    transfer = open_transfer(bo)
    wait(100ms)
    move_clock(step)
    set_period(1m)
    move_clock(-step)
    expect ann.get(transfer).text_at("status") == "pending"
    expect ann.post("{transfer}/reject", "").status() == status and holder() == afterward
  })
}

test "a domain is its new registrar's from the deadline on, though the request isn't saved yet" {
  with_desk((_, bo, _) => {
    set_period(1s)
    code = issue_code(operator())
    set_disk_fault(:slow(5s))
    (_, locked) = tasks.all(
      () => ask(bo, code),
      () => {
        wait(2s)
        bo.put(lock_path, "")
      },
    )

    expect locked.status() == 200 and holder() == "bo locked"
  })
}

test "when a rejection races the deadline, its reply says what happened" {
  with_desk((ann, bo, _) => {
    set_period(1s)
    transfer = open_transfer(bo)
    delay = each(990ms, 998ms, 999ms, 1s, 1001ms)
    reply = simulate(only: [], () => {
      wait(delay)
      ann.post("{transfer}/reject", "")
    })

    wait(5s)
    if reply.status() == 200 {
      expect holder() == "ann unlocked"
        and actions() == ["registered", "code_issued", "requested", "rejected"]
    } else {
      expect refusal(reply) == "409 too_late" and holder() == "bo unlocked"
      expect actions() == ["registered", "code_issued", "requested", "auto_approved"]
    }
  })
}

test "whatever fails around the deadline, a rejection that was acknowledged is final" {
  set_time_limit(120s)
  with_desk((ann, bo, _) => {
    set_period(2s)
    transfer = open_transfer(bo)
    reply = simulate(() => {
      sent = ann.post("{transfer}/reject", "")
      wait(3s)
      sent
    })

    wait(2m)
    status = bo.get(transfer).text_at("status")
    if reply.end is :status(200) { expect status == "rejected" }
    expect holder() == if status == "rejected" { "ann unlocked" } else { "bo unlocked" }
    expect actions() == ["registered", "code_issued", "requested", status] and status != "pending"
  })
}

test "whatever fails around the deadline, reject-and-lock does both or neither" {
  set_time_limit(120s)
  with_desk((ann, bo, _) => {
    set_period(2s)
    _ = open_transfer(bo)
    reply = simulate(() => {
      sent = ann.post(reject_and_lock_path, "")
      wait(3s)
      sent
    })

    wait(2m)
    if reply.end is :status(200) or holder() != "bo unlocked" {
      expect holder() == "ann locked"
      expect actions() == ["registered", "code_issued", "requested", "rejected", "locked"]
    } else {
      expect actions() == ["registered", "code_issued", "requested", "auto_approved"]
    }
  })
}

test "whatever fails, silence approves a transfer exactly once" {
  set_time_limit(120s)
  with_desk((_, bo, _) => {
    set_period(1s)
    _ = open_transfer(bo)
    simulate(() => wait(3s))
    wait(2m)
    expect holder() == "bo unlocked"
      and actions() == ["registered", "code_issued", "requested", "auto_approved"]
  })
}

// Why a transfer's approval may be due and not yet recorded.
type Lag = job_is_late | request_is_unsaved | clock_was_fast

// Has Bo request the domain, and makes the call after the deadline.
fn call_when_overdue(bo: TestClient, lag: Lag, call: fn() -> Reply) -> Reply {
  match lag {
    :job_is_late => {
      _ = open_transfer(bo)
      pass_deadline_unnoticed()
      call()
    }
    :request_is_unsaved => {
      set_period(1s)
      code = issue_code(operator())
      set_disk_fault(:slow(5s))
      (_, reply) = tasks.all(
        () => ask(bo, code),
        () => {
          wait(2s)
          call()
        },
      )

      reply
    }
    :clock_was_fast => {
      set_period(1m)
      _ = open_transfer(bo)
      wait(40100ms)
      move_clock(30s)
      set_period(2m)
      move_clock(-30s)
      call()
    }
  }
}

test "however its approval lags, an overdue domain is its new registrar's to every write" {
  set_time_limit(120s)
  with_desk((ann, bo, cy) => {
    (caller, method, path, status, afterward) = each(
      (ann, "PUT", lock_path, 403, "bo unlocked"),
      (ann, "DELETE", lock_path, 403, "bo unlocked"),
      (ann, "POST", reject_and_lock_path, 403, "bo unlocked"),
      (ann, "POST", code_path, 403, "bo unlocked"),
      (ann, "DELETE", code_path, 403, "bo unlocked"),
      (ann, "POST", "/transfers", 403, "bo unlocked"),
      (bo, "PUT", lock_path, 200, "bo locked"),
      (bo, "DELETE", lock_path, 200, "bo unlocked"),
      (bo, "POST", reject_and_lock_path, 200, "bo locked"),
      (bo, "POST", code_path, 201, "bo unlocked"),
      (bo, "DELETE", code_path, 200, "bo unlocked"),
      (bo, "POST", "/transfers", 409, "bo unlocked"),
      (cy, "POST", "/transfers", 403, "bo unlocked"),
      (operator(), "POST", code_path, 201, "bo unlocked"),
    )

    body = if path == "/transfers" { `{"domain":"a.example"}` } else { `{}` }
    client = if each(false, true) { with_key(caller, "k") } else { caller }
    reply = call_when_overdue(bo, each(Lag.all), () => client.call(method, path, body))
    expect reply.status() == status and holder() == afterward
  })
}

test "whenever a fast clock is put right, the reply to an answer says what has been saved" {
  set_time_limit(120s)
  with_desk((ann, bo, _) => {
    (caller, verb, status) =
      each((ann, "approve", "approved"), (ann, "reject", "rejected"), (bo, "cancel", "canceled"))
    set_period(20s)
    transfer = open_transfer(bo)
    wait(100ms)
    set_disk_fault(:slow(200ms))

    // The store's time stands still through a small step back, and follows a large one.
    fast_by = each(30s, 1h)
    corrected_after = each(20ms, 100ms, 300ms, 500ms)
    move_clock(fast_by)
    (_, reply, _) = tasks.all(
      () => set_period(1m),
      () => {
        wait(50ms)
        caller.post("{transfer}/{verb}", "")
      },
      () => {
        wait(corrected_after)
        move_clock(-fast_by)
      },
    )

    power_loss()
    move_clock(-day)
    start([])
    saved = bo.get(transfer).text_at("status")
    if reply.status() == 200 {
      expect saved == status
    } else {
      expect refusal(reply) == "409 too_late" and saved == "auto_approved"
    }
  })
}

test "callers who find the same overdue transfer at once record one approval" {
  with_desk((ann, bo, cy) => {
    transfer = open_transfer(bo)
    pass_deadline_unnoticed()
    (rejected, locked, asked) = simulate(
      only: [],
      () => tasks.all(
        () => ann.post("{transfer}/reject", ""),
        () => with_key(bo, "k").put(lock_path, ""),
        () => ask_with_new_code(with_key(cy, "k")),
      ),
    )

    expect refusal(rejected) == "409 too_late"
    steps = actions().filter(action => action != "code_issued")
    if locked.status() == 200 {
      expect refusal(asked) == "409 locked"
      expect steps == ["registered", "requested", "auto_approved", "locked"]
    } else {
      expect refusal(locked) == "409 transfer_pending" and asked.text_at("losing") == "bo"
      expect steps == ["registered", "requested", "auto_approved", "requested"]
    }
  })
}

test "while its approval can't be saved, an overdue transfer is neither rejected nor revealed" {
  with_desk((ann, bo, cy) => {
    transfer = open_transfer(bo)
    set_disk_fault(:full)
    pass_deadline_unnoticed()
    expect ann.post("{transfer}/reject", "").status() == 507
    expect cy.post("{transfer}/reject", "").status() == 404
    set_disk_fault(:ok)
    wait(2m)
    expect holder() == "bo unlocked"
  })
}
