// Silence approves a transfer at its deadline and a rejection before it is final, through restarts,
// races and faults. overdue.tests has an approval that's recorded late, and clock.tests has a clock
// that's set back.
import tasks
import time
import server/scenarios {
  checkpoint, day, kill, move_clock, power_loss, set_disk_fault, start, wait,
}
import ./desk {
  actions, ask, history_path, holder, issue_code, open_transfer, operator, refusal,
  reject_and_lock_path, set_period, transfer_path, with_desk,
}

with scenarios

test "silence approves a transfer at its deadline, and not before" {
  with_desk((ann, bo, _) => {
    set_period(1m)
    transfer = open_transfer(bo)
    wait(59s)
    expect holder() == "ann pending"
    wait(2s)
    expect holder() == "bo unlocked" and bo.get(transfer).text_at("status") == "auto_approved"
    expect operator().get(history_path).json_at("items.3.by") == "null"

    for (caller, verb) in [(ann, "approve"), (ann, "reject"), (bo, "cancel")] {
      expect refusal(caller.post("{transfer}/{verb}", "")) == "409 too_late"
    }

    expect actions() == ["registered", "code_issued", "requested", "auto_approved"]
  })
}

test "a deadline that passes while the service is down is processed when it starts" {
  with_desk((_, bo, _) => {
    _ = open_transfer(bo)
    power_loss()
    move_clock(day * 6)
    start([])
    wait(2s)
    expect holder() == "bo unlocked"
  })
}

test "that approval keeps its deadline, and has the time when it was recorded" {
  with_desk((ann, bo, _) => {
    set_period(1s)
    opened = ask(bo, issue_code(ann))
    kill()
    wait(3s)
    restarted_at = Moment.from_ms(checkpoint().at)
    start([])
    wait(2s)

    closed = bo.get(transfer_path(opened))
    expect closed.text_at("status") == "auto_approved"
    expect closed.text_at("deadline") == opened.text_at("deadline")
    expect time.parse(closed.text_at("closed_at")) is some(closed_at) and closed_at >= restarted_at
    history = bo.get(history_path)
    expect history.int_at("items.size") == 4 and history.json_at("items.3.by") == "null"
    expect history.text_at("items.3.at") == closed.text_at("closed_at")
  })
}

test "a rejection in time outlasts a power loss and the deadline" {
  with_desk((ann, bo, _) => {
    set_period(1m)
    transfer = open_transfer(bo)
    wait(59s)
    expect ann.post("{transfer}/reject", "").status() == 200
    power_loss()
    move_clock(day)
    start([])
    wait(1m)
    expect holder() == "ann unlocked" and bo.get(transfer).text_at("status") == "rejected"
  })
}

test "a rejection in time counts though a slow disk only saves it after the deadline" {
  with_desk((ann, bo, _) => {
    set_period(10s)
    transfer = open_transfer(bo)
    wait(8s)
    set_disk_fault(:slow(5s))

    // The rejection arrives while another write is holding the disk.
    (_, rejected, seen) = tasks.all(
      () => operator().post("/registrars", `{"id":"di"}`),
      () => {
        wait(1s)
        ann.post("{transfer}/reject", "")
      },
      () => {
        wait(3s)
        bo.get(transfer)
      },
    )

    expect rejected.status() == 200 and seen.text_at("status") == "pending"
    wait(30s)
    expect holder() == "ann unlocked"
  })
}

test "a deadline ends only its own transfer" {
  with_desk((ann, bo, _) => {
    set_period(1m)
    _ = ann.post("{open_transfer(bo)}/reject", "")
    wait(30s)
    _ = open_transfer(bo)
    wait(45s)
    expect holder() == "ann pending"
    wait(16s)
    expect holder() == "bo unlocked"
  })
}

test "when a rejection races the deadline, its reply says what happened" {
  with_desk((ann, bo, _) => {
    set_period(1s)
    transfer = open_transfer(bo)
    delay = each(990ms, 998ms, 999ms, 1s, 1001ms)
    reply = simulate(only: [], () => {
      wait(delay)
      ann.post("{transfer}/reject", "")
    })

    wait(5s)
    if reply.status() == 200 {
      expect holder() == "ann unlocked"
        and actions() == ["registered", "code_issued", "requested", "rejected"]
    } else {
      expect refusal(reply) == "409 too_late" and holder() == "bo unlocked"
      expect actions() == ["registered", "code_issued", "requested", "auto_approved"]
    }
  })
}

test "whatever fails around the deadline, a rejection that was acknowledged is final" {
  set_time_limit(120s)
  with_desk((ann, bo, _) => {
    set_period(2s)
    transfer = open_transfer(bo)
    reply = simulate(() => {
      sent = ann.post("{transfer}/reject", "")
      wait(3s)
      sent
    })

    wait(2m)
    status = bo.get(transfer).text_at("status")
    if reply.end is :status(200) { expect status == "rejected" }
    expect holder() == if status == "rejected" { "ann unlocked" } else { "bo unlocked" }
    expect actions() == ["registered", "code_issued", "requested", status] and status != "pending"
  })
}

test "whatever fails around the deadline, reject-and-lock does both or neither" {
  set_time_limit(120s)
  with_desk((ann, bo, _) => {
    set_period(2s)
    _ = open_transfer(bo)
    reply = simulate(() => {
      sent = ann.post(reject_and_lock_path, "")
      wait(3s)
      sent
    })

    wait(2m)
    if reply.end is :status(200) or holder() != "bo unlocked" {
      expect holder() == "ann locked"
      expect actions() == ["registered", "code_issued", "requested", "rejected", "locked"]
    } else {
      expect actions() == ["registered", "code_issued", "requested", "auto_approved"]
    }
  })
}

test "whatever fails, silence approves a transfer exactly once" {
  set_time_limit(120s)
  with_desk((_, bo, _) => {
    set_period(1s)
    _ = open_transfer(bo)
    simulate(() => wait(3s))
    wait(2m)
    expect holder() == "bo unlocked"
      and actions() == ["registered", "code_issued", "requested", "auto_approved"]
  })
}
