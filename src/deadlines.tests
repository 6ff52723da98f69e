import tasks
import server/scenarios { day, kill, move_clock, power_loss, set_disk_fault, start, wait }
import ./desk { actions, holder, open_transfer, operator, refusal, set_period, with_desk }

with scenarios

test "silence approves a transfer at its deadline, and not before" {
  with_desk((ann, bo, _) => {
    set_period(1m)
    transfer = open_transfer(bo)
    wait(59s)
    expect holder() == "ann pending"
    wait(2s)
    expect holder() == "bo unlocked" and bo.get(transfer).text_at("status") == "auto_approved"
    expect operator().get("/domains/a.example/history").json_at("items.2.by") == "null"

    for (caller, verb) in [(ann, "approve"), (ann, "reject"), (bo, "cancel")] {
      expect refusal(caller.post("{transfer}/{verb}", "")) == "409 too_late"
    }

    expect actions() == ["registered", "requested", "auto_approved"]
  })
}

test "a deadline that passes while the service is down is processed when it starts" {
  with_desk((_, bo, _) => {
    _ = open_transfer(bo)
    power_loss()
    move_clock(day * 6)
    start([])
    wait(2s)
    expect holder() == "bo unlocked"
  })
}

test "a rejection in time outlasts a power loss and the deadline" {
  with_desk((ann, bo, _) => {
    set_period(1m)
    transfer = open_transfer(bo)
    wait(59s)
    expect ann.post("{transfer}/reject", "").status() == 200
    power_loss()
    move_clock(day)
    start([])
    wait(1m)
    expect holder() == "ann unlocked" and bo.get(transfer).text_at("status") == "rejected"
  })
}

test "a rejection in time counts though a slow disk only saves it after the deadline" {
  with_desk((ann, bo, _) => {
    set_period(10s)
    transfer = open_transfer(bo)
    wait(8s)
    set_disk_fault(:slow(5s))

    // The rejection arrives while another write is holding the disk.
    (_, rejected, seen) = tasks.all(
      () => operator().post("/registrars", `{"id":"di"}`),
      () => {
        wait(1s)
        ann.post("{transfer}/reject", "")
      },
      () => {
        wait(3s)
        bo.get(transfer)
      },
    )

    expect rejected.status() == 200 and seen.text_at("status") == "pending"
    wait(30s)
    expect holder() == "ann unlocked"
  })
}

test "a deadline ends only its own transfer" {
  with_desk((ann, bo, _) => {
    set_period(1m)
    _ = ann.post("{open_transfer(bo)}/reject", "")
    wait(30s)
    _ = open_transfer(bo)
    wait(45s)
    expect holder() == "ann pending"
    wait(16s)
    expect holder() == "bo unlocked"
  })
}
