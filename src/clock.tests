// What happens to a deadline when the clock runs fast and is then set back. code_lifetime.tests has
// what happens to a code.
import tasks
import server/scenarios { TestClient, day, move_clock, power_loss, set_disk_fault, start, wait }
import ./desk { holder, open_transfer, refusal, set_period, with_desk }

with scenarios

// A change sees the fast clock, and the store's time then stands still past the deadline, though
// the clock is before it again. Returns the transfer's path.
pub fn open_and_pass_deadline_by_fast_clock(gaining: TestClient) -> Text {
  set_period(1m)
  transfer = open_transfer(gaining)
  wait(40100ms)
  move_clock(30s)
  set_period(2m)
  move_clock(-30s)
  transfer
}

test "a rejection that was called late stays late, though the clock had been set back a little" {
  with_desk((ann, bo, _) => {
    transfer = open_and_pass_deadline_by_fast_clock(bo)
    expect refusal(ann.post("{transfer}/reject", "")) == "409 too_late"

    move_clock(-1h)
    expect ann.post("{transfer}/reject", "").status() == 409
    expect holder() == "bo unlocked"
  })
}

test "a small step back doesn't extend a deadline that a write has seen pass, but a large one does" {
  with_desk((ann, bo, _) => {
    (step, status, afterward) = each((30s, 409, "bo unlocked"), (1h, 200, "ann unlocked"))
    set_period(20s)
    transfer = open_transfer(bo)
    wait(100ms)
    move_clock(step)
    set_period(1m)
    move_clock(-step)
    expect ann.get(transfer).text_at("status") == "pending"
    expect ann.post("{transfer}/reject", "").status() == status and holder() == afterward
  })
}

test "whenever a fast clock is put right, the reply to an answer says what has been saved" {
  set_time_limit(120s)
  with_desk((ann, bo, _) => {
    (caller, verb, status) =
      each((ann, "approve", "approved"), (ann, "reject", "rejected"), (bo, "cancel", "canceled"))
    set_period(20s)
    transfer = open_transfer(bo)
    wait(100ms)
    set_disk_fault(:slow(200ms))

    // The store's time stands still through a small step back, and follows a large one.
    fast_by = each(30s, 1h)
    corrected_after = each(20ms, 100ms, 300ms, 500ms)
    move_clock(fast_by)
    (_, reply, _) = tasks.all(
      () => set_period(1m),
      () => {
        wait(50ms)
        caller.post("{transfer}/{verb}", "")
      },
      () => {
        wait(corrected_after)
        move_clock(-fast_by)
      },
    )

    power_loss()
    move_clock(-day)
    start([])
    saved = bo.get(transfer).text_at("status")
    if reply.status() == 200 {
      expect saved == status
    } else {
      expect refusal(reply) == "409 too_late" and saved == "auto_approved"
    }
  })
}
