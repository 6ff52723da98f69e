// A transfer is overdue when its deadline has passed but its approval hasn't been recorded. A write
// about it has to record that first.
import tasks
import server/scenarios {
  Reply, TestClient, day, move_clock, power_loss, set_disk_fault, start, wait,
}
import ./clock { open_and_pass_deadline_by_fast_clock }
import ./desk {
  actions, ask, ask_with_new_code, code_path, history_path, holder, issue_code, lock_path,
  open_transfer, operator, refusal, reject_and_lock_path, set_period, with_desk, with_key,
}

with scenarios

// The job takes a moment to notice that the clock has moved, which makes it late.
fn pass_deadline_unnoticed() {
  wait(100ms)
  move_clock(day * 6)
  expect holder() == "ann pending"
}

// Why a transfer's approval may be due and not yet recorded.
type Lag = job_is_late | request_is_unsaved | clock_was_fast

// Has Bo request the domain, and makes the call after the deadline.
fn call_when_overdue(bo: TestClient, lag: Lag, call: fn() -> Reply) -> Reply {
  match lag {
    :job_is_late => {
      _ = open_transfer(bo)
      pass_deadline_unnoticed()
      call()
    }
    :request_is_unsaved => {
      set_period(1s)
      code = issue_code(operator())
      set_disk_fault(:slow(5s))
      (_, reply) = tasks.all(
        () => ask(bo, code),
        () => {
          wait(2s)
          call()
        },
      )

      reply
    }
    :clock_was_fast => {
      _ = open_and_pass_deadline_by_fast_clock(bo)
      call()
    }
  }
}

// The job mustn't approve the transfer again when it gets to it.
fn expect_one_approval() {
  wait(5s)
  expect actions().count(action => action == "auto_approved") == 1
}

test "however its approval lags, an overdue domain is its new registrar's to every write" {
  set_time_limit(120s)
  with_desk((ann, bo, cy) => {
    (no_code, empty_code) = (`{"domain":"a.example"}`, `{"domain":"a.example","code":""}`)
    (caller, method, path, body, expected, afterward) = each(
      (ann, "PUT", lock_path, `{}`, "403 not_allowed", "bo unlocked"),
      (ann, "DELETE", lock_path, `{}`, "403 not_allowed", "bo unlocked"),
      (ann, "POST", reject_and_lock_path, `{}`, "403 not_allowed", "bo unlocked"),
      (ann, "POST", code_path, `{}`, "403 not_allowed", "bo unlocked"),
      (ann, "DELETE", code_path, `{}`, "403 not_allowed", "bo unlocked"),
      (ann, "POST", "/transfers", no_code, "403 bad_code", "bo unlocked"),
      (bo, "PUT", lock_path, `{}`, "200", "bo locked"),
      (bo, "DELETE", lock_path, `{}`, "200", "bo unlocked"),
      (bo, "POST", reject_and_lock_path, `{}`, "200", "bo locked"),
      (bo, "POST", code_path, `{}`, "201", "bo unlocked"),
      (bo, "DELETE", code_path, `{}`, "200", "bo unlocked"),
      (bo, "POST", "/transfers", no_code, "409 already_yours", "bo unlocked"),
      (bo, "POST", "/transfers", empty_code, "409 already_yours", "bo unlocked"),
      (cy, "POST", "/transfers", no_code, "403 bad_code", "bo unlocked"),
      (cy, "POST", "/transfers", empty_code, "403 bad_code", "bo unlocked"),
      (operator(), "POST", code_path, `{}`, "201", "bo unlocked"),
    )

    client = if each(false, true) { with_key(caller, "k") } else { caller }
    reply = call_when_overdue(bo, each(Lag.all), () => client.call(method, path, body))
    outcome = if reply.status() < 400 { "{reply.status()}" } else { refusal(reply) }
    expect outcome == expected and holder() == afterward
    expect_one_approval()
  })
}

test "an overdue domain is requested from its new registrar" {
  with_desk((_, bo, cy) => {
    asked = call_when_overdue(bo, :job_is_late, () => ask_with_new_code(cy))
    expect asked.text_at("losing") == "bo"
    expect_one_approval()
  })
}

test "a late rejection is refused though the job hasn't run, and the approval is then final" {
  with_desk((ann, bo, _) => {
    transfer = open_transfer(bo)
    pass_deadline_unnoticed()
    expect refusal(ann.post("{transfer}/reject", "")) == "409 too_late"

    power_loss()
    move_clock(day * -6)
    start([])
    expect refusal(ann.post("{transfer}/reject", "")) == "409 too_late"
    expect holder() == "bo unlocked"
  })
}

test "the history changes hands when an approval is recorded, and reading it records none" {
  with_desk((ann, bo, _) => {
    _ = open_transfer(bo)
    pass_deadline_unnoticed()
    expect ann.get(history_path).status() == 200 and bo.get(history_path).status() == 403
    expect holder() == "ann pending"

    wait(3s)
    expect holder() == "bo unlocked" and ann.get(history_path).status() == 403
    expect bo.get(history_path).text_at("items.3.action") == "auto_approved"
  })
}

test "callers who find the same overdue transfer at once record one approval" {
  with_desk((ann, bo, cy) => {
    transfer = open_transfer(bo)
    pass_deadline_unnoticed()
    (rejected, locked, asked) = simulate(
      only: [],
      () => tasks.all(
        () => ann.post("{transfer}/reject", ""),
        () => with_key(bo, "k").put(lock_path, ""),
        () => ask_with_new_code(with_key(cy, "k")),
      ),
    )

    expect refusal(rejected) == "409 too_late"
    steps = actions().filter(action => action != "code_issued")
    if locked.status() == 200 {
      expect refusal(asked) == "409 locked"
      expect steps == ["registered", "requested", "auto_approved", "locked"]
    } else {
      expect refusal(locked) == "409 transfer_pending" and asked.text_at("losing") == "bo"
      expect steps == ["registered", "requested", "auto_approved", "requested"]
    }
  })
}

test "while its approval can't be saved, an overdue transfer is neither rejected nor revealed" {
  with_desk((ann, bo, cy) => {
    transfer = open_transfer(bo)
    set_disk_fault(:full)
    pass_deadline_unnoticed()
    expect ann.post("{transfer}/reject", "").status() == 507
    expect cy.post("{transfer}/reject", "").status() == 404
    set_disk_fault(:ok)
    wait(2m)
    expect holder() == "bo unlocked"
  })
}
