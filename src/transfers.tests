import tasks
import time
import server/scenarios { Reply }
import ./desk {
  actions, ask, column, holder, lock_path, open_transfer, operator, refusal, set_period, with_desk,
}

with scenarios

fn period_of(transfer: Reply) -> Duration? {
  (try time.parse(transfer.text_at("deadline")))
    - (try time.parse(transfer.text_at("requested_at")))
}

test "a request opens a transfer, which its two registrars and the operator can see" {
  with_desk((ann, bo, cy) => {
    opened = ask(bo)
    expect opened.status() == 201 and opened.text_at("status") == "pending"
    expect opened.text_at("losing") == "ann" and opened.text_at("gaining") == "bo"
    expect holder() == "ann pending"

    path = "/transfers/{opened.text_at("id")}"
    for viewer in [ann, bo, operator()] { expect viewer.get(path).body == opened.body }
    expect cy.get(path).status() == 404
    event = operator().get("/domains/a.example/history")
    expect event.text_at("items.1.transfer") == opened.text_at("id")
  })
}

test "a transfer keeps the response period that it was requested under" {
  with_desk((_, bo, _) => {
    set_period(1h)
    transfer = open_transfer(bo)
    set_period(1s)
    expect period_of(bo.get(transfer)) == 1h
  })
}

test "a request has to come from another registrar, for a known name" {
  with_desk((ann, bo, _) => {
    expect refusal(ask(ann)) == "409 already_yours"
    expect refusal(ask(operator())) == "403 not_allowed"
    expect bo.post("/transfers", `{"domain":"unknown.example"}`).status() == 404
  })
}

test "a lock blocks requests until it's lifted" {
  with_desk((ann, bo, _) => {
    _ = ann.put(lock_path, "")
    expect refusal(ask(bo)) == "409 locked"
    expect refusal(bo.post("/transfers", `{"domain":"A.EXAMPLE."}`)) == "409 locked"
    _ = ann.delete(lock_path)
    expect ask(bo).status() == 201
  })
}

test "a pending transfer blocks a lock and other requests" {
  with_desk((ann, bo, cy) => {
    _ = open_transfer(bo)
    expect refusal(ann.put(lock_path, "")) == "409 transfer_pending"
    expect ann.delete(lock_path).text_at("status") == "pending"
    for asker in [bo, cy] { expect refusal(ask(asker)) == "409 transfer_pending" }
    expect actions() == ["registered", "requested"]
  })
}

test "when a lock and two requests race, the first that's recorded wins" {
  with_desk((ann, bo, cy) => {
    replies = simulate(only: [], () => tasks.map_index(3, i => match i {
      0 => ann.put(lock_path, "")
      1 => ask(bo)
      else => ask(cy)
    }))

    history = operator().get("/domains/a.example/history")
    expect history.int_at("items.size") == 2
    winner = history.text_at("items.1.by")
    expect holder() == if winner == "ann" { "ann locked" } else { "ann pending" }
    for i, (caller, success) in [("ann", 200), ("bo", 201), ("cy", 201)] {
      expect replies[i].status() == if caller == winner { success } else { 409 }
    }
  })
}

test "a registrar lists the transfers that it has a part in, and the operator lists all" {
  with_desk((ann, bo, cy) => {
    _ = ann.post("{open_transfer(bo)}/reject", "")
    _ = open_transfer(cy)
    for (viewer, all, pending) in [
      (ann, "bo cy", "cy"),
      (bo, "bo", ""),
      (cy, "cy", "cy"),
      (operator(), "bo cy", "cy"),
    ] {
      expect column(viewer.get("/transfers"), "gaining").join(" ") == all
      expect column(viewer.get("/transfers?pending=true"), "gaining").join(" ") == pending
    }

    next = ann.get("/transfers?limit=1").text_at("next")
    expect column(ann.get("/transfers?from={next}"), "gaining") == ["cy"]
  })
}
