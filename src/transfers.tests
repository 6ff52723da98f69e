import json
import tasks
import time
import server/scenarios { Reply }
import ./desk {
  actions, add_domain, ask, column, history_path, holder, issue_code, lock_path, open_transfer,
  operator, refusal, set_period, transfer_path, with_desk,
}

with scenarios

fn period_of(transfer: Reply) -> Duration? {
  (try time.parse(transfer.text_at("deadline")))
    - (try time.parse(transfer.text_at("requested_at")))
}

test "a request opens a transfer, which its two registrars and the operator can see" {
  with_desk((ann, bo, cy) => {
    opened = ask(bo, issue_code(ann))
    expect opened.status() == 201 and opened.text_at("status") == "pending"
    expect opened.text_at("losing") == "ann" and opened.text_at("gaining") == "bo"
    expect holder() == "ann pending"

    path = transfer_path(opened)
    for viewer in [ann, bo, operator()] { expect viewer.get(path).body == opened.body }
    expect cy.get(path).status() == 404
    event = operator().get(history_path)
    expect event.text_at("items.2.transfer") == opened.text_at("id")
  })
}

test "a transfer keeps the response period that it was requested under" {
  with_desk((_, bo, _) => {
    set_period(1h)
    transfer = open_transfer(bo)
    set_period(1s)
    expect period_of(bo.get(transfer)) == 1h
  })
}

test "a request has to come from another registrar, for a known name" {
  with_desk((ann, bo, _) => {
    code = each(issue_code(ann), "wrong")
    expect refusal(ask(ann, code)) == "409 already_yours"
    expect refusal(ask(operator(), code)) == "403 not_allowed"
    expect bo.post("/transfers", `{"domain":"unknown.example"}`).status() == 404
  })
}

test "every wrong code gets the same refusal, and leaves the right one to be used once" {
  set_time_limit(120s)
  with_desk((ann, bo, _) => {
    add_domain("b.example", "ann")
    (first, second) = (issue_code(ann), issue_code(ann))
    missing = bo.post("/transfers", `{"domain":"a.example"}`)
    expect refusal(missing) == "403 bad_code"

    var others: List<Reply> = [ask(bo, second, "b.example")]
    for code in ["", "wrong", first, second.upper_ascii(), "{second} ", second.first_bytes(31)] {
      others.push(ask(bo, code))
    }

    for code in ["null", "7", "[{json.quote(second)}]"] {
      others.push(bo.post("/transfers", "\{\"domain\":\"a.example\",\"code\":{code}}"))
    }

    for guess in 0..1000 { others.push(ask(bo, guess.hex(32))) }
    for reply in others { expect reply.status() == 403 and reply.body == missing.body }

    opened = ask(bo, second)
    expect opened.status() == 201
    expect bo.post("{transfer_path(opened)}/cancel", "").status() == 200
    expect ask(bo, second).body == missing.body
    expect actions() == ["registered", "code_issued", "code_issued", "requested", "canceled"]
  })
}

test "a request's body may have 65,536 bytes, and a longer one leaves its code live" {
  with_desk((ann, bo, _) => {
    body = json.object().put("domain", "a.example").put("code", issue_code(ann)).finish()
    expect bo.post("/transfers", body.pad_end(65_537)).status() == 413
    expect bo.post("/transfers", body.pad_end(65_536)).status() == 201
  })
}

test "a lock blocks requests until it's lifted" {
  with_desk((ann, bo, _) => {
    _ = ann.put(lock_path, "")
    expect refusal(ask(bo, "")) == "409 locked"
    expect refusal(bo.post("/transfers", `{"domain":"A.EXAMPLE."}`)) == "409 locked"
    _ = ann.delete(lock_path)
    expect ask(bo, issue_code(ann)).status() == 201
  })
}

test "a pending transfer blocks a lock and other requests" {
  with_desk((ann, bo, cy) => {
    _ = open_transfer(bo)
    expect refusal(ann.put(lock_path, "")) == "409 transfer_pending"
    expect ann.delete(lock_path).text_at("status") == "pending"
    for asker in [bo, cy] { expect refusal(ask(asker, "")) == "409 transfer_pending" }
    expect actions() == ["registered", "code_issued", "requested"]
  })
}

test "when a lock and two requests race, the first that's recorded wins" {
  with_desk((ann, bo, cy) => {
    code = issue_code(ann)
    replies = simulate(only: [], () => tasks.map_index(3, i => match i {
      0 => ann.put(lock_path, "")
      1 => ask(bo, code)
      else => ask(cy, code)
    }))

    history = operator().get(history_path)
    expect history.int_at("items.size") == 3
    winner = history.text_at("items.2.by")
    expect holder() == if winner == "ann" { "ann locked" } else { "ann pending" }
    for i, (caller, success) in [("ann", 200), ("bo", 201), ("cy", 201)] {
      expect replies[i].status() == if caller == winner { success } else { 409 }
    }
  })
}

test "a registrar lists the transfers that it has a part in, and the operator lists all" {
  with_desk((ann, bo, cy) => {
    _ = ann.post("{open_transfer(bo)}/reject", "")
    _ = open_transfer(cy)
    for (viewer, all, pending) in [
      (ann, "bo cy", "cy"),
      (bo, "bo", ""),
      (cy, "cy", "cy"),
      (operator(), "bo cy", "cy"),
    ] {
      expect column(viewer.get("/transfers"), "gaining").join(" ") == all
      expect column(viewer.get("/transfers?pending=true"), "gaining").join(" ") == pending
    }

    next = ann.get("/transfers?limit=1").text_at("next")
    expect column(ann.get("/transfers?from={next}"), "gaining") == ["cy"]
  })
}
