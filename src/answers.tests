import tasks
import server/scenarios
import ./desk { actions, ask, holder, lock_path, open_transfer, operator, refusal, with_desk }

with scenarios

test "an approval moves the domain, and the right to lock it" {
  with_desk((ann, bo, _) => {
    expect ann.post("{open_transfer(bo)}/approve", "").text_at("status") == "approved"
    expect holder() == "bo unlocked"
    expect ann.get("/domains").int_at("items.size") == 0
    expect ann.put(lock_path, "").status() == 403
    expect bo.put(lock_path, "").status() == 200
    expect actions() == ["registered", "requested", "approved", "locked"]
  })
}

test "after a rejection or a cancellation, the domain stays and can be requested again" {
  with_desk((ann, bo, _) => {
    (caller, verb, status) = each((ann, "reject", "rejected"), (bo, "cancel", "canceled"))
    expect caller.post("{open_transfer(bo)}/{verb}", "").text_at("status") == status
    expect holder() == "ann unlocked"
    expect ask(bo).status() == 201
    expect actions() == ["registered", "requested", status, "requested"]
  })
}

test "each answer belongs to one side" {
  with_desk((ann, bo, cy) => {
    transfer = open_transfer(bo)
    for (verb, other_side) in [("approve", bo), ("reject", bo), ("cancel", ann)] {
      expect refusal(other_side.post("{transfer}/{verb}", "")) == "403 not_allowed"
      expect refusal(operator().post("{transfer}/{verb}", "")) == "403 not_allowed"
      expect cy.post("{transfer}/{verb}", "").status() == 404
      for unknown in ["unknown", "f".repeat(4000)] {
        expect ann.post("/transfers/{unknown}/{verb}", "").status() == 404
      }
    }

    expect holder() == "ann pending"
  })
}

test "an answer is final, and a repeat doesn't touch the next transfer" {
  with_desk((ann, bo, cy) => {
    answers = [(ann, "approve"), (ann, "reject"), (bo, "cancel")]
    (first, first_verb) = answers[each(0..3)]
    transfer = open_transfer(bo)
    status = first.post("{transfer}/{first_verb}", "").text_at("status")
    next = open_transfer(cy)
    for (caller, verb) in answers {
      expect refusal(caller.post("{transfer}/{verb}", "")) == "409 already_{status}"
    }

    expect cy.get(next).text_at("status") == "pending"
  })
}

test "of three answers at once, exactly one counts" {
  with_desk((ann, bo, _) => {
    transfer = open_transfer(bo)
    answers = [(ann, "approve"), (ann, "reject"), (bo, "cancel")]
    replies = simulate(only: [], () => tasks.map_index(3, i => {
      answers[i].0.post("{transfer}/{answers[i].1}", "")
    }))

    status = bo.get(transfer).text_at("status")
    for i, outcome in ["approved", "rejected", "canceled"] {
      expect replies[i].status() == if outcome == status { 200 } else { 409 }
    }

    expect holder() == if status == "approved" { "bo unlocked" } else { "ann unlocked" }
    expect actions() == ["registered", "requested", status]
  })
}
