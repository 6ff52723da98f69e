import tasks
import server/scenarios { day, move_clock, power_loss, set_disk_fault, start, wait, write_bytes }
import ./desk {
  actions, ask_with_new_code, holder, lock_path, open_transfer, operator, refusal,
  reject_and_lock_path, set_up_desk, with_desk, with_key, with_two_keys,
}

with scenarios

test "an approval moves the domain, and the right to lock it" {
  with_desk((ann, bo, _) => {
    expect ann.post("{open_transfer(bo)}/approve", "").text_at("status") == "approved"
    expect holder() == "bo unlocked"
    expect ann.get("/domains").int_at("items.size") == 0
    expect ann.put(lock_path, "").status() == 403
    expect bo.put(lock_path, "").status() == 200
    expect actions() == ["registered", "code_issued", "requested", "approved", "locked"]
  })
}

test "after a rejection or a cancellation, the domain stays and can be requested again" {
  with_desk((ann, bo, _) => {
    (caller, verb, status) = each((ann, "reject", "rejected"), (bo, "cancel", "canceled"))
    expect caller.post("{open_transfer(bo)}/{verb}", "").text_at("status") == status
    expect holder() == "ann unlocked"
    expect ask_with_new_code(bo).status() == 201
    expect actions()
      == ["registered", "code_issued", "requested", status, "code_issued", "requested"]
  })
}

test "each answer belongs to one side" {
  with_desk((ann, bo, cy) => {
    transfer = open_transfer(bo)
    for (verb, other_side) in [("approve", bo), ("reject", bo), ("cancel", ann)] {
      expect refusal(other_side.post("{transfer}/{verb}", "")) == "403 not_allowed"
      expect refusal(operator().post("{transfer}/{verb}", "")) == "403 not_allowed"
      expect cy.post("{transfer}/{verb}", "").status() == 404
      for unknown in ["unknown", "f".repeat(4000)] {
        expect ann.post("/transfers/{unknown}/{verb}", "").status() == 404
      }
    }

    expect holder() == "ann pending"
  })
}

test "an answer is final, and a repeat doesn't touch the next transfer" {
  with_desk((ann, bo, cy) => {
    answers = [(ann, "approve"), (ann, "reject"), (bo, "cancel")]
    (first, first_verb) = answers[each(0..3)]
    transfer = open_transfer(bo)
    status = first.post("{transfer}/{first_verb}", "").text_at("status")
    next = open_transfer(cy)
    for (caller, verb) in answers {
      expect refusal(caller.post("{transfer}/{verb}", "")) == "409 already_{status}"
    }

    expect cy.get(next).text_at("status") == "pending"
  })
}

test "of three answers at once, exactly one counts" {
  with_desk((ann, bo, _) => {
    transfer = open_transfer(bo)
    answers = [(ann, "approve"), (ann, "reject"), (bo, "cancel")]
    replies = simulate(only: [], () => tasks.map_index(3, i => {
      answers[i].0.post("{transfer}/{answers[i].1}", "")
    }))

    status = bo.get(transfer).text_at("status")
    for i, outcome in ["approved", "rejected", "canceled"] {
      expect replies[i].status() == if outcome == status { 200 } else { 409 }
    }

    expect holder() == if status == "approved" { "bo unlocked" } else { "ann unlocked" }
    expect actions() == ["registered", "code_issued", "requested", status]
  })
}

test "no idempotency key stands in the way of an answer" {
  with_two_keys(() => {
    (ann, bo, _) = set_up_desk()
    for key in ["first", "second"] {
      expect with_key(ann, key).delete(lock_path).status() == 200
      expect ann.post("{open_transfer(with_key(bo, key))}/reject", "").status() == 200
    }

    expect refusal(with_key(ann, "third").put(lock_path, "")) == "429 too_many"
    expect refusal(ask_with_new_code(with_key(bo, "third"))) == "429 too_many"

    (caller, verb, status) =
      each((ann, "approve", "approved"), (ann, "reject", "rejected"), (bo, "cancel", "canceled"))
    key = each("third", "first", "")
    transfer = open_transfer(bo)
    expect with_key(caller, key).post("{transfer}/{verb}", "").status() == 200
    wait(day * 6)
    expect bo.get(transfer).text_at("status") == status
  })
}

test "nor does a key that isn't UTF-8, or that's sent twice" {
  with_desk((_, bo, _) => {
    token = operator().post("/registrars/ann/token", "").text_at("token")
    transfer = open_transfer(bo)
    latin1_key: List<u8> = concat(["idempotency-key: caf", [u8(0xe9)], "\r\n"])
    two_keys: List<u8> = concat(["idempotency-key: k\r\n", "idempotency-key: k\r\n"])
    path: Text = each("{transfer}/reject", reject_and_lock_path)
    rejection = concat([
      "POST {path} HTTP/1.1\r\nhost: localhost\r\nauthorization: Bearer {token}\r\n",
      each(latin1_key, two_keys),
      "content-length: 0\r\n\r\n",
    ])

    // The second is a retry.
    for _ in 0..2 {
      expect write_bytes("ann", rejection, 2s).bytes().starts_with("HTTP/1.1 200")
    }

    expect bo.get(transfer).text_at("status") == "rejected"
  })
}

test "an answer that's retried under a key gets its first reply, and no other answer does" {
  with_desk((ann, bo, cy) => {
    answers = [(ann, "approve", bo), (ann, "reject", bo), (bo, "cancel", ann)]
    (caller, verb, other_side) = answers[each(0..3)]
    transfer = open_transfer(bo)
    first = with_key(caller, "k").post("{transfer}/{verb}", "")
    move_clock(day * 6)
    next = open_transfer(cy)

    again = with_key(caller, "k").post("{transfer}/{verb}", "")
    expect again.status() == 200 and again.body == first.body
    expect with_key(other_side, "k").post("{transfer}/{verb}", "").status() == 403
    expect with_key(operator(), "k").post("{transfer}/{verb}", "").status() == 403
    expect with_key(cy, "k").post("{transfer}/{verb}", "").status() == 404
    status = first.text_at("status")
    for (side, other_verb, _) in answers {
      if other_verb == verb { continue }
      expect refusal(with_key(side, "l").post("{transfer}/{other_verb}", ""))
        == "409 already_{status}"
    }

    expect cy.get(next).text_at("status") == "pending"
    expect actions()
      == ["registered", "code_issued", "requested", status, "code_issued", "requested"]
  })
}

test "a retry isn't told that its rejection counts until that has been saved" {
  with_desk((ann, bo, _) => {
    transfer = open_transfer(bo)
    path: Text = each("{transfer}/reject", reject_and_lock_path)
    set_disk_fault(:slow(5s))
    _ = tasks.all(
      () => with_key(ann, "k").post(path, ""),
      () => {
        wait(1s)
        expect with_key(ann, "k").post(path, "").status() == 200
        power_loss()
      },
    )

    set_disk_fault(:ok)
    start([])
    expect bo.get(transfer).text_at("status") == "rejected"
  })
}
