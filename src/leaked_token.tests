// Replacing a registrar's token ends its domains' codes, since a thief may have issued them.
import tasks
import server/scenarios { day, kill, move_clock, power_loss, set_disk_fault, start, wait }
import ./desk {
  actions, add_domain, ample_bytes, ask, code_path, fill_disk, holder, issue_code, open_transfer,
  operator, refusal, set_free_bytes, with_desk, with_key, with_new_token, with_token,
}

with scenarios

test "replacing a token ends every code on its registrar's domains, and no other" {
  with_desk((ann, bo, cy) => {
    add_domain("b.example", "ann")
    add_domain("c.example", "cy")
    for_a = issue_code(ann)
    for_b = issue_code(operator(), "b.example")
    for_c = issue_code(cy, "c.example")
    renewed = with_new_token("ann")

    for name in ["a.example", "b.example"] {
      expect operator().get("/domains/{name}").json_at("code_expires_at") == "null"
    }

    expect refusal(ask(bo, for_a)) == "403 bad_code"
    expect refusal(ask(bo, for_b, "b.example")) == "403 bad_code"
    expect ask(bo, for_c, "c.example").status() == 201

    revocation = renewed.delete(code_path)
    expect revocation.status() == 200 and revocation.json_at("revoked") == "false"
    expect actions() == ["registered", "code_issued"]
  })
}

test "such a code stays ended after a restart, and one that's issued with the new token works" {
  with_desk((ann, bo, _) => {
    first = issue_code(ann)
    renewed = with_new_token("ann")
    kill()
    start([])
    expect refusal(ask(bo, first)) == "403 bad_code"

    second = issue_code(renewed)
    expect ask(with_new_token("bo"), second).status() == 201
  })
}

test "replacing a token leaves locks and pending transfers as they are" {
  with_desk((ann, bo, _) => {
    add_domain("b.example", "ann")
    transfer = open_transfer(bo)
    opened = bo.get(transfer).body
    expect ann.put("/domains/b.example/lock", "").status() == 200
    renewed = with_new_token("ann")

    expect holder() == "ann pending" and bo.get(transfer).body == opened
    expect operator().get("/domains/b.example").text_at("status") == "locked"
    expect ann.post("{transfer}/reject", "").status() == 401
    expect renewed.post("{transfer}/reject", "").status() == 200
  })
}

test "no change of the clock brings such a code back, even one that had expired" {
  with_desk((ann, bo, _) => {
    code = ann.post(code_path, `{"valid_seconds":60}`).text_at("code")
    jump = each(-day, 1h)
    move_clock(jump)
    _ = with_new_token("ann")
    power_loss()
    move_clock(-jump)
    start([])
    expect refusal(ask(bo, code)) == "403 bad_code"
  })
}

test "replacing a token ends its codes on a full disk" {
  with_desk((ann, bo, _) => {
    code = issue_code(ann)
    fill_disk()
    _ = with_new_token("ann")
    power_loss()
    set_free_bytes(ample_bytes)
    start([])
    expect refusal(ask(bo, code)) == "403 bad_code"
  })
}

test "a code that the old token issues as it's being replaced opens nothing, in any order" {
  with_desk((ann, bo, _) => {
    thief = if each(false, true) { with_key(ann, "k") } else { ann }
    (issued, _) = simulate(
      only: [],
      () => tasks.all(() => thief.post(code_path, `{}`), () => with_new_token("ann")),
    )

    if issued.status() == 201 {
      expect refusal(ask(bo, issued.text_at("code"))) == "403 bad_code"
    } else {
      expect issued.status() == 401 and actions() == ["registered"]
    }
  })
}

test "the old token issues nothing while a slow disk is saving its replacement" {
  with_desk((ann, _, _) => {
    set_disk_fault(:slow(5s))
    (_, issued) = tasks.all(
      () => with_new_token("ann"),
      () => {
        wait(1s)
        ann.post(code_path, `{}`)
      },
    )

    expect issued.status() == 401 and actions() == ["registered"]
  })
}

test "whatever fails, a token and its codes end together" {
  set_time_limit(120s)
  with_desk((ann, bo, _) => {
    code = issue_code(ann)
    reply = simulate(() => operator().post("/registrars/ann/token", ""))
    wait(2m)
    asked = ask(bo, code)
    if reply.end is :status(200) or asked.status() != 201 {
      expect refusal(asked) == "403 bad_code" and ann.get("/policy").status() == 401
    } else {
      expect ann.get("/policy").status() == 200
    }
  })
}

test "a new OPERATOR_TOKEN stops the old one working, and ends no code" {
  with_desk((_, bo, _) => {
    code = issue_code(operator())
    token = "another-token-for-the-operator"
    start(["OPERATOR_TOKEN={token}"])
    expect operator().get("/registrars").status() == 401
    expect with_token("renewed", token).get("/registrars").status() == 200
    expect ask(bo, code).status() == 201
  })
}
