// Replacing a registrar's token ends its domains' codes, since a thief may have issued them.
import server/scenarios { kill, start }
import ./desk {
  actions, add_domain, ask, code_path, holder, issue_code, open_transfer, operator, refusal,
  with_desk, with_new_token,
}

with scenarios

test "replacing a token ends every code on its registrar's domains, and no other" {
  with_desk((ann, bo, cy) => {
    add_domain("b.example", "ann")
    add_domain("c.example", "cy")
    for_a = issue_code(ann)
    for_b = issue_code(operator(), "b.example")
    for_c = issue_code(cy, "c.example")
    renewed = with_new_token("ann")

    for name in ["a.example", "b.example"] {
      expect operator().get("/domains/{name}").json_at("code_expires_at") == "null"
    }

    expect refusal(ask(bo, for_a)) == "403 bad_code"
    expect refusal(ask(bo, for_b, "b.example")) == "403 bad_code"
    expect ask(bo, for_c, "c.example").status() == 201

    revocation = renewed.delete(code_path)
    expect revocation.status() == 200 and revocation.json_at("revoked") == "false"
    expect actions() == ["registered", "code_issued"]
  })
}

test "such a code stays ended after a restart, and one that's issued with the new token works" {
  with_desk((ann, bo, _) => {
    first = issue_code(ann)
    renewed = with_new_token("ann")
    kill()
    start([])
    expect refusal(ask(bo, first)) == "403 bad_code"

    second = issue_code(renewed)
    expect ask(with_new_token("bo"), second).status() == 201
  })
}

test "replacing a token leaves locks and pending transfers as they are" {
  with_desk((ann, bo, _) => {
    add_domain("b.example", "ann")
    transfer = open_transfer(bo)
    opened = bo.get(transfer).body
    expect ann.put("/domains/b.example/lock", "").status() == 200
    renewed = with_new_token("ann")

    expect holder() == "ann pending" and bo.get(transfer).body == opened
    expect operator().get("/domains/b.example").text_at("status") == "locked"
    expect ann.post("{transfer}/reject", "").status() == 401
    expect renewed.post("{transfer}/reject", "").status() == 200
  })
}
