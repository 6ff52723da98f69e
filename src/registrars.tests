import tasks
import server/scenarios { anonymous, count_writes_containing, kill, start, wait }
import ./desk {
  add_registrar, ask, holder, issue_code, operator, refusal, with_desk, with_server, with_token,
}

with scenarios

test "only the operator adds a registrar" {
  with_server(() => {
    ann = add_registrar("ann")
    kill()
    start([])
    expect ann.post("/registrars", `{"id":"bo"}`).status() == 403
    expect anonymous().post("/registrars", `{"id":"bo"}`).status() == 401
    stranger = with_token("stranger", "a-token-that-was-never-issued")
    expect stranger.post("/registrars", `{"id":"bo"}`).status() == 401
  })
}

test "a registrar's id has to be valid and unused" {
  with_server(() => {
    _ = add_registrar("ann")
    expect refusal(operator().post("/registrars", `{"id":"ann"}`)) == "409 already_exists"
    expect operator().post("/registrars", `{"id":"Ann"}`).status() == 400
  })
}

test "a token is never written to the disk" {
  with_server(() => {
    added = operator().with_header("idempotency-key", "k").post("/registrars", `{"id":"annika"}`)
    expect count_writes_containing("annika") > 0
    expect count_writes_containing(added.text_at("token")) == 0
  })
}

test "a replaced token stops working" {
  with_server(() => {
    ann = add_registrar("ann")
    expect ann.post("/registrars/ann/token", "").status() == 403
    expect operator().post("/registrars/bo/token", "").status() == 404

    renewed = with_token("ann", operator().post("/registrars/ann/token", "").text_at("token"))
    expect ann.get("/registrars").status() == 401
    expect renewed.get("/registrars").status() == 403  // Ann is signed in, but isn't the operator.
  })
}

test "registrars are listed a page at a time" {
  with_server(() => {
    for id in ["cy", "ann", "bo"] { _ = add_registrar(id) }
    first = operator().get("/registrars?limit=2")
    expect first.json_at("items") == `[{"id":"ann"},{"id":"bo"}]`
    second = operator().get("/registrars?limit=2&from={first.text_at("next")}")
    expect second.body == `{"items":[{"id":"cy"}],"next":null}`
    expect operator().get("/registrars?limit={each(0, 1001)}").status() == 400
  })
}

test "a request that's still arriving when its token is replaced saves nothing" {
  with_desk((ann, bo, _) => {
    code = issue_code(ann)
    (asked, _) = tasks.all(
      () => ask(bo.with_slow_body(2s), code),
      () => {
        wait(1s)
        operator().post("/registrars/bo/token", "")
      },
    )

    expect asked.status() == 401 and holder() == "ann unlocked"
  })
}
