import server/scenarios { anonymous }
import ./desk { add_domain, add_registrar, operator, refusal, with_server }

with scenarios

test "the operator registers a name to a registrar, and any caller can look it up" {
  with_server(() => {
    (ann, bo) = (add_registrar("ann"), add_registrar("bo"))
    new = `{"name":"a.example","registrar":"ann"}`
    expect ann.post("/domains", new).status() == 403
    expect bo.get("/domains/a.example").status() == 404
    expect operator().post("/domains", new).status() == 201
    expect bo.get("/domains/a.example").text_at("registrar") == "ann"
    expect anonymous().get("/domains/a.example").status() == 401
  })
}

test "a name can't be registered twice, however it's spelled" {
  with_server(() => {
    _ = (add_registrar("ann"), add_registrar("bo"))
    add_domain("a.example", "ann")
    again = operator().post("/domains", `{"name":"A.Example.","registrar":"bo"}`)
    expect refusal(again) == "409 already_exists"
    expect operator().get("/domains/A.EXAMPLE").text_at("name") == "a.example"
  })
}

test "a domain needs a valid name and a known registrar" {
  with_server(() => {
    _ = add_registrar("ann")
    expect operator().post("/domains", `{"name":"a b.example","registrar":"ann"}`).status() == 400
    orphan = operator().post("/domains", `{"name":"a.example","registrar":"bo"}`)
    expect refusal(orphan) == "422 unknown_registrar"
  })
}

test "a registrar lists its own domains, and the operator lists all" {
  with_server(() => {
    (ann, _) = (add_registrar("ann"), add_registrar("bo"))
    add_domain("a.example", "ann")
    add_domain("b.example", "bo")
    own = ann.get("/domains")
    expect own.int_at("items.size") == 1 and own.text_at("items.0.name") == "a.example"
    expect operator().get("/domains").int_at("items.size") == 2
  })
}
