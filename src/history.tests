import server/scenarios { kill, start }
import ./desk { add_domain, add_registrar, operator, with_server }

with scenarios

test "a name's history begins when it's registered, and only the operator reads it" {
  with_server(() => {
    ann = add_registrar("ann")
    expect operator().get("/domains/a.example/history").status() == 404
    add_domain("a.example", "ann")
    add_domain("a.example.net", "ann")
    kill()
    start([])

    history = operator().get("/domains/a.example/history")
    expect history.int_at("items.size") == 1 and history.int_at("items.0.number") == 1
    expect history.text_at("items.0.action") == "registered"
    expect history.text_at("items.0.by") == "registry:operator"
    expect history.text_at("items.0.registrar") == "ann"
    expect ann.get("/domains/a.example/history").status() == 403
  })
}
