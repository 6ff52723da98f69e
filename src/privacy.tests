// privacy.stet leaves out the handlers and the paging of lists. These scenes call every route.
import server/scenarios { TestClient, anonymous }
import server/two_worlds
import ./desk {
  add_domain, add_registrar, ask, issue_code, open_transfer, operator, set_up_desk, with_server,
}

with scenarios

const lists: List<Text> = [
  "/transfers?pending=true", "/transfers?limit=1", "/transfers?pending=true&limit=1",
  "/domains?limit=1",
]

// Gives Cy two transfers of its own, so that its lists have a second page.
fn add_own_transfers(cy: TestClient) {
  for name in ["b.example", "c.example"] {
    add_domain(name, "ann")
    expect ask(cy, issue_code(operator(), name), name).status() == 201
  }
}

test "a registrar can't tell that a transfer between others was rejected or canceled" {
  is_canceled = each(false, true)
  two_worlds.run(with_server, worlds => {
    (ann, bo, cy) = set_up_desk()
    closed = worlds.secretly(owner: ann, outsiders: [cy, anonymous()], () => {
      transfer = open_transfer(bo)
      if is_canceled { bo.post("{transfer}/cancel", "") } else { ann.post("{transfer}/reject", "") }
    })

    for verb in ["approve", "reject", "cancel"] {
      expect cy.post("/transfers/{closed.text_at("id")}/{verb}", "").status() == 404
    }

    add_own_transfers(cy)
    worlds.also_get(lists)
  })
}

test "a registrar can't tell who has requested a pending domain" {
  two_worlds.run(with_server, worlds => {
    (ann, bo, cy) = set_up_desk()
    di = add_registrar("di")
    code = issue_code(ann)
    _ = worlds.secretly_either(
      owner: ann,
      outsiders: [cy, anonymous()],
      () => ask(bo, code),
      () => ask(di, code),
    )
    add_own_transfers(cy)
    expect ask(cy, code).status() == 409
    worlds.also_get(lists)
  })
}
