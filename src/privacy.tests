// privacy.stet leaves out the handlers and the paging of lists. These scenes call every route.
import server/scenarios { TestClient, anonymous }
import server/two_worlds
import ./desk {
  add_domain, add_registrar, ask, code_path, history_path, issue_code, lock_path, open_transfer,
  operator, set_up_desk, transfer_path, with_server,
}

with scenarios

const lists: List<Text> = [
  "/transfers?pending=true", "/transfers?limit=1", "/transfers?pending=true&limit=1",
  "/domains?limit=1",
]

// Gives Cy two transfers of its own, so that its lists have a second page.
fn add_own_transfers(cy: TestClient) {
  for name in ["b.example", "c.example"] {
    add_domain(name, "ann")
    expect ask(cy, issue_code(operator(), name), name).status() == 201
  }
}

test "a registrar can't tell that a transfer between others was rejected or canceled" {
  is_canceled = each(false, true)
  two_worlds.run(with_server, worlds => {
    (ann, bo, cy) = set_up_desk()
    closed = worlds.secretly(owner: ann, outsiders: [cy, anonymous()], () => {
      transfer = open_transfer(bo)
      if is_canceled { bo.post("{transfer}/cancel", "") } else { ann.post("{transfer}/reject", "") }
    })

    for verb in ["approve", "reject", "cancel"] {
      expect cy.post("{transfer_path(closed)}/{verb}", "").status() == 404
    }

    add_own_transfers(cy)
    worlds.also_get(lists)
  })
}

test "nor can it tell from the history, once the domain is its own" {
  set_time_limit(120s)
  is_canceled = each(false, true)
  two_worlds.run(with_server, worlds => {
    (ann, bo, cy) = set_up_desk()
    code = issue_code(ann)
    closed = worlds.secretly(owner: ann, outsiders: [cy, anonymous()], () => {
      transfer = transfer_path(ask(bo, code))
      if is_canceled { bo.post("{transfer}/cancel", "") } else { ann.post("{transfer}/reject", "") }
    })

    expect ann.post("{open_transfer(cy)}/approve", "").status() == 200
    expect cy.get(history_path).int_at("items.size") == 5
    for verb in ["approve", "reject", "cancel"] {
      expect cy.post("{transfer_path(closed)}/{verb}", "").status() == 404
    }

    // Cy may make up its cursors, and try those past the end.
    for cursor in 0..=7 {
      for limit in 1..=5 {
        expect cy.get("{history_path}?limit={limit}&from={cursor}").status() == 200
      }
    }
  })
}

test "a registrar can't tell who has requested a pending domain" {
  two_worlds.run(with_server, worlds => {
    (ann, bo, cy) = set_up_desk()
    di = add_registrar("di")
    code = issue_code(ann)
    opened = worlds.secretly_either(
      owner: ann,
      outsiders: [cy, anonymous()],
      () => ask(bo, code),
      () => ask(di, code),
    )
    add_own_transfers(cy)
    expect ask(cy, code).status() == 409
    for verb in ["approve", "reject", "cancel"] {
      expect cy.post("{transfer_path(opened)}/{verb}", "").status() == 404
    }

    worlds.also_get(lists)
  })
}

// The requests that two_worlds makes up would send the real code, so the scene has Cy's guesses.
test "a registrar can't tell that another's domain has a code, or had one" {
  set_time_limit(120s)
  is_revoked = each(false, true)
  two_worlds.run(with_server, except: ["POST /transfers"], scene: worlds => {
    (ann, _, cy) = set_up_desk()
    _ = worlds.secretly(owner: operator(), outsiders: [cy, anonymous()], () => {
      issued = ann.post(code_path, `{}`)
      if is_revoked { ann.delete(code_path) } else { issued }
    })

    expect ask(cy, "wrong").status() == 403
    expect cy.post("/transfers", `{"domain":"a.example"}`).status() == 403
    expect cy.post(code_path, `{}`).status() == 403
    for path in [code_path, lock_path] { expect cy.delete(path).status() == 403 }
    add_own_transfers(cy)
    worlds.also_get(lists)
  })
}
