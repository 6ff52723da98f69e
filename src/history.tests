import server/scenarios { Reply, kill, start, wait }
import ./desk {
  add_domain, add_registrar, lock_path, open_transfer, operator, set_period, with_desk, with_server,
}

with scenarios

test "a name's history begins when it's registered, and only the operator reads it" {
  with_server(() => {
    ann = add_registrar("ann")
    expect operator().get("/domains/a.example/history").status() == 404
    add_domain("a.example", "ann")
    add_domain("a.example.net", "ann")
    kill()
    start([])

    history = operator().get("/domains/a.example/history")
    expect history.int_at("items.size") == 1 and history.int_at("items.0.number") == 1
    expect history.text_at("items.0.action") == "registered"
    expect history.text_at("items.0.by") == "registry:operator"
    expect history.text_at("items.0.registrar") == "ann"
    expect ann.get("/domains/a.example/history").status() == 403
  })
}

fn summary(history: Reply, index: Int) -> Text {
  event = "items.{index}"
  (action, by) = (history.text_at("{event}.action"), history.json_at("{event}.by"))
  "{action} by {by}, held by {history.text_at("{event}.registrar")}"
}

test "each event says who did what, when, and in which transfer" {
  with_desk((ann, bo, cy) => {
    set_period(1m)
    _ = (ann.put(lock_path, ""), ann.delete(lock_path))
    rejected = ann.post("{open_transfer(bo)}/reject", "")
    canceled = cy.post("{open_transfer(cy)}/cancel", "")
    approved = ann.post("{open_transfer(bo)}/approve", "")
    ignored = open_transfer(cy)
    wait(2m)

    history = operator().get("/domains/a.example/history")
    expect List.filled_by(history.int_at("items.size"), i => summary(history, i)) == [
      `registered by "registry:operator", held by ann`,
      `locked by "ann", held by ann`,
      `unlocked by "ann", held by ann`,
      `code_issued by "registry:operator", held by ann`,
      `requested by "bo", held by ann`,
      `rejected by "ann", held by ann`,
      `code_issued by "registry:operator", held by ann`,
      `requested by "cy", held by ann`,
      `canceled by "cy", held by ann`,
      `code_issued by "registry:operator", held by ann`,
      `requested by "bo", held by ann`,
      `approved by "ann", held by bo`,
      `code_issued by "registry:operator", held by bo`,
      `requested by "cy", held by bo`,
      `auto_approved by null, held by cy`,
    ]

    for i in [0, 1, 2, 3, 6, 9, 12] { expect history.json_at("items.{i}.transfer") == "null" }
    for i, transfer in [rejected, canceled, approved, cy.get(ignored)] {
      for (event, time) in [
        ("items.{4 + 3 * i}", "requested_at"),
        ("items.{5 + 3 * i}", "closed_at"),
      ] {
        expect history.text_at("{event}.transfer") == transfer.text_at("id")
        expect history.text_at("{event}.at") == transfer.text_at(time)
      }
    }
  })
}
