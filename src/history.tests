import tasks
import server/scenarios { Reply, TestClient, anonymous, kill, start, wait }
import ./desk {
  add_domain, add_registrar, ask, code_path, column, history_path, issue_code, lock_path,
  open_transfer, operator, refusal, reject_and_lock_path, set_period, transfer_path, with_desk,
  with_server,
}

with scenarios

test "a name's history begins when it's registered" {
  with_server(() => {
    ann = add_registrar("ann")
    expect operator().get(history_path).status() == 404
    add_domain("a.example", "ann")
    add_domain("a.example.net", "ann")
    kill()
    start([])

    history = operator().get(history_path)
    expect history.int_at("items.size") == 1 and history.int_at("items.0.number") == 1
    expect history.text_at("items.0.action") == "registered"
    expect history.text_at("items.0.by") == "registry:operator"
    expect history.text_at("items.0.registrar") == "ann"
    expect ann.get(history_path).body == history.body
  })
}

fn summary(history: Reply, index: Int) -> Text {
  event = "items.{index}"
  (action, by) = (history.text_at("{event}.action"), history.json_at("{event}.by"))
  "{action} by {by}, held by {history.text_at("{event}.registrar")}"
}

test "each event says who did what, when, and in which transfer" {
  with_desk((ann, bo, cy) => {
    set_period(1m)
    _ = (ann.put(lock_path, ""), ann.delete(lock_path))
    rejected = ann.post("{open_transfer(bo)}/reject", "")
    canceled = cy.post("{open_transfer(cy)}/cancel", "")
    approved = ann.post("{open_transfer(bo)}/approve", "")
    ignored = open_transfer(cy)
    wait(2m)

    history = operator().get(history_path)
    expect List.filled_by(history.int_at("items.size"), i => summary(history, i)) == [
      `registered by "registry:operator", held by ann`,
      `locked by "ann", held by ann`,
      `unlocked by "ann", held by ann`,
      `code_issued by "registry:operator", held by ann`,
      `requested by "bo", held by ann`,
      `rejected by "ann", held by ann`,
      `code_issued by "registry:operator", held by ann`,
      `requested by "cy", held by ann`,
      `canceled by "cy", held by ann`,
      `code_issued by "registry:operator", held by ann`,
      `requested by "bo", held by ann`,
      `approved by "ann", held by bo`,
      `code_issued by "registry:operator", held by bo`,
      `requested by "cy", held by bo`,
      `auto_approved by null, held by cy`,
    ]

    for i in [0, 1, 2, 3, 6, 9, 12] { expect history.json_at("items.{i}.transfer") == "null" }
    for i, transfer in [rejected, canceled, approved, cy.get(ignored)] {
      for (event, time) in [
        ("items.{4 + 3 * i}", "requested_at"),
        ("items.{5 + 3 * i}", "closed_at"),
      ] {
        expect history.text_at("{event}.transfer") == transfer.text_at("id")
        expect history.text_at("{event}.at") == transfer.text_at(time)
      }
    }
  })
}

test "a domain's registrar reads the same events as the operator" {
  with_desk((ann, _, _) => {
    _ = ann.put(lock_path, "")
    expect column(ann.get(history_path), "action") == ["registered", "locked"]
    _ = (ann.delete(lock_path), issue_code(operator()))

    history = ann.get(history_path)
    expect history.status() == 200 and numbers(history) == [1, 2, 3, 4]
    expect column(history, "action") == ["registered", "locked", "unlocked", "code_issued"]
    expect column(history, "by") == ["registry:operator", "ann", "ann", "registry:operator"]
    expect operator().get(history_path).body == history.body
    expect ann.get("/domains/A.EXAMPLE./history").body == history.body
    kill()
    start([])
    expect ann.get(history_path).body == history.body
  })
}

fn numbers(history: Reply) -> List<Int> {
  List.filled_by(history.int_at("items.size"), i => history.int_at("items.{i}.number"))
}

test "nobody else reads a history, and an unknown name has none" {
  with_desk((ann, bo, _) => {
    expect refusal(bo.get(history_path)) == "403 forbidden"
    for caller in [ann, bo] {
      expect caller.get("/domains/c.example/history").status() == 404
    }

    expect anonymous().get(history_path).status() == 401
  })
}

test "requesting a domain gives no right to its history" {
  with_desk((ann, bo, _) => {
    id = ask(bo, issue_code(ann)).text_at("id")
    expect bo.get(history_path).status() == 403
    pending = ann.get(history_path)
    expect column(pending, "action") == ["registered", "code_issued", "requested"]
    expect pending.text_at("items.2.by") == "bo" and pending.text_at("items.2.transfer") == id

    expect ann.post(reject_and_lock_path, "").status() == 200
    expect column(ann.get(history_path), "action")
      == ["registered", "code_issued", "requested", "rejected", "locked"]
    expect bo.get(history_path).status() == 403
  })
}

test "the right to read a history goes with the domain" {
  with_desk((ann, bo, cy) => {
    transfer = transfer_path(ask(bo, issue_code(ann)))
    expect ann.post("{transfer}/approve", "").status() == 200

    history = bo.get(history_path)
    expect history.status() == 200 and history.text_at("items.3.registrar") == "bo"
    expect column(history, "action") == ["registered", "code_issued", "requested", "approved"]
    for other in [ann, cy] { expect other.get(history_path).status() == 403 }
  })
}

test "a read that races an approval is judged and answered from the same moment" {
  with_desk((ann, bo, _) => {
    transfer = open_transfer(bo)
    (approved, by_ann, by_bo) = simulate(
      only: [],
      () => tasks.all(
        () => ann.post("{transfer}/approve", ""),
        () => ann.get(history_path),
        () => bo.get(history_path),
      ),
    )

    expect approved.status() == 200
    expect by_ann.status() == 403 or column(by_ann, "action").last() == "requested"
    expect by_bo.status() == 403 or column(by_bo, "action").last() == "approved"
  })
}

// The numbers of the events on each page.
fn pages(reader: TestClient, limit: Int) -> List<List<Int>> {
  var found = List<List<Int>>(), cursor = ""
  loop {
    page = reader.get("{history_path}?limit={limit}&from={cursor}")
    found.push(numbers(page))
    if page.json_at("next") == "null" { return found }
    cursor = page.text_at("next")
  }
}

test "a registrar's history is paged as the operator's is" {
  with_desk((ann, _, _) => {
    for _ in 0..2 { _ = (ann.put(lock_path, ""), ann.delete(lock_path)) }
    for reader in [ann, operator()] {
      expect pages(reader, 2) == [[1, 2], [3, 4], [5]]
      expect pages(reader, 5) == [[1, 2, 3, 4, 5]]
      for bad_cursor in ["junk", "-1", "9".repeat(30)] {
        expect numbers(reader.get("{history_path}?limit=2&from={bad_cursor}")) == [1, 2]
      }

      expect reader.get("{history_path}?limit=0").status() == 400
    }
  })
}

test "reading a history spends no quota, and needs none" {
  with_desk((ann, _, _) => {
    start(["DAILY_QUOTA=1"])
    for _ in 0..10 { expect ann.get(history_path).status() == 200 }
    expect ann.post(code_path, `{}`).status() == 201
    expect ann.post(code_path, `{}`).status() == 429
    expect column(ann.get(history_path), "action") == ["registered", "code_issued"]
  })
}

test "a registrar is shown its own earlier transfers, and none between others" {
  with_desk((ann, bo, cy) => {
    _ = ann.post("{open_transfer(bo)}/reject", "")
    _ = ann.post("{open_transfer(cy)}/reject", "")
    _ = ann.post("{open_transfer(cy)}/approve", "")
    _ = cy.post("{open_transfer(bo)}/approve", "")

    history = bo.get(history_path)
    expect List.filled_by(history.int_at("items.size"), i => summary(history, i)) == [
      `registered by "registry:operator", held by ann`,
      `code_issued by "registry:operator", held by ann`,
      `requested by "bo", held by ann`,
      `rejected by "ann", held by ann`,
      `code_issued by "registry:operator", held by ann`,
      `code_issued by "registry:operator", held by ann`,
      `code_issued by "registry:operator", held by cy`,
      `requested by "bo", held by cy`,
      `approved by "cy", held by bo`,
    ]

    expect pages(bo, 3) == [[1, 2, 3], [4, 5, 6], [7, 8, 9]]
    expect pages(operator(), 13) == [List.filled_by(13, i => i + 1)]
  })
}
