// When the disk fills, the store has a reserve. It's for registrars to defend their domains with.
import json
import tasks
import server/scenarios { day, main_host, set_disk_fault, start, wait }
import ./desk {
  actions, add_domain, ample_bytes, ask, code_path, fill_disk, health_status, history_path, holder,
  issue_code, lock_path, open_transfer, operator, refusal, register, reject_and_lock_path,
  set_free_bytes, set_period, transfer_path, with_desk, with_key,
}

with scenarios

test "a registrar can't silence a rejection by repeating a lock on a full disk" {
  set_time_limit(120s)
  with_desk((ann, bo, _) => {
    name = "{"b".repeat(63)}.".repeat(3) + "example"
    add_domain(name, "bo")
    expect bo.put("/domains/{name}/lock", "").status() == 200
    transfer = open_transfer(bo)
    fill_disk()
    for key in 0..100_000 {
      if with_key(bo, "{key}").put("/domains/{name}/lock", "").status() != 200 { break }
    }

    expect ann.post("{transfer}/reject", "").status() == 200
    wait(day * 6)
    expect holder() == "ann unlocked"
  })
}

test "an import can't silence a rejection on a full disk, and goes on once there's room" {
  set_time_limit(120s)
  with_desk((ann, bo, _) => {
    transfer = open_transfer(bo)
    fill_disk()
    parent = "{"b".repeat(63)}.".repeat(3) + "example"
    var registered = 0
    while register("{registered}.{parent}", "bo").status() == 201 { registered += 1 }
    for i in 0..200 { expect register("more-{i}.{parent}", "bo").status() == 507 }

    expect ann.post("{transfer}/reject", "").status() == 200
    expect registered == 0
    set_free_bytes(ample_bytes)
    add_domain("b.example", "bo")
    wait(day * 6)
    expect holder() == "ann unlocked"
  })
}

test "nor can an import of many names at once that's under way when the disk fills" {
  set_time_limit(120s)
  with_desk((ann, bo, _) => {
    start(["KEEP_FREE_MB={each(400, 1000)}"])  // README.md says that 400 is safe.
    transfer = open_transfer(bo)
    wait(5s)
    set_disk_fault(:slow(100ms))
    _ = tasks.all(
      () => tasks.map_index(32, importer => {
        var number = 0
        while register("{importer}-{number}.example", "bo").status() == 201 { number += 1 }
      }),
      () => {
        wait(1s)
        set_free_bytes(0)
      },
    )

    wait(1m)
    expect register("b.example", "bo").status() == 507
    expect ann.post("{transfer}/reject", "").status() == 200
  })
}

fn files() -> Map<Text, List<u8>> { main_host().edit_disk(disk => copy disk.files) }

// So the reserve pays for at most one answer or revocation, and one lock, for each domain.
test "on a full disk, a call is saved only if it locks a domain, or ends a transfer or a code" {
  with_desk((ann, bo, cy) => {
    transfer = open_transfer(bo)
    status = each("pending", "unlocked", "locked", "has_code")
    if status != "pending" { expect ann.post("{transfer}/reject", "").status() == 200 }
    if status == "locked" { expect ann.put(lock_path, "").status() == 200 }
    code = if status == "has_code" { issue_code(ann) } else { "" }
    fill_disk()

    calls: List<(Text, Text, Text)> = [
      ("PUT", lock_path, ""),
      ("DELETE", lock_path, ""),
      ("POST", reject_and_lock_path, ""),
      ("POST", code_path, `{}`),
      ("DELETE", code_path, ""),
      ("POST", "/transfers", json.object().put("domain", "a.example").put("code", code).finish()),
      ("POST", "{transfer}/approve", ""),
      ("POST", "{transfer}/reject", ""),
      ("POST", "{transfer}/cancel", ""),
    ]

    first = each(0..calls.size)
    for turn in 0..calls.size * 2 {
      (method, path, body) = calls[(first + turn) % calls.size]
      for caller in [ann, bo, cy] {
        (files_before, events_before) = (files(), actions().size)
        _ = with_key(caller, "{turn}").call(method, path, body)
        added = copy actions()[events_before..]
        expect added.all(
          action => action is "locked" | "approved" | "rejected" | "canceled" | "code_revoked"
        )
        was_saved = files() != files_before
        expect was_saved == not added.is_empty()
        if was_saved { wait(5s) }  // The store soon moves those rows to a new file, by itself.
      }
    }

    expect health_status() == 200
  })
}

fn count_entered() -> Int {
  operator().get("/domains").int_at("items.size")
    + operator().get("/registrars").int_at("items.size")
    + actions().count(action => action == "code_issued")
}

type FreeBytes = Int where 0 <= it <= 2_000_000_000

fn expect_entries_need_room(free: FreeBytes, has_key: Bool) {
  with_desk((_, _, _) => {
    wait(5s)
    for (method, path, body, adds) in [
      ("POST", "/domains", `{"name":"b.example","registrar":"bo"}`, true),
      ("POST", "/registrars", `{"id":"dee"}`, true),
      ("POST", code_path, `{}`, true),
      ("DELETE", code_path, "", false),
      ("POST", "/registrars/cy/token", "", false),
      ("PUT", "/policy", `{"response_seconds":60}`, false),
    ] {
      set_free_bytes(free)
      count_before = count_entered()
      client = if has_key { with_key(operator(), path) } else { operator() }
      status = client.call(method, path, body).status()
      if not adds {
        expect status == 200
      } else if free >= 1_000_000_000 {
        expect status == 201 and count_entered() == count_before + 1
      } else {
        expect status == 507 and count_entered() == count_before
      }
    }
  })
}

// So an import stops long before the store turns to its reserve, and nothing else does.
test "the operator adds names, registrars and codes just when 1,000 MB is free" (
  free: FreeBytes,
  has_key: Bool,
) {
  expect_entries_need_room(free, has_key)
}

test "the 1,000 MB is counted to the byte" {
  expect_entries_need_room(each(0, 999_999_999, 1_000_000_000), has_key: false)
}

test "on a full disk, silence still approves a transfer, and its new registrar can lock it" {
  with_desk((_, bo, _) => {
    set_period(5m)
    _ = open_transfer(bo)
    fill_disk()
    wait(5m)
    expect holder() == "bo unlocked"
    expect bo.put(lock_path, "").status() == 200
    expect bo.delete(lock_path).status() == 507 and holder() == "bo locked"
  })
}

test "reject-and-lock works with no quota, a used key and a full disk, and a repeat saves nothing" {
  with_desk((ann, bo, _) => {
    start(["DAILY_QUOTA=1"])
    transfer = open_transfer(bo)
    expect with_key(ann, "k").delete(lock_path).status() == 200
    expect ann.delete(lock_path).status() == 429
    fill_disk()

    first = with_key(ann, "k").post(reject_and_lock_path, "")
    expect first.status() == 200 and transfer_path(first, "rejected") == transfer
    files_before = files()
    again = with_key(ann, "k").post(reject_and_lock_path, "")
    expect again.status() == 200 and again.json_at("rejected") == "null"
    was_saved = files() != files_before
    expect not was_saved and holder() == "ann locked"
  })
}

test "a revocation works with no quota, a used key and a full disk, and a repeat saves nothing" {
  with_desk((ann, bo, _) => {
    start(["DAILY_QUOTA=3"])
    add_domain("b.example", "ann")
    code = issue_code(with_key(ann, "k"))
    fill_disk()
    expect ann.post("/domains/b.example/code", `{}`).status() == 507
    expect ann.post(code_path, `{}`).status() == 507
    expect ann.delete(lock_path).status() == 429

    first = with_key(ann, "k").delete(code_path)
    expect first.status() == 200 and first.json_at("revoked") == "true"
    files_before = files()
    again = with_key(ann, "k").delete(code_path)
    expect again.status() == 200 and again.json_at("revoked") == "false"
    was_saved = files() != files_before
    expect not was_saved

    set_free_bytes(ample_bytes)
    start([])
    expect refusal(ask(bo, code)) == "403 bad_code"
    expect actions() == ["registered", "code_issued", "code_revoked"]
  })
}

test "a registrar reads its history on a full disk, and that saves nothing" {
  with_desk((ann, bo, _) => {
    _ = open_transfer(bo)
    fill_disk()
    files_before = files()
    expect ann.get(history_path).int_at("items.size") == 3
    was_saved = files() != files_before
    expect not was_saved
  })
}
