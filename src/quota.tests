import server/scenarios { day, kill, start, wait }
import ./desk { ask, issue_code, lock_path, open_transfer, with_desk, with_key }

with scenarios

test "a registrar that has spent its quota can still reject and lock" {
  with_desk((ann, bo, _) => {
    kill()
    start(["DAILY_QUOTA=2"])
    for _ in 0..2 { expect ann.delete(lock_path).status() == 200 }
    expect ann.delete(lock_path).status() == 429 and ask(ann, "").status() == 429

    expect ann.post("{open_transfer(bo)}/reject", "").status() == 200
    expect ann.put(lock_path, "").status() == 200
    wait(day)
    expect ann.delete(lock_path).status() == 200
  })
}

test "a retry spends the quota too, and gets its first reply once a restart has refilled that" {
  with_desk((ann, bo, _) => {
    start(["DAILY_QUOTA=1"])
    code = issue_code(ann)
    first = ask(with_key(bo, "k"), code)
    expect first.status() == 201
    expect ask(with_key(bo, "k"), code).status() == 429

    start(["DAILY_QUOTA=1"])
    again = ask(with_key(bo, "k"), code)
    expect again.status() == 201 and again.body == first.body
    expect ann.get("/transfers").int_at("items.size") == 1
  })
}
