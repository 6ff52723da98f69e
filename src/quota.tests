import server/scenarios { day, kill, start, wait }
import ./desk { ask, lock_path, open_transfer, with_desk }

with scenarios

test "a registrar that has spent its quota can still reject and lock" {
  with_desk((ann, bo, _) => {
    kill()
    start(["DAILY_QUOTA=2"])
    for _ in 0..2 { expect ann.delete(lock_path).status() == 200 }
    expect ann.delete(lock_path).status() == 429 and ask(ann, "").status() == 429

    expect ann.post("{open_transfer(bo)}/reject", "").status() == 200
    expect ann.put(lock_path, "").status() == 200
    wait(day)
    expect ann.delete(lock_path).status() == 200
  })
}
