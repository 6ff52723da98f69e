// When the disk fills, the store has a reserve. It's for registrars to defend their domains with.
import server/scenarios { day, wait }
import ./desk { add_domain, fill_disk, holder, open_transfer, with_desk, with_key }

with scenarios

test "a registrar can't silence a rejection by repeating a lock on a full disk" {
  set_time_limit(120s)
  with_desk((ann, bo, _) => {
    name = "{"b".repeat(63)}.".repeat(3) + "example"
    add_domain(name, "bo")
    expect bo.put("/domains/{name}/lock", "").status() == 200
    transfer = open_transfer(bo)
    fill_disk()
    for key in 0..100_000 {
      if with_key(bo, "{key}").put("/domains/{name}/lock", "").status() != 200 { break }
    }

    expect ann.post("{transfer}/reject", "").status() == 200
    wait(day * 6)
    expect holder() == "ann unlocked"
  })
}
