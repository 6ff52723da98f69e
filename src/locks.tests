import server/scenarios
import ./desk { actions, holder, lock_path, operator, refusal, with_desk }

with scenarios

test "a registrar locks and unlocks its domain, and a repeat changes nothing" {
  with_desk((ann, _, _) => {
    expect holder() == "ann unlocked"
    for _ in 0..2 { expect ann.put(lock_path, "").text_at("status") == "locked" }
    expect holder() == "ann locked"
    for _ in 0..2 { expect ann.delete(lock_path).text_at("status") == "unlocked" }
    expect holder() == "ann unlocked"
    expect actions() == ["registered", "locked", "unlocked"]
  })
}

test "nobody else locks or unlocks it" {
  with_desk((ann, bo, _) => {
    other = each(bo, operator())
    expect refusal(other.put(lock_path, "")) == "403 not_allowed"
    _ = ann.put(lock_path, "")
    expect refusal(other.delete(lock_path)) == "403 not_allowed"
    expect holder() == "ann locked"
    expect ann.put("/domains/unknown.example/lock", "").status() == 404
  })
}
