import server/scenarios { kill, start }
import ./desk { operator, set_period, with_desk }

with scenarios

test "the response period is five days until the operator sets another" {
  with_desk((ann, _, _) => {
    expect ann.put("/policy", `{"response_seconds":60}`).status() == 403
    expect ann.get("/policy").int_at("response_seconds") == 432_000
    set_period(1m)
    kill()
    start([])
    expect ann.get("/policy").int_at("response_seconds") == 60
  })
}

test "the response period is from a second to 365 days" {
  with_desk((_, _, _) => {
    for (seconds, status) in [(-1, 400), (0, 400), (1, 200), (31_536_000, 200), (31_536_001, 400)] {
      expect operator().put("/policy", "\{\"response_seconds\":{seconds}}").status() == status
    }
  })
}
