import server/scenarios { anonymous, set_disk_fault, wait }
import ./desk { open_transfer, with_desk }

with scenarios

fn health() -> Int { anonymous().get("/healthz").status() }

test "the desk is unhealthy after a rejection couldn't be saved, and recovers by itself" {
  with_desk((ann, bo, _) => {
    transfer = open_transfer(bo)
    set_disk_fault(:full)
    expect ann.post("{transfer}/reject", "").status() == 507
    wait(5s)
    expect health() == 503

    set_disk_fault(:ok)
    wait(2m)
    expect health() == 200
    expect ann.post("{transfer}/reject", "").status() == 200
  })
}
