// What README.md says that a restore undoes, and that its advice works.
import server/scenarios { day, kill, main_host, move_clock, send_sigterm, start, wait }
import ./desk {
  add_domain, ask, holder, issue_code, open_transfer, refusal, reject_and_lock_path, with_desk,
  with_new_token,
}

with scenarios

test "a restore undoes a rejection, a lock, a revocation and a new token" {
  with_desk((ann, bo, _) => {
    add_domain("b.example", "ann")
    code = issue_code(ann, "b.example")
    _ = open_transfer(bo)
    send_sigterm()
    backup = main_host().edit_disk(disk => copy disk.files)
    start([])
    expect ann.post(reject_and_lock_path, "").status() == 200
    expect ann.delete("/domains/b.example/code").status() == 200
    _ = with_new_token("ann")

    kill()
    main_host().edit_disk(disk => {
      for path, bytes in backup { disk.write_file(path, bytes) }
    })

    move_clock(day * 6)
    start([])
    wait(2s)
    expect holder() == "bo unlocked"
    expect ann.get("/domains/b.example").json_at("code_expires_at") != "null"

    renewed = with_new_token("ann")
    expect refusal(ask(bo, code, "b.example")) == "403 bad_code"
    expect bo.post("{open_transfer(renewed)}/approve", "").status() == 200
    expect holder() == "ann unlocked"
  })
}
