// full_disk.tests has the scenes for the default setting.
import system { FakeDisk }
import server/scenarios { anonymous, start }
import ./desk {
  add_domain, ask, issue_code, operator, refusal, register, set_free_bytes, set_period,
  transfer_path, with_desk, with_key,
}

test "a setting above the disk's size refuses names and registrars, but lets transfers go on"
    with scenarios {
  with_desk((ann, bo, _) => {
    start(["KEEP_FREE_MB={each(1_000_000, Int.max_value())}"])
    expect refusal(register("b.example", "bo")) == "507 full"
    expect operator().get("/domains/b.example").status() == 404
    expect refusal(operator().post("/registrars", `{"id":"dee"}`)) == "507 full"
    expect operator().get("/registrars").int_at("items.size") == 3
    expect ann.post("/registrars", `{"id":"dee"}`).status() == 403
    expect anonymous().post("/registrars", `{"id":"dee"}`).status() == 401

    set_period(1h)
    expect operator().post("/registrars/cy/token", "").status() == 200
    transfer = transfer_path(ask(bo, issue_code(ann)))
    expect ann.post("{transfer}/reject", "").status() == 200

    start(["KEEP_FREE_MB=0"])
    set_free_bytes(0)
    add_domain("b.example", "bo")
  })
}

test "a registration is checked for its form, then for room, and only then against the registry"
    with scenarios {
  with_desk((_, _, _) => {
    start(["KEEP_FREE_MB=1000000"])
    expect register("not a name", "ann").status() == 400
    expect refusal(register("a.example", "ann")) == "507 full"
    expect refusal(register("b.example", "nobody")) == "507 full"
  })
}

test "a registration that was refused for room can be retried under its key" with scenarios {
  with_desk((_, _, _) => {
    for (free, status) in [
      (999_000_000, 507),
      (2_000_000_000, 201),
      (999_000_000, 507),
      (2_000_000_000, 201),
    ] {
      set_free_bytes(free)
      expect with_key(operator(), "k")
          .post("/domains", `{"name":"b.example","registrar":"bo"}`)
          .status()
        == status
    }
  })
}

fn space(total: Int, available: Int) -> DiskSpace {
  DiskSpace { total, free: total, available, files: 0, files_free: 0 }
}

// Asks for room, where the data folder and then its store/ give these answers.
fn require_room_given(megabytes: Int, answers: [FileInfo.disk_space]) {
  for answer in answers { FileInfo.disk_space.answer_next(copy answer) }
  keep = KeepFree { megabytes, folders: ["data", "data/store"] }
  with settings.Given = settings.give(keep) { require_room() }
}

test "a disk that doesn't report its space refuses nothing" with FileInfo = FakeDisk.new() {
  unreported: FileInfo.disk_space = each(:ok(space(0, 0)), :failed(:unsupported))
  require_room_given(1000, [unreported, unreported])
}

test "both of the data's disks need room" with FileInfo = FakeDisk.new() {
  short: FileInfo.disk_space = :ok(space(5_000_000, 999_999))
  other: FileInfo.disk_space = each(:ok(space(5_000_000, 1_000_000)), :failed(:unsupported))
  answers: List<FileInfo.disk_space> = each([short], [other, short])
  expect require_room_given(1, answers) fails error.Error { status: 507, .. }
}

test "the log's limit knows both ways that the check for room can fail"
    with FileInfo = FakeDisk.new() {
  answer: FileInfo.disk_space = each(:ok(space(5_000_000, 0)), :failed(:other))
  require_room_given(1, [answer]) catch failure {
    expect is_own_failure(failure.server_line())
    return
  }

  panic("there was no room")
}

test "a disk that fails isn't taken to have room, unless the setting is 0"
    with FileInfo = FakeDisk.new() {
  expect require_room_given(1000, [:failed(:other)]) fails error.Error { status: 503, .. }
  require_room_given(0, [])
  expect FileInfo.disk_space.calls.size == 1
}
