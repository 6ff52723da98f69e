import sim
import server/scenarios { day, kill, main_host, move_clock, set_disk_fault, start, wait, write }
import ./desk {
  add_domain, fill_disk, health_status, holder, open_transfer, register, reject_and_lock_path,
  with_desk,
}

with scenarios

test "the desk is unhealthy after a rejection couldn't be saved, and recovers by itself" {
  with_desk((ann, bo, _) => {
    transfer = open_transfer(bo)
    set_disk_fault(:full)
    expect ann.post("{transfer}/reject", "").status() == 507
    wait(5s)
    expect health_status() == 503

    set_disk_fault(:ok)
    wait(2m)
    expect health_status() == 200
    expect ann.post("{transfer}/reject", "").status() == 200
  })
}

type Fault = no_room | failed_sync | replaced_journal | damaged_table

fn begin(fault: Fault) {
  match fault {
    :no_room => set_disk_fault(:full)
    :failed_sync => set_disk_fault(:error)
    :replaced_journal => replace_journal_with_copy()
    :damaged_table => damage_tables()
  }
}

fn replace_journal_with_copy() {
  main_host().edit_disk(disk => {
    for path in ["data/state.0", "data/state.1"] {
      journal = disk.files.swap_remove(path) else panic("the store has both files")
      disk.write_file(path, journal)
    }
  })
}

fn damage_tables() {
  // A start caches each table's first and last rows, so these keep a.example away from them.
  for i in 0..50 {
    for first in ["0", "z"] { add_domain("{first}{i}.{"x".repeat(63)}.example", "cy") }
  }

  wait(day)  // By then the rows have moved from the journal to a table's file.
  kill()
  start([])
  sim.allow_panics(4)  // That's how the store stops each read that fails.
  main_host().edit_disk(disk => {
    for path, edit bytes in disk.files {
      if not path.ends_with(".table") { continue }
      for at in 0..bytes.size by 100 { bytes[at] ^= 1 }
    }
  })
}

test "whatever stops either kind of rejection, the desk is unhealthy for as long as they fail" {
  set_time_limit(120s)
  with_desk((ann, bo, _) => {
    transfer = open_transfer(bo)
    path = each("{transfer}/reject", reject_and_lock_path)
    begin(each(Fault.all))
    for _ in 0..4 {
      expect ann.post(path, "").status() >= 500
      for _ in 0..6 {
        wait(5s)
        expect health_status() == 503
      }
    }
  })
}

test "while it's unhealthy it takes what it can save, and that lasts a minute by a steady clock" {
  with_desk((ann, bo, _) => {
    transfer = open_transfer(bo)
    set_disk_fault(each(:full, :error))
    expect ann.post("{transfer}/reject", "").status() >= 500
    set_disk_fault(:ok)
    move_clock(each(-1h, 1h))
    wait(5s)

    expect health_status() == 503
    expect ann.post(reject_and_lock_path, "").status() == 200 and holder() == "ann locked"
    add_domain("b.example", "bo")
    wait(50s)
    expect health_status() == 503
    wait(10s)
    expect health_status() == 200
  })
}

test "a full disk that still takes rejections leaves it healthy" {
  with_desk((ann, bo, cy) => {
    add_domain("c.example", "cy")
    transfer = open_transfer(bo)
    fill_disk()
    expect register("d.example", "cy").status() == 507
    expect cy.post("/domains/c.example/code", `{}`).status() == 507
    wait(5s)
    expect health_status() == 200
    expect ann.post("{transfer}/reject", "").status() == 200
  })
}

test "a stranger can't make it unhealthy with a rejection that gets a 5xx for its form" {
  with_desk((_, _, _) => {
    (rest, status) = each(
      ("HTTP/3.0\r\nhost: localhost", 505),
      ("HTTP/1.1\r\nhost: localhost\r\ntransfer-encoding: gzip, chunked", 501),
    )
    replies = write("stranger", "POST {reject_and_lock_path} {rest}\r\n\r\n", 2s)
    expect replies[0].status() == status
    wait(5s)
    expect health_status() == 200
  })
}
