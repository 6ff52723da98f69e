// The calls that issue, show and revoke a code: who may make them, and what they reply. A test of
// whether a code still opens a transfer goes in code_lifetime.tests.
import tasks
import time
import server/scenarios {
  Reply, checkpoint, count_writes_containing, power_loss, set_disk_fault, start, wait,
}
import ./desk {
  actions, code_path, expiry_shown, history_path, holder, lock_path, open_transfer, operator,
  refusal, register, reject_and_lock_path, with_desk, with_key,
}

with scenarios

// The time from the domain's latest event, which has to be this issuing, until the code expires.
fn validity_of(issued: Reply, by: Str) -> Duration? {
  history = operator().get(history_path)
  event = "items.{history.int_at("items.size") - 1}"
  expect history.text_at("{event}.action") == "code_issued"
  expect history.text_at("{event}.by") == by and history.json_at("{event}.transfer") == "null"
  (try time.parse(issued.text_at("expires_at"))) - (try time.parse(history.text_at("{event}.at")))
}

test "a domain's registrar or the operator issues a code, for 14 days or as long as it asks" {
  with_desk((ann, _, _) => {
    var codes = Set<Text>()
    for (caller, by) in [(ann, "ann"), (operator(), "registry:operator")] {
      for (body, seconds) in [
        (`{}`, 1_209_600),
        (`{"valid_seconds":1}`, 1),
        (`{"valid_seconds":2592000}`, 2_592_000),
      ] {
        issued = caller.post(code_path, body)
        expect issued.status() == 201 and issued.text_at("name") == "a.example"
        expect validity_of(issued, by) == Duration.from_seconds(seconds)
        expect issued.text_at("code").size == 32
        codes.add(issued.text_at("code"))
      }
    }

    expect codes.size == 6
  })
}

test "nobody else issues one, and it needs a known name and a validity in range" {
  with_desk((ann, bo, _) => {
    expect refusal(bo.post(code_path, `{}`)) == "403 not_allowed"
    expect ann.post("/domains/c.example/code", `{}`).status() == 404
    for seconds in ["0", "-1", "2592001", "1.5", "null", `"soon"`] {
      expect ann.post(code_path, "\{\"valid_seconds\":{seconds}}").status() == 400
    }

    expect actions() == ["registered"]
  })
}

test "a locked or pending domain gets no code" {
  with_desk((ann, bo, _) => {
    caller = each(ann, operator())
    expect ann.put(lock_path, "").status() == 200
    expect refusal(caller.post(code_path, `{}`)) == "409 locked"
    expect refusal(bo.post(code_path, `{}`)) == "403 not_allowed"
    expect ann.delete(lock_path).status() == 200
    _ = open_transfer(bo)
    expect refusal(caller.post(code_path, `{}`)) == "409 transfer_pending"
  })
}

test "a code is shown once, even to a retry under its key, and is never saved or logged" {
  with_desk((ann, _, _) => {
    since = checkpoint()
    caller = with_key(each(ann, operator()), "k")
    code = caller.post(code_path, `{}`).text_at("code")
    expect refusal(caller.post(code_path, `{}`)) == "409 already_done"
    expect actions() == ["registered", "code_issued"]
    expect count_writes_containing(code) == 0 and since.places_reached(code) == []
  })
}

test "a registrar's issuing spends its quota, and the operator's needs KEEP_FREE_MB" {
  with_desk((ann, _, _) => {
    start(["DAILY_QUOTA=1", "KEEP_FREE_MB=1000000"])
    expect refusal(operator().post(code_path, `{}`)) == "507 full"
    expect ann.post(code_path, `{}`).status() == 201
    expect ann.post(code_path, `{}`).status() == 429 and ann.delete(lock_path).status() == 429
    expect actions() == ["registered", "code_issued"]

    start(["DAILY_QUOTA=1", "KEEP_FREE_MB=1000"])
    for _ in 0..3 { expect operator().post(code_path, `{}`).status() == 201 }
  })
}

test "only a domain's registrar and the operator see when its code expires, and only until then" {
  with_desk((ann, bo, _) => {
    expect register("b.example", "ann").json_at("code_expires_at") == "null"
    expect expiry_shown(ann) == "null"
    expires_at = ann.post(code_path, `{"valid_seconds":60}`).json_at("expires_at")
    for (time, shown) in [(59s, expires_at), (1s, "null")] {
      wait(time)
      for viewer in [ann, operator()] {
        expect expiry_shown(viewer) == shown
        expect viewer.get("/domains").json_at("items.0.code_expires_at") == shown
        expect viewer.get("/domains").json_at("items.1.code_expires_at") == "null"
      }

      expect ann.delete(lock_path).json_at("code_expires_at") == shown
      expect expiry_shown(bo) == "null"
    }
  })
}

const was_revoked = `{"name":"a.example","revoked":true}`
const was_not_revoked = `{"name":"a.example","revoked":false}`

test "a domain's registrar or the operator revokes its code, and a repeat finds none" {
  with_desk((ann, bo, _) => {
    (caller, by) = each((ann, "ann"), (operator(), "registry:operator"))
    expect with_key(caller, "k").delete(code_path).body == was_not_revoked
    expect ann.post(code_path, `{}`).status() == 201
    expect refusal(bo.delete(code_path)) == "403 not_allowed"
    expect caller.delete("/domains/c.example/code").status() == 404

    for body in [was_revoked, was_not_revoked] {
      reply = with_key(caller, "k").delete(code_path)
      expect reply.status() == 200 and reply.body == body and expiry_shown(ann) == "null"
    }

    expect actions() == ["registered", "code_issued", "code_revoked"]
    history = operator().get(history_path)
    expect history.text_at("items.2.by") == by and history.json_at("items.2.transfer") == "null"
  })
}

test "a revocation touches neither a pending transfer nor a lock" {
  with_desk((ann, bo, _) => {
    _ = open_transfer(bo)
    expect ann.delete(code_path).body == was_not_revoked and holder() == "ann pending"
    expect ann.post(reject_and_lock_path, "").status() == 200
    expect ann.delete(code_path).body == was_not_revoked and holder() == "ann locked"
    expect not actions().has("code_revoked")
  })
}

test "a repeat isn't told that there's no code until the revocation has been saved" {
  with_desk((ann, _, _) => {
    expect ann.post(code_path, `{}`).status() == 201
    set_disk_fault(:slow(5s))
    _ = tasks.all(
      () => ann.delete(code_path),
      () => {
        wait(1s)
        expect ann.delete(code_path).body == was_not_revoked
        power_loss()
      },
    )

    set_disk_fault(:ok)
    start([])
    expect expiry_shown(ann) == "null"
  })
}
