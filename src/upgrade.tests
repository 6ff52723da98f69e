// Opens data folders that earlier builds wrote, less their reserves.
import server/scenarios { day, move_clock, wait }
import ./desk {
  actions, ask, column, history_path, holder, issue_code, operator, refusal, transfer_path,
  with_files, with_new_token,
}

with scenarios

// This is from the last build without codes. Ann has a.example and b.example, and Bo's request for
// a.example is pending until January 2028.
const old_data = embed "../test/before_codes/"

test "a name that was saved before there were codes has none until one is issued" {
  with_files(old_data, () => {
    (ann, cy) = (with_new_token("ann"), with_new_token("cy"))
    expect ann.get("/domains/b.example").json_at("code_expires_at") == "null"
    expect refusal(cy.post("/transfers", `{"domain":"b.example"}`)) == "403 bad_code"
    expect refusal(ask(cy, "", "b.example")) == "403 bad_code"
    expect ask(cy, issue_code(ann, "b.example"), "b.example").status() == 201
  })
}

test "a transfer that was opened before there were codes goes on" {
  with_files(old_data, () => {
    ann = with_new_token("ann")
    pending = ann.get("/transfers?pending=true")
    expect pending.int_at("items.size") == 1
    ending = each("approved", "auto_approved")
    if ending == "approved" {
      expect ann.post("{transfer_path(pending, "items.0.id")}/approve", "").status() == 200
    } else {
      move_clock(day * 365)
      wait(3s)
    }

    expect holder() == "bo unlocked" and actions() == ["registered", "requested", ending]
  })
}

test "a registrar reads the history that an earlier build saved" {
  with_files(old_data, () => {
    history = with_new_token("ann").get(history_path)
    expect column(history, "action") == ["registered", "requested"]
    expect history.body == operator().get(history_path).body
  })
}

// This is from the last build without generations. Ann's a.example and b.example have these codes,
// which expire on 6 February 2027.
const data_with_codes = embed "../test/before_generations/"
const code_for_a = "cb5edffd3aaf71fefd0e35c654d40b66"
const code_for_b = "4237c294404cb14e056d0afaf4f9ad18"

test "a code that an earlier build issued is live until its registrar's token is replaced" {
  with_files(data_with_codes, () => {
    move_clock(day * -40)  // A scene begins on 1 March.
    bo = with_new_token("bo")
    expect ask(bo, code_for_b, "b.example").status() == 201
    if each(true, false) {
      _ = with_new_token("ann")
      expect refusal(ask(bo, code_for_a)) == "403 bad_code"
    } else {
      expect ask(bo, code_for_a).status() == 201
    }
  })
}
