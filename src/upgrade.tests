// test/before_codes has a data folder that the last build without codes wrote, less its reserve.
// Ann has a.example and b.example, and Bo's request for a.example is pending until January 2028.
import server/scenarios { day, move_clock, wait }
import ./desk {
  actions, ask, column, history_path, holder, issue_code, operator, refusal, with_files,
  with_new_token,
}

with scenarios

const old_data = embed "../test/before_codes/"

test "a name that was saved before there were codes has none until one is issued" {
  with_files(old_data, () => {
    (ann, cy) = (with_new_token("ann"), with_new_token("cy"))
    expect ann.get("/domains/b.example").json_at("code_expires_at") == "null"
    expect refusal(cy.post("/transfers", `{"domain":"b.example"}`)) == "403 bad_code"
    expect refusal(ask(cy, "", "b.example")) == "403 bad_code"
    expect ask(cy, issue_code(ann, "b.example"), "b.example").status() == 201
  })
}

test "a transfer that was opened before there were codes goes on" {
  with_files(old_data, () => {
    ann = with_new_token("ann")
    [id] = column(ann.get("/transfers?pending=true"), "id") else panic("Bo's request is pending")
    ending = each("approved", "auto_approved")
    if ending == "approved" {
      expect ann.post("/transfers/{id}/approve", "").status() == 200
    } else {
      move_clock(day * 365)
      wait(3s)
    }

    expect holder() == "bo unlocked" and actions() == ["registered", "requested", ending]
  })
}

test "a registrar reads the history that an earlier build saved" {
  with_files(old_data, () => {
    history = with_new_token("ann").get(history_path)
    expect column(history, "action") == ["registered", "requested"]
    expect history.body == operator().get(history_path).body
  })
}
