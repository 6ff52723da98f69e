// Helpers for the scenes, which run the real server on a simulated network, disk and clock.
import json
import server/saved_state
import server/scenarios { Reply, TestClient, anonymous, as_user, main_host, wait }
import ./main

const operator_token = "the-operator's-token-for-tests"

// A scene's disk starts with less free than the desk keeps by default.
fn with_ample_disk(scene: fn()) {
  set_free_bytes(ample_bytes)
  scene()
}

pub fn with_server(scene: fn()) { with_files([], scene) }

pub fn with_files(files: [(Str, [u8])], scene: fn()) {
  scenarios.run(
    main.main,
    settings: ["OPERATOR_TOKEN={operator_token}"],
    files: files,
    () => with_ample_disk(scene),
  )
}

fn main_with_two_keys() -> u8 {
  main.serve(saved_state.Options { max_idempotency_keys_per_caller: 2 }) catch _ { return 1 }
  0
}

// Each caller may use two idempotency keys a day, in place of 100,000.
pub fn with_two_keys(scene: fn()) {
  scenarios.run(
    main_with_two_keys,
    settings: ["OPERATOR_TOKEN={operator_token}"],
    () => with_ample_disk(scene),
  )
}

pub fn with_key(client: TestClient, key: Str) -> TestClient {
  client.with_header("idempotency-key", key)
}

pub fn with_token(name: Str, token: Str) -> TestClient {
  as_user(name).with_header("authorization", "Bearer {token}")
}

pub fn operator() -> TestClient { with_token("operator", operator_token) }

pub fn add_registrar(id: Str) -> TestClient {
  added = operator().post("/registrars", json.object().put("id", id).finish())
  expect added.status() == 201
  with_token(id, added.text_at("token"))
}

// Has the operator replace a registrar's token, and returns a client with the new one.
pub fn with_new_token(id: Str) -> TestClient {
  replaced = operator().post("/registrars/{id}/token", "")
  expect replaced.status() == 200
  with_token(id, replaced.text_at("token"))
}

pub fn register(name: Str, registrar: Str) -> Reply {
  operator().post("/domains", json.object().put("name", name).put("registrar", registrar).finish())
}

pub fn add_domain(name: Str, registrar: Str) { expect register(name, registrar).status() == 201 }

pub fn set_period(period: Duration) {
  policy = json.object().put("response_seconds", period.seconds()).finish()
  expect operator().put("/policy", policy).status() == 200
}

// A refusal's status and code, as in "409 locked".
pub fn refusal(reply: Reply) -> Text { "{reply.status()} {reply.text_at("error")}" }

pub fn health_status() -> Int { anonymous().get("/healthz").status() }

// Most scenes are about this one domain.
pub const domain_path = "/domains/a.example"
pub const code_path = "/domains/a.example/code"
pub const history_path = "/domains/a.example/history"
pub const lock_path = "/domains/a.example/lock"
pub const reject_and_lock_path = "/domains/a.example/reject-and-lock"

// Adds the registrars Ann, Bo and Cy, of whom Ann has the domain.
pub fn set_up_desk() -> (TestClient, TestClient, TestClient) {
  registrars = (add_registrar("ann"), add_registrar("bo"), add_registrar("cy"))
  add_domain("a.example", "ann")
  registrars
}

pub fn with_desk(scene: fn(TestClient, TestClient, TestClient)) {
  with_server(() => {
    (ann, bo, cy) = set_up_desk()
    scene(ann, bo, cy)
  })
}

// The domain's registrar and status, as in "ann locked".
pub fn holder() -> Text {
  shown = operator().get(domain_path)
  "{shown.text_at("registrar")} {shown.text_at("status")}"
}

// One field of each item in a list.
pub fn column(list: Reply, field: Str) -> List<Text> {
  List.filled_by(list.int_at("items.size"), i => list.text_at("items.{i}.{field}"))
}

pub fn actions() -> List<Text> { column(operator().get(history_path), "action") }

pub fn issue_code(by: TestClient, name: Str = "a.example") -> Text {
  issued = by.post("/domains/{name}/code", `{}`)
  expect issued.status() == 201
  issued.text_at("code")
}

// The domain's `code_expires_at` as this caller sees it, in JSON.
pub fn expiry_shown(viewer: TestClient) -> Text {
  viewer.get(domain_path).json_at("code_expires_at")
}

pub fn ask(registrar: TestClient, code: Str, name: Str = "a.example") -> Reply {
  registrar.post("/transfers", json.object().put("domain", name).put("code", code).finish())
}

// Gets a code from the operator, and asks with it. Returns the first refusal, if there is one.
pub fn ask_with_new_code(registrar: TestClient) -> Reply {
  issued = operator().post(code_path, `{}`)
  if issued.status() == 201 { ask(registrar, issued.text_at("code")) } else { issued }
}

// The path of the transfer whose id is in this field of a reply.
pub fn transfer_path(reply: Reply, field: Str = "id") -> Text {
  "/transfers/{reply.text_at(field)}"
}

// Returns the new transfer's path.
pub fn open_transfer(registrar: TestClient) -> Text {
  opened = ask_with_new_code(registrar)
  expect opened.status() == 201
  transfer_path(opened)
}

pub const ample_bytes = 10_000_000_000

pub fn set_free_bytes(bytes: Int) {
  main_host().edit_disk(disk => { disk.free_bytes = bytes })
}

// Leaves the store only its reserve. `set_disk_fault(:full)` would refuse that too.
pub fn fill_disk() {
  wait(5s)  // The store sets its reserve aside in the background.
  set_free_bytes(0)
  wait(1m)  // It takes a while to notice, too.
}
