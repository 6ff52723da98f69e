// Helpers for the scenes, which run the real server on a simulated network, disk and clock.
import json
import server/scenarios { Reply, TestClient, as_user }
import ./main

const operator_token = "the-operator's-token-for-tests"

pub fn with_server(scene: fn()) {
  scenarios.run(main.main, settings: ["OPERATOR_TOKEN={operator_token}"], scene)
}

pub fn with_token(name: Str, token: Str) -> TestClient {
  as_user(name).with_header("authorization", "Bearer {token}")
}

pub fn operator() -> TestClient { with_token("operator", operator_token) }

pub fn add_registrar(id: Str) -> TestClient {
  added = operator().post("/registrars", json.object().put("id", id).finish())
  expect added.status() == 201
  with_token(id, added.text_at("token"))
}

pub fn add_domain(name: Str, registrar: Str) {
  new = json.object().put("name", name).put("registrar", registrar).finish()
  expect operator().post("/domains", new).status() == 201
}

// A refusal's status and code, as in "409 locked".
pub fn refusal(reply: Reply) -> Text { "{reply.status()} {reply.text_at("error")}" }
