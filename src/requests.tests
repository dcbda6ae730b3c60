// The callers and requests that the scenes in main.tests are made of.
import json
import server/scenarios { TestClient, as_user }
import ./access { Role }
import ./rules/samples

pub const admin_token: Str = "the admin's token for tests"

fn with_token(name: Str, token: Str) -> TestClient {
  as_user(name).with_header("authorization", "Bearer {token}")
}

pub fn admin() -> TestClient { with_token("admin", admin_token) }

pub fn add_account(name: Str, role: Role) -> TestClient {
  body = json.object().text("name", name).text("role", role.name).finish()
  id = admin().post("/accounts", body).int_at("id")
  with_token(name, admin().post("/accounts/{id}/token", "").text_at("token"))
}

pub fn add_vessel(desk: TestClient, name: Str) -> Int {
  desk.post("/vessels", json.object().text("name", name).finish()).int_at("id")
}

pub fn add_table(desk: TestClient, name: Str) -> Int {
  body = json.object().put("name", name).put("entries", samples.crude).finish()
  desk.post("/tables", body).int_at("id")
}
