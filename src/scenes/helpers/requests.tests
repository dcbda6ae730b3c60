// The callers and requests that scenes are made of.
import json
import server/scenarios { Reply, TestClient, as_user }
import /src/access { Role }
import /src/rules/contract { Parcel }
import /src/rules/gauging { Liters }
import /src/rules/names { Name }
import /src/rules/samples { one_tank, parcel }
import /src/rules/survey { Deliveries, Delivery, Discharge, Loading, Survey, Tanks }
import ./replies { expect_refusal, payable }

pub const admin_token: Str = "the admin's token for tests"

pub fn with_token(name: Str, token: Str) -> TestClient {
  as_user(name).with_header("authorization", "Bearer {token}")
}

pub fn admin() -> TestClient { with_token("admin", admin_token) }

pub fn add_account(name: Str, role: Role) -> TestClient {
  body = json.object().text("name", name).text("role", role.name).finish()
  id = admin().post("/accounts", body).int_at("id")
  with_token(name, admin().post("/accounts/{id}/token", "").text_at("token"))
}

pub fn add_vessel(desk: TestClient, name: Str) -> Int {
  desk.post("/vessels", json.object().text("name", name).finish()).int_at("id")
}

pub fn add_table(desk: TestClient, name: Str) -> Int {
  body = json.object().put("name", name).put("entries", samples.crude).finish()
  desk.post("/tables", body).int_at("id")
}

// Returns one of the claims staff and a surveyor, with vessel 1 and table 1 already added.
pub fn set_up() -> (TestClient, TestClient) {
  desk = add_account("ann", :claims)
  expect add_vessel(desk, "Tern") == 1 and add_table(desk, "Brent") == 1
  (desk, add_account("sam", :surveyor))
}

pub data SentTerms is json.Json {
  vessel_id: Int = 1,
  reference: Text = "V1",
  started_on: Text = "2027-02-01",
  table_id: Int = 1,
  parcels: List<Parcel> = [parcel("Acme", 1_000_000)],
}

pub fn add_voyage(desk: TestClient, terms: SentTerms = SentTerms {}) -> Int {
  desk.post("/voyages", json.encode(terms)).int_at("id")
}

// `ship` is what's aboard after the loading, or before the discharge.
pub fn loading(ship: Liters = 1_000_000, shore: Liters = 1_000_000, at_first: Liters = 0) -> Text {
  json.encode(Survey.loading(Loading {
    port: "Sullom Voe",
    ship: one_tank(at_first, ship),
    shore: one_tank(shore, 0),
  }))
}

pub fn discharge(
  ship: Liters = 1_000_000,
  left: Liters = 0,
  shore: Liters = 1_000_000,
  receiver: Name = "Acme",
) -> Text {
  discharge_into(ship, left, [to(receiver, one_tank(0, shore))])
}

pub fn to(receiver: Name, shore: Tanks) -> Delivery { Delivery { receiver, shore } }

pub fn discharge_into(ship: Liters, left: Liters, deliveries: Deliveries) -> Text {
  json.encode(Survey.discharge(Discharge {
    port: "Rotterdam",
    ship: one_tank(ship, left),
    deliveries,
  }))
}

pub const doubt_codes: List<Str> = [
  "repeated_readings", "cargo_left_aboard", "bills_differ_from_loaded", "large_difference",
]

// The body of a closing that accepts these doubts.
pub fn accepting(codes: [Str], reason: Str) -> Text {
  json.object().put("accept", codes).text("reason", reason).finish()
}

// Adds a voyage with these surveys, and leaves it open. Returns its path.
pub fn enter(desk: TestClient, terms: SentTerms, surveys: [Text]) -> Text {
  path = "/voyages/{add_voyage(desk, terms)}"
  for index, body in surveys {
    expect desk.put("{path}/calls/{index + 1}", body).status() == 204
  }

  path
}

// The same, but it closes the voyage.
pub fn sail(desk: TestClient, terms: SentTerms, surveys: [Text]) -> Text {
  path = enter(desk, terms, surveys)
  expect desk.post("{path}/close", "").status() == 204
  path
}

pub fn report_on(desk: TestClient, terms: SentTerms, surveys: [Text]) -> Reply {
  desk.get("{sail(desk, terms, surveys)}/report")
}

// Tries to close a voyage, and expects her to stay open. Returns the refusal's message.
pub fn expect_doubt(desk: TestClient, path: Str, code: Str, body: Str = "") -> Text {
  refusal = desk.post("{path}/close", body)
  expect_refusal(refusal, 422, code)
  expect_refusal(desk.get("{path}/report"), 409, "voyage_open")
  refusal.text_at("error")
}

// Closes a voyage that has no doubt. Returns what's payable to each receiver.
pub fn close_without_doubt(desk: TestClient, path: Str) -> List<Int> {
  expect desk.post("{path}/close", "").status() == 204
  report = desk.get("{path}/report")
  expect report.json_at("warnings") == "[]"
  payable(report)
}

pub data SentClaim is json.Json {
  receiver: Text = "Acme",
  reference: Text = "C1",
  received_on: Text = "2027-03-01",
  claimed_liters: Int = 20_000,
}

// `voyage` is a path. Returns the claim's.
pub fn add_claim(desk: TestClient, voyage: Str, sent: SentClaim = SentClaim {}) -> Text {
  added = desk.post("{voyage}/claims", json.encode(sent))
  expect added.status() == 201 and added.text_at("status") == "open"
  "/claims/{added.int_at("id")}"
}

pub fn because(reason: Str) -> Text { json.object().text("reason", reason).finish() }

// `path` is a claim's.
pub fn pay(desk: TestClient, path: Str, liters: Int, reason: Str? = none) -> Reply {
  var body = json.object().put("paid_liters", liters)
  if reason is some(given) { body = body.text("reason", given) }
  desk.post("{path}/settle", body.finish())
}
