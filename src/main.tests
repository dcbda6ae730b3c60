// These tests run the real server beside an empty database, on a simulated network and clock.
import keys { FakeKeys }
import tasks
import server/db { Schema }
import server/scenarios { anonymous }
import server/test_db
import ./requests { add_account, add_table, add_vessel, admin, admin_token }

with scenarios

// The test database accepts any client, so its password is empty.
with Keys, KeyChecks =
  FakeKeys.with_keys([("DATABASE_URL", "".bytes), ("ADMIN_TOKEN", admin_token.bytes)])

fn with_server(scene: fn()) { test_db.run(main, database.Migrations.steps, scene) }

test "only an admin hands out tokens, and a new token ends the last one" {
  with_server(() => {
    ann = add_account("ann", :claims)
    expect anonymous().post("/accounts/2/token", "").status() == 401
    expect ann.post("/accounts/2/token", "").status() == 403
    expect admin().post("/accounts/2/token", "").status() == 201
    expect ann.post("/accounts/2/token", "").status() == 401
  })
}

test "claims staff add a vessel, once" {
  with_server(() => {
    (desk, surveyor) = (add_account("ann", :claims), add_account("sam", :surveyor))
    expect add_vessel(desk, "Tern") == 1
    expect desk.post("/vessels", `{"name":"Tern"}`).text_at("code") == "name_taken"
    expect desk.post("/vessels", `{"name":" "}`).status() == 400
    expect surveyor.post("/vessels", `{"name":"Skua"}`).status() == 403
    expect surveyor.get("/vessels").json_at("items") == `[{"id":1,"name":"Tern"}]`
  })
}

test "a correction table is kept exactly, and a bad one is refused" {
  with_server(() => {
    desk = add_account("ann", :claims)
    id = add_table(desk, "Brent")
    expect desk.get("/tables/{id}").json_at("entries.1") == `{"celsius":45.00,"factor":0.97000}`

    for body in [
      `{"name":"x","entries":[]}`,
      `{"name":"x","entries":[{"celsius":15,"factor":0}]}`,
      `{"name":"x","entries":[{"celsius":15,"factor":0.999999}]}`,
      `{"name":"x","entries":[{"celsius":15,"factor":1},{"celsius":15,"factor":0.9}]}`,
    ] {
      expect desk.post("/tables", body).status() == 400
    }

    expect desk.get("/tables").json_at("items") == `[{"id":1,"name":"Brent"}]`
  })
}
