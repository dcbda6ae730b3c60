// The vessels and correction tables that a voyage names.
import /src/main { with_server }
import ./helpers/replies { expect_refusal }
import ./helpers/requests { add_account, add_table, add_vessel }

with main

test "claims staff add a vessel, once" {
  with_server(() => {
    (desk, surveyor) = (add_account("ann", :claims), add_account("sam", :surveyor))
    expect add_vessel(desk, "Tern") == 1
    expect_refusal(desk.post("/vessels", `{"name":"Tern"}`), 409, "name_taken")
    expect desk.post("/vessels", `{"name":" "}`).status() == 400
    expect surveyor.post("/vessels", `{"name":"Skua"}`).status() == 403
    expect surveyor.get("/vessels").json_at("items") == `[{"id":1,"name":"Tern"}]`
  })
}

test "a correction table is kept exactly, and a bad one is refused" {
  with_server(() => {
    desk = add_account("ann", :claims)
    id = add_table(desk, "Brent")
    expect desk.get("/tables/{id}").json_at("entries.1") == `{"celsius":45.00,"factor":0.97000}`

    for body in [
      `{"name":"x","entries":[]}`,
      `{"name":"x","entries":[{"celsius":15,"factor":0}]}`,
      `{"name":"x","entries":[{"celsius":15,"factor":0.999999}]}`,
      `{"name":"x","entries":[{"celsius":15,"factor":1},{"celsius":15,"factor":0.9}]}`,
    ] {
      expect desk.post("/tables", body).status() == 400
    }

    expect desk.get("/tables").json_at("items") == `[{"id":1,"name":"Brent"}]`
  })
}
