// These tests cover every route at once. scenes/ has a file of tests for each subject.
import json
import server/access_test { Customer }
import server/request_search
import ./scenes/helpers/requests {
  SentClaim, SentTerms, add_account, add_claim, add_table, add_vessel, admin, discharge, loading,
  pay, sail,
}
import ./scenes/helpers/sample_voyages { excluding }

with main

fn set_up_desk(name: Str) -> Customer {
  (desk, surveyor) = (add_account(name, :claims), add_account("{name}'s surveyor", :surveyor))
  terms = SentTerms {
    ..excluding([:loading, :at_sea]),
    vessel_id: add_vessel(desk, name),
    table_id: add_table(desk, name),
  }

  closed = sail(desk, terms, [loading(), discharge()])
  _ = desk.get("{closed}/report")
  _ = pay(desk, add_claim(desk, closed), 0)
  _ = add_claim(desk, closed, SentClaim { reference: "C2" })

  open_terms = SentTerms { ..terms, reference: "V2" }
  open = sail(desk, open_terms, [loading(), discharge()])
  _ = desk.post("{open}/reopen", "")
  _ = desk.put(open, json.encode(open_terms))
  _ = desk.put("{open}/unreliable", `{"reason":"heavy swell"}`)

  Customer {
    people: [admin(), desk, surveyor],
    refused: [
      (surveyor, "POST PUT PATCH DELETE /* except /voyages/:id/calls/*"),
      (surveyor, "GET /voyages/:id/report"),
      (surveyor, "GET /vessels/:id/bias"),
      (surveyor, "/claims/*"),
      (desk, "/accounts/*"),
    ],
  }
}

// This finds each route by itself, including any that's added later.
test "each route refuses the roles that may not use it" {
  set_time_limit(5m)
  access_test.run(with_server, set_up_desk, [:shared("/*")])
}

// Each seed is a whole search, which takes about 20 seconds.
type SearchSeed = request_search.Seed where it < 4

test "no generated request makes the server panic" (seed: SearchSeed) {
  set_time_limit(5m)
  request_search.run(with_server, seed, set_up_desk)
}
