// Closing needs a complete voyage, and freezes her. doubts.tests has the doubts that it looks for.
import json
import tasks
import server/scenarios { Reply }
import server/test_db
import /src/main { with_rows, with_server }
import /src/rules/samples { parcel }
import ./helpers/races { stagger }
import ./helpers/replies { expect_refusal }
import ./helpers/requests {
  SentTerms, accepting, add_voyage, admin, discharge, loading, sail, set_up,
}
import ./helpers/rows { closed_voyage, with_complete_voyage }

with main

test "a voyage can't be closed until it's complete" {
  with_server(() => {
    (desk, surveyor) = set_up()
    path = "/voyages/{add_voyage(desk)}"
    expect_refusal(desk.post("{path}/close", ""), 422, "missing_call")
    _ = surveyor.put("{path}/calls/1", loading())
    expect_refusal(desk.post("{path}/close", ""), 422, "no_delivery")
    _ = surveyor.put("{path}/calls/2", discharge())

    // The surveys were good when they were entered, but the terms have changed since.
    _ = desk.put(path, json.encode(SentTerms { parcels: [parcel("Borealis", 9)] }))
    expect_refusal(desk.post("{path}/close", ""), 422, "unknown_receiver")
    _ = desk.post("/tables", `{"name":"Bitumen","entries":[{"celsius":150,"factor":0.92}]}`)
    _ = desk.put(path, json.encode(SentTerms { table_id: 2 }))
    expect_refusal(desk.post("{path}/close", ""), 422, "outside_table")
  })
}

test "a voyage can't be closed with calls out of order, or a ship's tank left out" {
  (first, second, code) = each(
    (discharge(), loading(), "starts_with_discharge"),
    (loading(), discharge().replace(`"name":"1"`, `"name":"2"`), "different_tanks"),
  )
  with_complete_voyage(() => {
    expect admin().put("/voyages/1/calls/1", first).status() == 204
    expect admin().put("/voyages/1/calls/2", second).status() == 204

    expect_refusal(admin().post("/voyages/1/close", ""), 422, code)
    expect_refusal(admin().get("/voyages/1/report"), 409, "voyage_open")
  })
}

test "a closed voyage can't change until it's reopened" {
  with_server(() => {
    (desk, surveyor) = set_up()
    path = sail(desk, SentTerms {}, [loading(), discharge()])
    for refusal in [
      surveyor.put("{path}/calls/1", loading(ship: 9)),
      surveyor.put("{path}/calls/3", discharge()),
      surveyor.delete("{path}/calls/2"),
      desk.put(path, json.encode(SentTerms {})),
    ] {
      expect_refusal(refusal, 409, "voyage_closed")
    }

    expect desk.post("{path}/reopen", "").status() == 204
    expect surveyor.put("{path}/calls/1", loading(ship: 9)).status() == 204
  })
}

test "a closing's body is checked before the voyage is" {
  with_rows(closed_voyage(discharge()), () => {
    expect admin().post("/voyages/1/close", `{}`).status() == 400
    expect_refusal(admin().post("/voyages/1/close", ""), 409, "voyage_closed")
  })
}

// ## Requests that arrive together

test "a survey that races with the closing is either counted or refused" {
  with_complete_voyage(() => {
    replies = simulate(only: [], () => tasks.map_index(2, i => {
      if i == 0 {
        admin().post("/voyages/1/close", accepting(["large_difference"], "Gauge stuck"))
      } else {
        admin().put("/voyages/1/calls/1", loading(ship: 2_000))
      }
    }))

    expect replies[0].status() == 204 and replies[1].status() is 204 | 409
    kept = if replies[1].status() == 204 { 2_000 } else { 1_000_000 }
    expect admin().get("/voyages/1/calls/1").body == loading(ship: kept)
    expect test_db.rows("select ship_loaded_liters from voyage")[0][0] == "{kept}"
  })
}

// What a closing that comes just after each rival replies, and the ship's total that's then stored.
table Rival     | closing: Int | ship_liters: Str {
  replace_call  | 204          | "2000"
  add_call      | 422          | "open"
  remove_call   | 422          | "open"
  leave_cargo   | 422          | "open"
  change_parcel | 422          | "open"
  change_table  | 204          | "500000"
  close_too     | 409          | "1000000"
}

fn Rival.send(self) -> Reply {
  match self {
    :replace_call => admin().put("/voyages/1/calls/1", loading(ship: 2_000))
    :add_call => admin().put("/voyages/1/calls/3", loading())
    :remove_call => admin().delete("/voyages/1/calls/2")
    :leave_cargo => admin().put("/voyages/1/calls/2", discharge(left: 500_000, shore: 500_000))
    :change_parcel =>
      admin().put("/voyages/1", json.encode(SentTerms { parcels: [parcel("Borealis", 9)] }))
    :change_table => admin().put("/voyages/1", json.encode(SentTerms { table_id: 2 }))
    :close_too => admin().post("/voyages/1/close", "")
  }
}

// Request 0 is the closing, and request 1 the rival. The closing accepts two doubts, since under
// the halving table only half of the bill is loaded, and a replaced call is far from the shore's.
fn Rival.close_or_send(self, request: Int) -> Reply {
  if request == 1 { return @send() }
  body = accepting(["bills_differ_from_loaded", "large_difference"], "Checked")
  admin().post("/voyages/1/close", body)
}

// Returns whether the rival came first.
fn Rival.expect_one_order(self, replies: [Reply]) -> Bool {
  stored = test_db.rows("select ship_loaded_liters from voyage")[0][0] else "open"
  if replies[1].status() == 204 {
    expect replies[0].status() == @closing and stored == @ship_liters
    return true
  }

  expect_refusal(replies[1], 409, "voyage_closed")
  expect replies[0].status() == 204 and stored == "1000000"
  expect admin().get("/voyages/1/report").int_at("overall.shortage_liters") == 0
  false
}

test "any change that races with the closing comes wholly before it, or is refused" {
  rival = each(Rival.all)
  with_complete_voyage(() => {
    replies = simulate(only: [], () => tasks.map_index(2, i => rival.close_or_send(i)))
    _ = rival.expect_one_order(replies)
  })
}

test "a change may start between any two statements of the closing, or the reverse" {
  (rival, trips) = (each(Rival.all), each(-26..26))
  with_complete_voyage(() => {
    (replies, _) = stagger(trips, i => rival.close_or_send(i))

    // At each end, one has finished before the other starts.
    came_first = rival.expect_one_order(replies)
    if trips is -26 | 25 { expect came_first == (trips > 0) }
  })
}

test "a report that races with a correction is of the voyage as she was closed, or is refused" {
  with_complete_voyage(() => {
    expect admin().post("/voyages/1/close", "").status() == 204
    replies = simulate(only: [], () => tasks.map_index(2, i => {
      if i == 0 { return admin().get("/voyages/1/report") }
      expect admin().post("/voyages/1/reopen", "").status() == 204
      admin().put("/voyages/1/calls/2", discharge(shore: 9))
    }))

    expect replies[1].status() == 204
    if replies[0].status() == 200 {
      expect replies[0].int_at("overall.shortage_liters") == 0
    } else {
      expect_refusal(replies[0], 409, "voyage_open")
    }
  })
}
