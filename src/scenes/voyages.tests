// A voyage's terms, and her unreliable mark.
import json
import /src/main { with_server }
import /src/rules/samples { parcel }
import ./helpers/replies { expect_refusal, ids }
import ./helpers/requests { SentTerms, add_vessel, add_voyage, set_up }

with main

test "a voyage's terms can be replaced, and its parcels keep their order" {
  with_server(() => {
    (desk, surveyor) = set_up()
    id = add_voyage(desk)
    terms = SentTerms {
      started_on: "2027-02-03",
      parcels: [parcel("Zenith", 700), parcel("Acme", 300)],
    }

    expect desk.put("/voyages/{id}", json.encode(terms)).status() == 204

    shown = surveyor.get("/voyages/{id}")
    expect shown.text_at("started_on") == "2027-02-03"
    expect shown.json_at("parcels") == json.encode(terms.parcels)
    expect surveyor.get("/voyages?vessel_id=1").int_at("items.size") == 1
    expect surveyor.get("/voyages?vessel_id=2").int_at("items.size") == 0
  })
}

test "a voyage needs a known vessel and table, distinct receivers and its own reference" {
  with_server(() => {
    (desk, _) = set_up()
    for terms in [
      SentTerms { vessel_id: 9 },
      SentTerms { table_id: 9 },
      SentTerms { started_on: "2027-02-30" },
      SentTerms { parcels: [] },
      SentTerms { parcels: [parcel("Acme", 1), parcel("Acme", 2)] },
    ] {
      expect desk.post("/voyages", json.encode(terms)).status() == 400
    }

    _ = add_voyage(desk)
    second = add_voyage(desk, SentTerms { reference: "V2" })
    first_terms = json.encode(SentTerms {})
    expect_refusal(desk.post("/voyages", first_terms), 409, "reference_taken")
    expect_refusal(desk.put("/voyages/{second}", first_terms), 409, "reference_taken")
  })
}

test "a vessel's voyages are listed a page at a time" {
  with_server(() => {
    (desk, _) = set_up()
    other = add_vessel(desk, "Skua")
    for index, vessel_id in [1, other, 1, 1] {
      _ = add_voyage(desk, SentTerms { vessel_id, reference: "V{index + 1}" })
    }

    query = "/voyages?vessel_id=1&limit=2"
    first = desk.get(query)
    expect ids(first) == [1, 3]
    last = desk.get("{query}&after={first.text_at("next")}")
    expect ids(last) == [4] and not last.contains(`"next"`)
  })
}

test "a retry doesn't add a voyage twice, even if a reply is lost" {
  with_server(() => {
    desk = set_up().0.with_header("idempotency-key", "k")
    _ = simulate(only: [:lost_reply], () => desk.post("/voyages", json.encode(SentTerms {})))
    expect desk.get("/voyages/{add_voyage(desk)}").int_at("parcels.size") == 1
    expect desk.get("/voyages").int_at("items.size") == 1
  })
}

test "a voyage is marked unreliable with a reason, and the mark can be removed" {
  with_server(() => {
    (desk, _) = set_up()
    path = "/voyages/{add_voyage(desk)}"
    expect desk.put("{path}/unreliable", `{"reason":""}`).status() == 400
    expect desk.put("{path}/unreliable", `{"reason":"heavy swell"}`).status() == 204
    expect desk.put(path, json.encode(SentTerms {})).status() == 204
    expect desk.get(path).text_at("unreliable_because") == "heavy swell"

    expect desk.delete("{path}/unreliable").status() == 204
    expect not desk.get(path).contains("unreliable_because")
    expect desk.delete("/voyages/9/unreliable").status() == 404
  })
}
