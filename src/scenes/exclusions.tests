// Stages that a parcel's contract excludes.
import json
import /src/main { with_old_rows, with_server }
import /src/rules/contract { ExcludedStages, Parcel }
import /src/rules/gauging { Liters }
import /src/rules/samples { gauged, parcel }
import ./helpers/replies { excluded_and_payable, expect_refusal, payable_paid_balance }
import ./helpers/requests {
  SentClaim, SentTerms, accepting, add_claim, add_voyage, admin, because, discharge, discharge_into,
  enter, loading, pay, report_on, sail, set_up, to,
}
import ./helpers/rows { closed_voyage }
import ./helpers/sample_voyages { excluding, sail_five, three_losses }

with main

// ## In the terms

// The usual terms, with `sent` as the JSON of the parcel's list, or with no such field.
fn terms_with(sent: Str?) -> Text {
  field = sent.map(list => `,"excluded_stages":` + list) else ""
  json.encode(SentTerms {}).replace(`,"excluded_stages":[]`, field)
}

test "a parcel's excluded stages are set and replaced with the terms, and shown in their order" {
  with_server(() => {
    (desk, surveyor) = set_up()
    first = `["discharge","loading"]`
    expect desk.post("/voyages", terms_with(first)).status() == 201
    expect surveyor.get("/voyages/1").json_at("parcels.0.excluded_stages") == first
    for index, survey in three_losses() {
      expect surveyor.put("/voyages/1/calls/{index + 1}", survey).status() == 204
    }

    lists: List<Str?> = [`["at_sea","discharge","loading"]`, none, first, "[]"]
    for sent in lists {
      expect desk.put("/voyages/1", terms_with(sent)).status() == 204
      expect desk.post("/voyages/1/close", "").status() == 204
      shown = sent else "[]"
      expect surveyor.get("/voyages/1").json_at("parcels.0.excluded_stages") == shown
      expect desk.get("/voyages/1/report").json_at("receivers.0.parcel.excluded_stages") == shown
      expect desk.post("/voyages/1/reopen", "").status() == 204
    }
  })
}

test "anything but a list of distinct stages is refused, and changes nothing" {
  with_server(() => {
    (desk, _) = set_up()
    path = "/voyages/{add_voyage(desk, SentTerms { ..excluding([:at_sea]), reference: "V0" })}"
    before = (desk.get("/voyages").body, desk.get(path).body)
    for sent in [
      `["harbor"]`,
      `["loading","loading"]`,
      `"loading"`,
      `["loading","at_sea","loading"]`,
      `["Loading"]`,
      `null`,
      `[null]`,
      `[0]`,
      `{}`,
      `[["loading"]]`,
      `[{"loading":[]}]`,
      `[{"loading":null}]`,
      `[{"loading":{}}]`,
    ] {
      expect desk.post("/voyages", terms_with(sent)).status() == 400
      expect desk.put(path, terms_with(sent)).status() == 400
    }

    expect (desk.get("/voyages").body, desk.get(path).body) == before
  })
}

test "a stage can't be excluded on a closed voyage, or by a surveyor" {
  with_server(() => {
    (desk, surveyor) = set_up()
    path = sail(desk, SentTerms {}, three_losses())
    terms = terms_with(`["loading"]`)
    expect_refusal(desk.put(path, terms), 409, "voyage_closed")

    expect desk.post("{path}/reopen", "").status() == 204
    expect surveyor.put(path, terms).status() == 403
    expect surveyor.post("/voyages", terms).status() == 403
    expect desk.get(path).json_at("parcels.0.excluded_stages") == "[]"
  })
}

test "a parcel that was stored before stages could be excluded has none" {
  inserts = closed_voyage(last_call: discharge(shore: 980_000))
  with_old_rows(lacking: "excluded_stages", inserts, () => {
    expect admin().get("/voyages/1").json_at("parcels.0.excluded_stages") == "[]"
    expect excluded_and_payable(admin().get("/voyages/1/report")) == (0, 15_000)
  })
}

// ## In what's payable

test "a loss at an excluded stage isn't payable, and the whole allowance comes off the rest" {
  cases: List<(ExcludedStages, (Int, Int))> = [
    ([], (0, 25_000)),
    ([:loading], (10_000, 15_000)),
    ([:at_sea], (8_000, 17_000)),
    ([:discharge], (12_000, 13_000)),
    ([:discharge, :loading], (22_000, 3_000)),
    ([:loading, :at_sea, :discharge], (30_000, 0)),
  ]
  (stages, expected) = cases[each(0..cases.size)]
  with_server(() => {
    report = report_on(set_up().0, excluding(stages), three_losses())
    expect excluded_and_payable(report) == expected
    expect report.json_at("receivers.0.parcel.excluded_stages") == json.encode(stages)
    expect report.int_at("receivers.0.allowance_liters") == 5_000
    expect report.int_at("receivers.0.figures.shortage_liters") == 30_000
    expect report.json_at("receivers.0.figures.stages")
      == `{"loading":10000,"at_sea":8000,"discharge":12000}`
  })
}

test "an excluded loss uses up none of the allowance" {
  (received, liters) = each((990_000, 0), (985_000, 0), (984_999, 1))
  with_server(() => {
    surveys = [loading(ship: 990_000), discharge(ship: 990_000, shore: received)]
    expect excluded_and_payable(report_on(set_up().0, excluding([:loading]), surveys))
      == (10_000, liters)
  })
}

test "one receiver's exclusion takes their own share off, and nothing off another's" {
  with_server(() => {
    parcels: List<Parcel> = [
      parcel("Acme", 1_000_000, excluding: [:loading]),
      parcel("Borealis", 1_000_000),
    ]
    report = report_on(set_up().0, SentTerms { parcels }, [
      loading(ship: 1_980_000, shore: 2_000_000),
      discharge_into(1_964_000, 0, [
        to("Acme", [gauged("T1", 0, 970_000)]),
        to("Borealis", [gauged("T2", 0, 970_000)]),
      ]),
    ])
    expect excluded_and_payable(report, 0) == (10_000, 15_000)
    expect excluded_and_payable(report, 1) == (0, 25_000)
  })
}

test "excluding discharge excludes oil that's left aboard" {
  cases: List<(ExcludedStages, (Int, Int))> = [([:discharge], (500_000, 0)), ([], (0, 495_000))]
  (stages, expected) = cases[each(0..cases.size)]
  with_server(() => {
    (desk, _) = set_up()
    path = enter(desk, excluding(stages), [loading(), discharge(left: 500_000, shore: 500_000)])
    body = accepting(["cargo_left_aboard"], "Pump failed")
    expect desk.post("{path}/close", body).status() == 204
    expect excluded_and_payable(desk.get("{path}/report")) == expected
  })
}

test "the loss at the other stages counts up to what's short of the bill" {
  (aboard, expected) = each((1_006_000, (4_000, 15_000)), (995_000, (15_000, 10_000)))
  with_server(() => {
    surveys = [loading(ship: aboard, shore: 1_010_000), discharge(ship: aboard, shore: 980_000)]
    expect excluded_and_payable(report_on(set_up().0, excluding([:loading]), surveys)) == expected
  })
}

test "a receiver with no shortage is paid nothing, though an excluded stage shows a gain" {
  with_server(() => {
    terms = SentTerms { parcels: [parcel("Acme", 1_010_000, excluding: [:loading])] }
    report = report_on(set_up().0, terms, [loading(ship: 1_010_000), discharge(ship: 1_010_000)])
    expect excluded_and_payable(report) == (-10_000, 0)
  })
}

test "a change of bias moves what's payable and offered on a parcel that excludes a stage" {
  with_server(() => {
    (desk, _) = set_up()
    sail_five(desk, ship: 998_000)
    surveys = [loading(ship: 998_000), discharge(ship: 998_000, shore: 980_000)]
    voyage = sail(desk, excluding([:loading]), surveys)
    path = add_claim(desk, voyage)
    before = desk.get("{voyage}/report")
    expect before.json_at("bias.factor") == "0.9980"
    expect before.json_at("receivers.0.figures.stages")
      == `{"loading":0,"at_sea":0,"discharge":20000}`
    expect excluded_and_payable(before) == (0, 15_000)
    expect desk.get(path).int_at("offer_liters") == 15_000

    expect desk.put("/voyages/3/unreliable", because("Heavy swell")).status() == 204
    after = desk.get("{voyage}/report")
    expect after.json_at("receivers.0.figures.stages")
      == `{"loading":2000,"at_sea":0,"discharge":18000}`
    expect excluded_and_payable(after) == (2_000, 13_000)
    expect desk.get(path).int_at("offer_liters") == 13_000
    expect_refusal(pay(desk, path, 13_001), 422, "above_offer")
    expect pay(desk, path, 13_000).status() == 204
  })
}

test "an exclusion that's added after a payment moves the balance, and not the kept report" {
  with_server(() => {
    (desk, _) = set_up()
    voyage = sail(desk, SentTerms {}, three_losses())
    path = add_claim(desk, voyage, SentClaim { claimed_liters: 30_000 })
    expect pay(desk, path, 25_000).status() == 204
    kept = desk.get("{path}/report").body

    for (terms, figures) in [
      (terms_with(`["loading"]`), (15_000, 25_000, -10_000)),
      (terms_with(none), (25_000, 25_000, 0)),
    ] {
      expect desk.post("{voyage}/reopen", "").status() == 204
      expect desk.put(voyage, terms).status() == 204
      expect desk.post("{voyage}/close", "").status() == 204
      expect payable_paid_balance(desk.get("{voyage}/report")) == figures
      expect desk.get("{path}/report").body == kept
    }
  })
}

// ## A loss that other receivers pass on

// Acme is served at call 2, and Borealis gets the rest of what `arrived` at call 3.
fn two_stops(loaded: Liters, taken: Liters, arrived: Liters, to_acme: Liters) -> List<Text> {
  rest = arrived - to_acme
  [
    loading(ship: taken, shore: loaded),
    discharge_into(arrived, rest, [to("Acme", [gauged("T1", 0, to_acme)])]),
    discharge_into(rest, 0, [to("Borealis", [gauged("T2", 0, rest)])]),
  ]
}

test "an excluded loss at loading isn't paid to the receiver who's served last" {
  cases: List<(ExcludedStages, Liters, Liters, (Int, Int))> = [
    ([:loading], 99_000_000, 50_000_000, (1_000_000, 0)),
    ([], 99_000_000, 50_000_000, (0, 750_000)),
    ([:loading], 99_000_000, 50_400_000, (1_000_000, 150_000)),
    ([:loading], 100_000_000, 51_000_000, (0, 750_000)),
  ]
  (stages, taken, to_acme, expected) = cases[each(0..cases.size)]
  parcels: List<Parcel> = [
    parcel("Acme", 50_000_000, excluding: [:loading]),
    parcel("Borealis", 50_000_000, excluding: stages),
  ]
  with_server(() => {
    surveys = two_stops(100_000_000, taken, taken, to_acme)
    report = report_on(set_up().0, SentTerms { parcels }, surveys)
    expect excluded_and_payable(report, 1) == expected
    if to_acme == 50_000_000 {
      expect excluded_and_payable(report, 0) == (500_000, 0)
      expect report.json_at("receivers.1.figures.stages")
        == `{"loading":500000,"at_sea":0,"discharge":500000}`
    }
  })
}

test "another's loss at sea is excluded only along with that stage, and never twice" {
  cases: List<(ExcludedStages, (Int, Int))> = [
    ([:at_sea], (40_000, 0)),
    ([:loading], (0, 35_000)),
    ([:loading, :discharge], (20_000, 15_000)),
    ([:at_sea, :discharge], (40_000, 0)),
  ]
  (stages, expected) = cases[each(0..cases.size)]
  parcels: List<Parcel> = [parcel("Acme", 1_000_000), parcel("Borealis", 1_000_000, stages)]
  with_server(() => {
    surveys = two_stops(2_000_000, 2_000_000, 1_960_000, to_acme: 1_000_000)
    report = report_on(set_up().0, SentTerms { parcels }, surveys)
    expect excluded_and_payable(report, 1) == expected
    expect report.json_at("receivers.1.figures.stages")
      == `{"loading":0,"at_sea":20000,"discharge":20000}`
  })
}
