// What a report warns of, and in what order. acceptance.tests has the warnings for doubts, and
// payment_races.tests has a warning that arises during a payment.
import server/scenarios { TestClient }
import /src/main { with_server }
import /src/rules/contract { ExcludedStages }
import /src/rules/samples { gauged, parcel }
import ./helpers/history_model { Action, Actions, Sailed, sail_four }
import ./helpers/replies { expect_refusal, payable, warning_codes }
import ./helpers/requests {
  SentClaim, SentTerms, accepting, add_claim, add_vessel, add_voyage, because, close_without_doubt,
  discharge, discharge_into, doubt_codes, enter, loading, pay, report_on, sail, set_up, to,
}
import ./helpers/sample_voyages { enter_failed_pump, excluding, sail_five }

with main

// ## The unreliable mark

test "a report ends its warnings with the unreliable mark, until that's removed" {
  with_server(() => {
    (desk, _) = set_up()
    path = enter_failed_pump(desk)
    expect desk.post("{path}/close", accepting(["cargo_left_aboard"], "Pump failed")).status()
      == 204
    unmarked = desk.get("{path}/report")

    expect desk.put("{path}/unreliable", `{"reason":"Heavy swell"}`).status() == 204
    marked = desk.get("{path}/report")
    expect marked.json_at("warnings")
      == `[{"code":"cargo_left_aboard","reason":"Pump failed"},`
        + `{"code":"unreliable","reason":"Heavy swell"}]`
    expect payable(marked) == [5_001]

    expect desk.delete("{path}/unreliable").status() == 204
    expect desk.get("{path}/report").body == unmarked.body
  })
}

test "a closed voyage's report shows the mark exactly while she has it" (actions: Actions) {
  with_server(() => {
    (desk, _) = set_up()
    _ = add_vessel(desk, "Skua")
    var voyage = Sailed { id: 1, day: 1 }
    path = sail(desk, voyage.terms(), [loading(), discharge()])

    for action in [Action.mark] + actions.map(((_, action)) => action) {
      action.apply(desk, edit voyage)
      if not voyage.is_closed { continue }
      expect desk.get("{path}/report").json_at("warnings")
        == if voyage.is_marked { `[{"code":"unreliable","reason":"heavy swell"}]` } else { "[]" }
    }
  })
}

// ## A bias that raises a payment

test "a bias that undoes an exclusion brings a warning, so the payment needs a reason" {
  with_server(() => {
    (desk, _) = set_up()
    surveys = [
      loading(ship: 99_000_000, shore: 100_000_000),
      discharge(ship: 99_000_000, shore: 99_000_000),
    ]
    terms = SentTerms { parcels: [parcel("Acme", 100_000_000, excluding: [:loading])] }
    for day in 1..=5 {
      earlier = SentTerms { ..terms, reference: "E{day}", started_on: "2027-01-0{day}" }
      expect close_without_doubt(desk, enter(desk, earlier, surveys)) == [0]
    }

    voyage = sail(desk, terms, surveys)
    report = desk.get("{voyage}/report")
    expect report.json_at("bias.factor") == "0.9900" and payable(report) == [500_000]
    expect report.json_at("warnings") == `[{"code":"bias_raises_payment","reason":null}]`

    path = add_claim(desk, voyage, SentClaim { claimed_liters: 1_000_000 })
    expect_refusal(pay(desk, path, 500_000), 422, "reason_needed")
    expect pay(desk, path, 500_000, "Her gauges read low").status() == 204

    plain = SentTerms { reference: "V2", parcels: [parcel("Acme", 100_000_000)] }
    expect close_without_doubt(desk, enter(desk, plain, surveys)) == [500_000]
  })
}

test "a report warns exactly when it pays someone more than the same voyage of a new vessel" {
  ship = each(990_000, 1_000_000, 1_010_000)
  choices: List<ExcludedStages> = [[], [:loading], [:at_sea], [:discharge]]
  surveys = [
    loading(ship: 1_980_000, shore: 2_000_000),
    discharge_into(1_964_000, 0, [
      to("Acme", [gauged("T1", 0, 970_000)]),
      to("Borealis", [gauged("T2", 0, 970_000)]),
    ]),
  ]
  with_server(() => {
    (desk, _) = set_up()
    sail_five(desk, ship)
    vessel_id = add_vessel(desk, "Skua")
    for first in choices {
      for second in choices {
        terms = SentTerms {
          reference: "{first} and {second}",
          parcels: [parcel("Acme", 1_000_000, first), parcel("Borealis", 1_000_000, second)],
        }

        report = report_on(desk, terms, surveys)
        unbiased = payable(report_on(desk, SentTerms { ..terms, vessel_id }, surveys))
        pays_more = [0, 1].any(i => payable(report)[i] > unbiased[i])
        expect warning_codes(report) == if pays_more { ["bias_raises_payment"] } else { [] }
      }
    }
  })
}

// ## An earlier voyage that's open

test "a report warns while an earlier voyage is reopened, unless she's marked unreliable" {
  with_server(() => {
    (desk, _) = set_up()
    sail_five(desk, ship: 1_010_000)
    surveys = [loading(ship: 999_900), discharge(ship: 999_900, shore: 980_000)]
    voyage = enter(desk, excluding([:loading]), surveys)
    expect close_without_doubt(desk, voyage) == [5_000]
    before = desk.get("{voyage}/report")

    expect desk.post("/voyages/3/reopen", "").status() == 204
    reopened = desk.get("{voyage}/report")
    expect payable(reopened) == [14_900]
    expect reopened.json_at("warnings") == `[{"code":"earlier_voyage_open","reason":null}]`
    expect_refusal(pay(desk, add_claim(desk, voyage), 14_900), 422, "reason_needed")
    expect close_without_doubt(desk, enter(desk, SentTerms { reference: "V2" }, surveys))
      == [15_000]

    expect desk.put("/voyages/3/unreliable", because("Heavy swell")).status() == 204
    marked = desk.get("{voyage}/report")
    expect payable(marked) == [14_900] and marked.json_at("warnings") == "[]"

    expect desk.delete("/voyages/3/unreliable").status() == 204
    expect desk.post("/voyages/3/close", "").status() == 204
    _ = add_voyage(desk, SentTerms { reference: "The same day" })
    expect desk.get("{voyage}/report").body == before.body
  })
}

fn expect_open_history_shown(desk: TestClient, model: [Sailed]) {
  open = model.filter(other => not other.is_closed and not other.is_marked)
  for voyage in model.filter(voyage => voyage.is_closed) {
    applies = voyage.has_exclusion()
      and open.any(other => other.vessel_id == voyage.vessel_id and other.day < voyage.day)
    codes = warning_codes(desk.get("/voyages/{voyage.id}/report"))
    expect codes.has("earlier_voyage_open") == applies
  }
}

test "the warnings of open voyages agree with a plain list" (actions: Actions) {
  with_server(() => {
    (desk, _) = set_up()
    var model = sail_four(desk)
    for (id, action) in actions {
      action.apply(desk, edit model[id - 1])
      expect_open_history_shown(desk, model)
    }
  })
}

// ## Their order

test "the warnings about her history come last, and change no figure or kept report" {
  with_server(() => {
    (desk, _) = set_up()
    sail_five(desk, ship: 990_000)
    surveys = [loading(ship: 990_000), discharge(ship: 990_000, shore: 900_000)]
    voyage = enter(desk, excluding([:loading]), surveys)
    expect desk.post("{voyage}/close", accepting(doubt_codes, "Hose burst")).status() == 204
    expect desk.put("{voyage}/unreliable", because("Heavy swell")).status() == 204
    (path, before) = (add_claim(desk, voyage), desk.get("{voyage}/report"))
    expect pay(desk, path, 0, "Too late").status() == 204

    _ = add_voyage(desk, SentTerms { reference: "Never closed", started_on: "2020-01-01" })
    warnings = `[{"code":"large_difference","reason":"Hose burst"},`
      + `{"code":"unreliable","reason":"Heavy swell"},`
      + `{"code":"bias_raises_payment","reason":null},{"code":"earlier_voyage_open","reason":null}]`
    expect desk.get("{voyage}/report").body
      == before.body.replace(before.json_at("warnings"), warnings)
    expect desk.get("{path}/report").body == before.body
  })
}
