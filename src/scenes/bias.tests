// Which of a vessel's voyages her bias rests on. rules/bias.tests has the arithmetic.
import server/scenarios { Reply }
import /src/main { with_server }
import ./helpers/history_model { Actions, Sailed, sail_four }
import ./helpers/replies { evidence_ids, excluded_and_payable }
import ./helpers/requests { SentTerms, add_vessel, because, discharge, loading, sail, set_up }
import ./helpers/sample_voyages { excluding, sail_five, sail_on }

with main

test "a bias needs five of the vessel's own voyages that are earlier, closed and reliable" {
  with_server(() => {
    (desk, _) = set_up()
    report = "{sail(desk, SentTerms {}, [loading(), discharge(shore: 998_004)])}/report"
    uncorrected = `{"loading":0,"at_sea":0,"discharge":1996}`
    corrected = `{"loading":1996,"at_sea":0,"discharge":0}`

    for day in 1..=4 { _ = sail_on(desk, "2027-01-0{day}") }
    _ = sail_on(desk, "2027-02-01")  // the same day
    _ = sail_on(desk, "9999-12-31")
    _ = sail_on(desk, "2027-01-05", vessel_id: add_vessel(desk, "Skua"))
    expect desk.get(report).json_at("bias.factor") == "null"
    expect desk.get(report).json_at("overall.stages") == uncorrected

    fifth = sail_on(desk, "2027-01-31")
    expect desk.get(report).json_at("bias.factor") == "1.0020"
    expect desk.get(report).json_at("overall.stages") == corrected

    _ = desk.put("{fifth}/unreliable", `{"reason":"heavy swell"}`)
    expect desk.get(report).json_at("overall.stages") == uncorrected
    _ = desk.delete("{fifth}/unreliable")
    expect desk.get(report).json_at("overall.stages") == corrected
    _ = desk.post("{fifth}/reopen", "")
    expect desk.get(report).json_at("overall.stages") == uncorrected
  })
}

test "a vessel's bias lists her reliable voyages by date, and a mark outlasts a reopening" {
  with_server(() => {
    (desk, _) = set_up()
    expect desk.get("/vessels/1/bias").body == `{"factor":null,"evidence":[]}`
    expect desk.get("/vessels/9/bias").status() == 404

    for day in [2, 3, 1, 4] { _ = sail_on(desk, "2027-01-0{day}") }
    _ = desk.put("/voyages/4/unreliable", `{"reason":"heavy swell"}`)
    for action in ["reopen", "close"] {
      expect desk.post("/voyages/4/{action}", "").status() == 204
    }

    shown = desk.get("/vessels/1/bias")
    expect shown.int_at("evidence.size") == 3
    expect List.filled_by(3, i => shown.int_at("evidence.{i}.voyage_id")) == [2, 1, 3]
  })
}

test "among voyages of one day, the one entered first is the first to leave the latest twenty" {
  with_server(() => {
    (desk, _) = set_up()
    for n in 1..=21 {
      terms = SentTerms { reference: "{100 - n}", started_on: "2027-01-01" }
      _ = sail(desk, terms, [
        loading(ship: if n == 1 { 1_004_000 } else { 1_002_000 }),
        discharge(),
      ])
    }

    // The order of closing doesn't count.
    for action in ["reopen", "close"] {
      expect desk.post("/voyages/1/{action}", "").status() == 204
    }

    report = desk.get("{sail(desk, SentTerms {}, [loading(), discharge()])}/report")
    expect evidence_ids(report, "bias.evidence") == List.filled_by(20, i => 21 - i)
    expect report.json_at("bias.factor") == "1.0020"
  })
}

test "one stray voyage disqualifies five that agree, until she's marked unreliable" {
  with_server(() => {
    (desk, _) = set_up()
    sail_five(desk, ship: 1_010_000)
    stray = sail_on(desk, "2027-01-06", ship: 990_000)
    surveys = [loading(ship: 999_900), discharge(ship: 999_900, shore: 980_000)]
    voyage = sail(desk, excluding([:loading]), surveys)

    before = desk.get("{voyage}/report")
    expect before.json_at("bias.factor") == "null"
    for i in 0..6 {
      expect before.text_at("bias.evidence.{i}.verdict") == "far_from_average"
    }

    expect excluded_and_payable(before) == (100, 14_900) and before.json_at("warnings") == "[]"

    expect desk.put("{stray}/unreliable", because("Heavy swell")).status() == 204
    after = desk.get("{voyage}/report")
    expect after.json_at("bias.factor") == "1.0100"
    expect excluded_and_payable(after) == (10_000, 5_000) and after.json_at("warnings") == "[]"
  })
}

test "a voyage that's marked unreliable keeps its own report, with the bias of the others" {
  with_server(() => {
    (desk, _) = set_up()
    sail_five(desk, ship: 1_002_000)
    path = sail(desk, SentTerms {}, [loading(), discharge(shore: 990_000)])
    unmarked = desk.get("{path}/report")
    expect unmarked.json_at("bias.factor") == "1.0020"
    expect unmarked.int_at("receivers.0.payable_liters") == 5_000

    expect desk.put("{path}/unreliable", `{"reason":"heavy swell"}`).status() == 204
    warned = `"warnings":[{"code":"unreliable","reason":"heavy swell"}]`
    expect desk.get("{path}/report").body == unmarked.body.replace(`"warnings":[]`, warned)
    expect evidence_ids(desk.get("/vessels/1/bias"), "evidence") == [5, 4, 3, 2, 1]
  })
}

fn expect_history(reply: Reply, at: Str, model: [Sailed], vessel_id: Int, before_day: Int) {
  counted = model
    .filter(voyage => voyage.vessel_id == vessel_id and voyage.day < before_day)
    .filter(voyage => voyage.is_closed and not voyage.is_marked)
    .sorted_by(voyage => (-voyage.day, -voyage.id))
  expect evidence_ids(reply, at) == counted.map(voyage => voyage.id)
  for i, voyage in counted {
    expect reply.int_at("{at}.{i}.ship_liters") == voyage.ship_liters
  }
}

test "the voyages behind each bias agree with a plain list" (actions: Actions) {
  with_server(() => {
    (desk, _) = set_up()
    var model = sail_four(desk)
    for (id, action) in actions {
      action.apply(desk, edit model[id - 1])
      for vessel_id in 1..=2 {
        expect_history(desk.get("/vessels/{vessel_id}/bias"), "evidence", model, vessel_id, 4)
      }
    }

    for voyage in model {
      report = desk.get("/voyages/{voyage.id}/report")
      expect report.status() == if voyage.is_closed { 200 } else { 409 }
      if voyage.is_closed {
        expect_history(report, "bias.evidence", model, voyage.vessel_id, voyage.day)
      }
    }
  })
}
