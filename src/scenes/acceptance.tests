// Claims staff accept a voyage's doubts as they close her.
import json
import sql
import /src/main { with_old_rows, with_server }
import /src/rules/bias { Bias }
import /src/rules/completion
import /src/rules/contract { Parcels }
import /src/rules/report { Report }
import /src/rules/samples { gauged, numbered, parcel }
import /src/rules/survey { Survey }
import ./helpers/replies { evidence_ids, payable }
import ./helpers/requests {
  SentTerms, accepting, admin, discharge, discharge_into, doubt_codes, enter, expect_doubt, loading,
  set_up, to,
}
import ./helpers/rows { closed_voyage, complete_voyage, insert_claim, set_closed }
import ./helpers/sample_voyages { enter_failed_pump }

with main

test "claims staff may accept a doubt by name, with a reason" {
  with_server(() => {
    (desk, surveyor) = set_up()
    path = enter_failed_pump(desk)
    _ = expect_doubt(desk, path, "cargo_left_aboard")
    _ = expect_doubt(desk, path, "cargo_left_aboard", accepting([], "Pump failed"))
    _ = expect_doubt(desk, path, "cargo_left_aboard", `{"reason":"Pump failed"}`)

    body = accepting(["cargo_left_aboard"], "Pump failed")
    expect surveyor.post("{path}/close", body).status() == 403
    expect desk.post("{path}/close", body).status() == 204
    report = desk.get("{path}/report")
    expect payable(report) == [5_001]
    expect report.json_at("warnings") == `[{"code":"cargo_left_aboard","reason":"Pump failed"}]`
    expect not surveyor.get(path).contains("Pump failed")
  })
}

test "claims staff may accept a large difference" {
  with_server(() => {
    (desk, _) = set_up()
    path = enter(desk, SentTerms {}, [loading(), discharge(shore: 99_800)])
    expect desk.post("{path}/close", accepting(["large_difference"], "Hose burst")).status() == 204
    report = desk.get("{path}/report")
    expect payable(report) == [895_200]
    expect report.json_at("warnings") == `[{"code":"large_difference","reason":"Hose burst"}]`
  })
}

test "an acceptance covers the entries as they are at closing, and not as they were refused" {
  with_server(() => {
    (desk, _) = set_up()
    path = enter(desk, SentTerms {}, [
      loading(),
      discharge_into(1_000_000, 500_000, [to("Acme", [gauged("T1", 0, 500_000)])]),
      discharge_into(500_000, 10_001, [to("Acme", [gauged("T2", 0, 489_999)])]),
    ])
    _ = expect_doubt(desk, path, "cargo_left_aboard")
    expect desk.delete("{path}/calls/3").status() == 204
    expect desk.delete("{path}/calls/3").status() == 404

    expect desk.post("{path}/close", accepting(["cargo_left_aboard"], "Sludge")).status() == 204
    report = desk.get("{path}/report")
    expect payable(report) == [495_000]
    expect report.json_at("warnings") == `[{"code":"cargo_left_aboard","reason":"Sludge"}]`
  })
}

test "reopening a voyage ends the acceptance" {
  with_server(() => {
    (desk, _) = set_up()
    path = enter_failed_pump(desk)
    for reason in ["Pump failed", "Line blocked"] {
      expect desk.post("{path}/close", accepting(["cargo_left_aboard"], reason)).status() == 204
      expect desk.post("{path}/close", accepting(["cargo_left_aboard"], "Again")).status() == 409
      expect desk.get("{path}/report").text_at("warnings.0.reason") == reason

      expect desk.post("{path}/reopen", "").status() == 204
      _ = expect_doubt(desk, path, "cargo_left_aboard")
    }
  })
}

test "an unknown code or a bad reason is refused, whether or not there's a doubt" {
  left = each(0, 10_001)
  with_server(() => {
    (desk, _) = set_up()
    path = enter(desk, SentTerms {}, [loading(), discharge(left: left)])
    for reason in ["", " ", "é".repeat(2_001), "a\0b"] {
      mark = json.object().text("reason", reason).finish()
      expect desk.put("{path}/unreliable", mark).status() == 400
      expect desk.post("{path}/close", accepting(["cargo_left_aboard"], reason)).status() == 400
    }

    for body in [
      accepting(["pump"], "Pump failed"),
      accepting(["cargo_left_aboard", "unreliable"], "Pump failed"),
      `{"accept":["cargo_left_aboard"]}`,
      `{"accept":["cargo_left_aboard"],"reason":null}`,
      `{}`,
    ] {
      expect desk.post("{path}/close", body).status() == 400
    }

    longest = accepting(["cargo_left_aboard"], "é".repeat(2_000))
    expect desk.post("{path}/close", longest).status() == 204
  })
}

test "each doubt has to be accepted, and naming one that doesn't arise has no effect" {
  with_server(() => {
    (desk, _) = set_up()
    path = enter(desk, SentTerms { parcels: [parcel("Acme", 500_000)] }, [
      loading(),
      discharge(left: 500_000, shore: 500_000),
    ])
    _ = expect_doubt(desk, path, "cargo_left_aboard")
    only_one = accepting(["cargo_left_aboard"], "Part cargo")
    _ = expect_doubt(desk, path, "bills_differ_from_loaded", only_one)

    expect desk.post("{path}/close", accepting(doubt_codes, "Part cargo")).status() == 204
    expect desk.get("{path}/report").json_at("warnings")
      == `[{"code":"cargo_left_aboard","reason":"Part cargo"},`
        + `{"code":"bills_differ_from_loaded","reason":"Part cargo"}]`

    expect desk.post("{path}/reopen", "").status() == 204
    _ = expect_doubt(desk, path, "cargo_left_aboard")
  })
}

fn some_codes() -> List<Str> { doubt_codes.filter(_ => each(false, true)) }

// The figures as they're worked out with no thought of doubts, in JSON without the first brace.
fn plain_figures(parcels: Parcels, surveys: [Text]) -> Text {
  entered = numbered(surveys.map(body => json.decode<Survey>(body)))
  voyage = completion.check_voyage(entered, samples.crude, parcels)
  json.encode(Report(voyage, Bias {}, paid: []))[1..]
}

test "with any doubts and any accepted, the first other one is refused, or the report lists them all" {
  (arising, named) = (some_codes(), some_codes())
  second_tank = gauged(if arising.has("repeated_readings") { "T1" } else { "T2" }, 0, 400_000)
  left = if arising.has("cargo_left_aboard") { 150_000 } else { 0 }
  bill = if arising.has("bills_differ_from_loaded") { 900_000 } else { 1_000_000 }
  lost = if arising.has("large_difference") { 40_000 } else { 10_000 }
  parcels: Parcels = [parcel("Acme", bill)]
  surveys = [
    loading(),
    discharge_into(1_000_000, 600_000, [to("Acme", [gauged("T1", 0, 400_000)])]),
    discharge_into(600_000, left, [
      to("Acme", [second_tank, gauged("T3", 0, 200_000 - left - lost)]),
    ]),
  ]

  with_server(() => {
    (desk, _) = set_up()
    path = enter(desk, SentTerms { parcels }, surveys)
    body = accepting(named.reversed() + named, "Checked")  // Order and repeats don't matter.
    if arising.first_where(code => not named.has(code)) is some(code) {
      _ = expect_doubt(desk, path, code, body)
      return
    }

    expect desk.post("{path}/close", body).status() == 204
    warnings =
      arising.map(code => json.object().text("code", code).text("reason", "Checked").finish())
    expect desk.get("{path}/report").body
      == `{"warnings":[` + warnings.join(",") + "]," + plain_figures(parcels, surveys)
  })
}

// ## Voyages that an older build closed

test "a voyage that was closed before doubts were looked for stays closed, and shows hers" {
  half = discharge_into(1_000_000, 500_000, [to("Acme", [gauged("T1", 0, 500_000)])])
  inserts = closed_voyage(last_call: half)
  with_old_rows(lacking: "accepted_because", inserts, () => {
    report = admin().get("/voyages/1/report")
    expect payable(report) == [495_000]
    expect report.json_at("warnings") == `[{"code":"cargo_left_aboard","reason":null}]`
    expect evidence_ids(admin().get("/vessels/1/bias"), "evidence") == [1]
  })
}

test "a reason that was given before large differences were looked for doesn't cover one" {
  earlier = `{"code":"bills_differ_from_loaded","reason":"Billed warm"}`
  kept = `{"warnings":[` + earlier + "]}"
  settled: List<Sql> = [
    "update parcel set bill_of_lading_liters = 1100000",
    set_closed(),
    "update voyage set accepted_because = 'Billed warm'",
    insert_claim(9),
    """
      update claim set status = 'settled', paid_liters = 9, payable_liters = 894700,
        settled_because = 'Agreed', settled_by = 1, settled_at = now(), kept_report = {kept}
      """,
  ]
  inserts = complete_voyage(last_call: discharge(shore: 99_800)) + settled
  with_old_rows(lacking: "accepted_doubts", inserts, () => {
    expect admin().get("/voyages/1/report").json_at("warnings")
      == "[" + earlier + `,{"code":"large_difference","reason":null}]`
    expect admin().get("/claims/1/report").body == kept

    expect admin().post("/voyages/1/reopen", "").status() == 204
    as_before = accepting(["bills_differ_from_loaded"], "Billed warm")
    _ = expect_doubt(admin(), "/voyages/1", "large_difference", as_before)
  })
}
