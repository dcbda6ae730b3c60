// The way from the readings, through the database, to a report's figures.
import json
import server/scenarios { kill, start }
import /src/main { with_server }
import /src/rules/contract { Parcel }
import /src/rules/samples { parcel }
import /src/rules/tally { Difference }
import ./helpers/replies { expect_refusal }
import ./helpers/requests { SentTerms, discharge, loading, sail, set_up }

with main

test "each receiver gets their own figure, even after a restart" {
  with_server(() => {
    (desk, _) = set_up()
    borealis = Parcel { ..parcel("Borealis", 400_000), allowance_percent: 0.3 }
    path = sail(desk, SentTerms { parcels: [parcel("Acme", 600_000), borealis] }, [
      loading(ship: 999_000),
      discharge(ship: 998_000, left: 399_200, shore: 598_500),
      discharge(ship: 398_200, left: 500, shore: 397_000, receiver: "Borealis"),
    ])

    kill()
    start([])
    report = desk.get("{path}/report")
    expect report.int_at("overall.shortage_liters") == 4_500
    expect report.json_at("overall.stages") == `{"loading":1000,"at_sea":2000,"discharge":1500}`
    expect report.json_at("receivers.0.figures.stages")
      == `{"loading":600,"at_sea":600,"discharge":300}`
    expect report.json_at("receivers.1.figures.stages")
      == `{"loading":400,"at_sea":1400,"discharge":1200}`
    expect report.int_at("receivers.0.payable_liters") == 0
    expect report.int_at("receivers.1.payable_liters") == 1_800

    _ = desk.post("{path}/reopen", "")
    expect_refusal(desk.get("{path}/report"), 409, "voyage_open")
  })
}

fn reading(liters: Int, free_water: Int, residue: Int, celsius: Str, water_percent: Str) -> Text {
  """
    \{"liters":{liters},"free_water_liters":{free_water},"residue_liters":{residue},
      "celsius":{celsius},"water_percent":{water_percent}}
    """
}

fn tank(before: Str, after: Str) -> Text {
  """
    [\{"name":"1","before":{before},"after":{after}}]
    """
}

// The net liters were worked out apart from the program. No temperature is listed in the table.
test "water, residue and interpolated factors reach the report and the vessel's history" {
  with_server(() => {
    (desk, _) = set_up()
    loaded_from = tank(
      reading(1_500_000, 20_000, 5_000, "33.33", "0.25"),  // 1,449,343
      reading(500_000, 20_000, 5_000, "31.07", "0.25"),    // 471,198
    )
    loaded_into = tank(
      reading(900, 100, 800, "12.5", "0"),           // 800
      reading(990_000, 300, 800, "27.41", "0.125"),  // 976,207
    )
    pumped_from = tank(
      reading(980_000, 1_500, 800, "18.2", "0.05"),  // 974,884
      reading(3_000, 200, 2_500, "18.2", "0.05"),    // 2,799
    )
    pumped_into = tank(
      reading(40_000, 1_000, 0, "9.99", "0.3"),      // 39,078
      reading(1_012_000, 1_700, 0, "17.76", "0.1"),  // 1,006,504
    )

    path = sail(desk, SentTerms { parcels: [parcel("Acme", 980_000)] }, [
      """
        \{"kind":"loading","port":"Sullom Voe","ship":{loaded_into},"shore":{loaded_from}}
        """,
      """
        \{"kind":"discharge","port":"Rotterdam","ship":{pumped_from},
          "deliveries":[\{"receiver":"Acme","shore":{pumped_into}}]}
        """,
    ])

    report = desk.get("{path}/report")
    expect report.int_at("overall.loaded_liters") == 978_145
    expect report.int_at("overall.received_liters") == 967_426
    expect report.json_at("overall.differences") == json.encode([
      Difference { cause: :shore_to_ship, call: 1, liters: 2_738 },
      Difference { cause: :passage, call: 2, liters: 1_323 },
      Difference { cause: :ship_to_shore, call: 2, liters: 4_659 },
      Difference { cause: :residue, call: 2, liters: 1_999 },
    ])
    expect report.int_at("receivers.0.allowance_liters") == 4_900
    expect report.int_at("receivers.0.payable_liters") == 5_819

    expect desk.get("/vessels/1/bias").json_at("evidence.0")
      == `{"voyage_id":1,"ship_liters":975407,"shore_liters":978145,"verdict":"qualifies"}`
  })
}
