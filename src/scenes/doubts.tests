// When each doubt arises, and what its refusal says. acceptance.tests goes on to accepting them.
import json
import /src/main { with_server }
import /src/rules/names { Name }
import /src/rules/samples { gauged, parcel }
import /src/rules/survey { Tanks }
import ./helpers/replies { evidence_ids }
import ./helpers/requests {
  SentTerms, accepting, close_without_doubt, discharge, discharge_into, doubt_codes, enter,
  expect_doubt, loading, set_up, to,
}
import ./helpers/sample_voyages { enter_failed_pump, enter_shared_cargo, sail_five }

with main

// ## Repeated readings

fn repeat_of(name: Str, calls: Str) -> Text {
  "shore tank {name} is listed more than once with the same readings, at {calls}"
}

test "a survey that's entered under two numbers keeps the voyage open until it's corrected" {
  with_server(() => {
    (desk, _) = set_up()
    first = discharge_into(1_000_000, 980_000, [to("Acme", [gauged("T1", 0, 20_000)])])
    last = discharge_into(980_000, 0, [to("Acme", [gauged("T2", 0, 960_000)])])
    path = enter(desk, SentTerms {}, [loading(), first, first, last])
    expect expect_doubt(desk, path, "repeated_readings")
      == "shore tank T1 is listed more than once with the same readings, at calls 2 and 3"

    expect desk.put("{path}/calls/3", last).status() == 204
    expect desk.delete("{path}/calls/4").status() == 204
    expect close_without_doubt(desk, path) == [15_000]
  })
}

test "the refusal names a repeated tank as it was written, and each of its calls" {
  with_server(() => {
    (desk, _) = set_up()
    name: Name = `"Sør" {calls} {tank}`
    repeated = discharge_into(9, 0, [to("Acme", [gauged(name, 0, 9)])])
    path = enter(desk, SentTerms {}, [loading(), repeated, discharge(), repeated, repeated])
    expect expect_doubt(desk, path, "repeated_readings")
      == "shore tank {name} is listed more than once with the same readings, at calls 2, 4 and 5"
  })
}

test "a shore tank that's entered under two receivers keeps the voyage open" {
  with_server(() => {
    (desk, _) = set_up()
    twice = gauged("T2", 0, 20_000)
    path =
      enter_shared_cargo(desk, [gauged("T1", 0, 980_000), twice], [gauged("T3", 0, 980_000), twice])
    expect expect_doubt(desk, path, "repeated_readings")
      == "shore tank T2 is listed more than once with the same readings, at call 2"
  })
}

test "a tank that's rightly repeated doesn't hide one that's entered twice by mistake" {
  with_server(() => {
    (desk, _) = set_up()
    (line, twice) = (gauged("Line", 0, 100), gauged("T2", 0, 100_000))
    acme: Tanks = [line, twice, gauged("T1", 0, 899_900)]
    borealis: Tanks = [line, gauged("T3", 0, 899_900), twice]
    expect expect_doubt(desk, enter_shared_cargo(desk, acme, borealis), "repeated_readings")
      == "{repeat_of("Line", "call 2")}; {repeat_of("T2", "call 2")}"
  })
}

test "past twenty repeated tanks, the refusal says how many more there are" {
  (count, ending) = each((20, ""), (21, "; and 1 more tank"), (23, "; and 3 more tanks"))
  tanks = List.filled_by(count, i => gauged("𝕋".repeat(98) + "{99 - i}", 0, 100))
  with_server(() => {
    (desk, _) = set_up()
    path = enter_shared_cargo(desk, tanks, tanks.reversed())
    expect expect_doubt(desk, path, "repeated_readings")
      == tanks[..20].map(item => repeat_of(item.name, "call 2")).join("; ") + ending
  })
}

type Filling = Int where 0 <= it <= 4

// Fillings 0 and 4 are of one tank, with different readings.
test "the refusal names each repeat with its calls, in order of first appearance" (
  fillings: [Filling; 8],
) {
  var expected = List<Text>()
  for index, filling in fillings {
    calls = List.filled_by(8, i => i).filter(i => fillings[i] == filling).map(i => "{i + 2}")
    if calls.size == 1 or fillings[..index].has(filling) { continue }
    last = calls.size - 1
    expected.push(repeat_of("T{filling % 4}", "calls {calls[..last].join(", ")} and {calls[last]}"))
  }

  stops = fillings.map(n => discharge_into(9, 0, [to("Acme", [gauged("T{n % 4}", n, 9)])]))
  with_server(() => {
    (desk, _) = set_up()
    path = enter(desk, SentTerms {}, [loading()] + stops)
    expect expect_doubt(desk, path, "repeated_readings") == expected.join("; ")
  })
}

test "two receivers may fill one tank in turn, or both list one that didn't change" {
  (most, acme, borealis) = each(
    (980_000, gauged("T2", 0, 20_000), gauged("T2", 20_000, 40_000)),
    (1_000_000, gauged("T2", 500, 500), gauged("T2", 500, 500)),
  )
  with_server(() => {
    (desk, _) = set_up()
    path =
      enter_shared_cargo(desk, [gauged("T1", 0, most), acme], [gauged("T3", 0, most), borealis])
    expect close_without_doubt(desk, path) == [0, 0]
  })
}

// ## Cargo left aboard

test "a voyage whose last call was never entered stays open until it is" {
  with_server(() => {
    (desk, _) = set_up()
    path = enter(desk, SentTerms {}, [
      loading(),
      discharge_into(1_000_000, 500_000, [to("Acme", [gauged("T1", 0, 500_000)])]),
    ])
    expect expect_doubt(desk, path, "cargo_left_aboard")
      == "500000 liters were left aboard, which is more than 1% of the 1000000 that were loaded"

    last = discharge_into(500_000, 0, [to("Acme", [gauged("T2", 0, 500_000)])])
    expect desk.put("{path}/calls/3", last).status() == 204
    expect close_without_doubt(desk, path) == [0]
  })
}

test "exactly 1% left aboard raises no doubt, and nor does what was there before loading" {
  at_first = each(0, 9_000)
  with_server(() => {
    (desk, _) = set_up()
    path = enter(desk, SentTerms {}, [
      loading(ship: at_first + 1_000_000, at_first: at_first),
      discharge(ship: at_first + 1_000_000, left: at_first + 10_000, shore: 990_000),
    ])
    expect close_without_doubt(desk, path) == [5_000]
  })
}

// The bias would bring the 10,001 liters that are left down to 9,981.
test "a doubt takes no account of the bias, and doesn't keep a voyage out of her vessel's history" {
  with_server(() => {
    (desk, _) = set_up()
    sail_five(desk, ship: 1_002_000)
    path = enter_failed_pump(desk)
    _ = expect_doubt(desk, path, "cargo_left_aboard")
    expect desk.post("{path}/close", accepting(doubt_codes, "Pump failed")).status() == 204

    report = desk.get("{path}/report")
    expect report.json_at("bias.factor") == "1.0020"
    expect report.text_at("warnings.0.code") == "cargo_left_aboard"
    expect evidence_ids(desk.get("/vessels/1/bias"), "evidence") == [6, 5, 4, 3, 2, 1]
  })
}

// ## Bills that differ from what was loaded

test "a mistyped bill keeps the voyage open" {
  with_server(() => {
    (desk, _) = set_up()
    (acme, borealis) = (gauged("T1", 0, 1_000_000), gauged("T2", 0, 1_000_000))
    path = enter_shared_cargo(desk, [acme], [borealis], acme_bill: 2_000_000)
    expect expect_doubt(desk, path, "bills_differ_from_loaded")
      == "the bills total 3000000 liters, which is more than 1% from the 2000000 that were loaded"
  })
}

test "the bills may be exactly 1% above or below what was loaded, and no more" {
  (within, beyond) = each((990_000, 989_999), (1_010_000, 1_010_001))
  with_server(() => {
    (desk, _) = set_up()
    path = enter(desk, SentTerms { parcels: [parcel("Acme", beyond)] }, [loading(), discharge()])
    _ = expect_doubt(desk, path, "bills_differ_from_loaded")

    expect desk.put(path, json.encode(SentTerms { parcels: [parcel("Acme", within)] })).status()
      == 204
    expect close_without_doubt(desk, path) == [0]
  })
}

// ## Large differences

test "a delivery may be 3% of the larger figure from what left the ship, and no more" {
  (within, liters, beyond) =
    each((970_000, 25_000, 969_999), (1_030_927, 0, 1_030_928), (998_000, 0, 99_800))
  with_server(() => {
    (desk, _) = set_up()
    path = enter(desk, SentTerms {}, [loading(), discharge(shore: beyond)])
    expect expect_doubt(desk, path, "large_difference")
      == "these figures are more than 3% apart: ship_to_shore at call 2, 1000000 and {beyond} liters"

    expect desk.put("{path}/calls/2", discharge(shore: within)).status() == 204
    expect close_without_doubt(desk, path) == [liters]
  })
}

test "a large difference has no least size" {
  with_server(() => {
    (desk, _) = set_up()
    surveys = [loading(ship: 10, shore: 10), discharge(ship: 10, shore: 9)]
    path = enter(desk, SentTerms { parcels: [parcel("Acme", 10)] }, surveys)
    expect expect_doubt(desk, path, "large_difference")
      == "these figures are more than 3% apart: ship_to_shore at call 2, 10 and 9 liters"
  })
}

test "the refusal gives each large difference, and no other" {
  (taken, arrived, listed) = each(
    (
      9_700_000,
      970_000,
      "shore_to_ship at call 1, 1000000 and 9700000 liters; passage at call 2, 9700000 and 970000 liters",
    ),
    (1_000_000, 500_000, "passage at call 2, 1000000 and 500000 liters"),
  )
  with_server(() => {
    (desk, _) = set_up()
    surveys = [loading(ship: taken), discharge(ship: arrived, shore: arrived)]
    expect expect_doubt(desk, enter(desk, SentTerms {}, surveys), "large_difference")
      == "these figures are more than 3% apart: {listed}"
  })
}

// With the bias, 969,999 liters would be only 2.8% from what left the ship.
test "a large difference takes no account of the bias" {
  with_server(() => {
    (desk, _) = set_up()
    sail_five(desk, ship: 1_002_000)
    path = enter(desk, SentTerms {}, [loading(), discharge(shore: 969_999)])
    _ = expect_doubt(desk, path, "large_difference")
  })
}
