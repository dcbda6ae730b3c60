import ./samples { discharge_call, loading_call }
import ./tally { Difference, Stages }

test "each loss is placed where it happened, on a voyage with several stops" {
  calls = [
    loading_call((10, 6_010), 6_001),
    loading_call((6_008, 10_008), 4_004),
    discharge_call((10_000, 7_000), [("Acme", 2_984)]),
    discharge_call((6_968, 138), [("Acme", 766), ("Borealis", 6_000)]),
  ]

  cargo = divide(calls, Bias {})
  expect cargo.shortage() == 255
  expect cargo.stages == Stages { loading: 5, at_sea: 42, discharge: 208 }
  expect cargo.differences == [
    Difference { cause: :shore_to_ship, call: 1, liters: 1 },
    Difference { cause: :passage, call: 2, liters: 2 },
    Difference { cause: :shore_to_ship, call: 2, liters: 4 },
    Difference { cause: :passage, call: 3, liters: 8 },
    Difference { cause: :ship_to_shore, call: 3, liters: 16 },
    Difference { cause: :passage, call: 4, liters: 32 },
    Difference { cause: :ship_to_shore, call: 4, liters: 64 },
    Difference { cause: :residue, call: 4, liters: 128 },
  ]
}

test "a ship that reads high hides a short loading, until her bias is corrected" {
  calls = [
    loading_call((0, 1_002_000), 1_002_000),
    discharge_call((1_002_000, 0), [("Acme", 1_000_000)]),
  ]
  expect divide(calls, Bias {}).stages == Stages { discharge: 2_000 }
  expect divide(calls, Bias { factor: 1.002 }).stages == Stages { loading: 2_000 }
}

test "delivering the last cargo's residue is a gain" {
  calls = [loading_call((50, 1_050), 1_000), discharge_call((1_050, 20), [("Acme", 1_030)])]
  expect divide(calls, Bias {}).differences
    == [Difference { cause: :residue, call: 2, liters: -30 }]
}
