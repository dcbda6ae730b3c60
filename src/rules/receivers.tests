import ./bias { Bias }
import ./samples { discharge_call, loading_call, parcel }
import ./stages
import ./tally { Stages }

const acme_and_borealis: List<Parcel> = [parcel("Acme", 6_000), parcel("Borealis", 4_000)]

fn stages_by_receiver(calls: [Call], parcels: [Parcel] = acme_and_borealis) -> List<Stages> {
  apportion(stages.divide(calls, Bias {}), calls, parcels).map(part => part.stages)
}

test "a short loading is shared by the bills of lading" {
  expect stages_by_receiver([
    loading_call((0, 9_900), 10_000),
    discharge_call((9_900, 0), [("Borealis", 3_960), ("Acme", 5_940)]),
  ]) == [Stages { loading: 60 }, Stages { loading: 40 }]
}

test "a receiver bears nothing that happens after their last delivery" {
  expect stages_by_receiver([
    loading_call((0, 10_000), 10_000),
    discharge_call((9_990, 3_996), [("Acme", 5_990)]),
    discharge_call((3_946, 30), [("Borealis", 3_915)]),
  ]) == [Stages { at_sea: 6, discharge: 4 }, Stages { at_sea: 54, discharge: 31 }]
}

test "a parcel that's partly delivered bears a passage by what's left of it" {
  expect stages_by_receiver([
    loading_call((0, 10_000), 10_000),
    discharge_call((10_000, 5_000), [("Acme", 5_000)]),
    discharge_call((4_950, 0), [("Acme", 990), ("Borealis", 3_960)]),
  ]) == [Stages { at_sea: 10 }, Stages { at_sea: 40 }]
}

test "a loss in the discharge line is shared by what each receiver took at that call" {
  calls = [
    loading_call((0, 10_000), 10_000),
    discharge_call((10_000, 5_960), [("Acme", 1_000), ("Borealis", 3_000)]),
    discharge_call((5_960, 0), [("Acme", 4_990), ("Borealis", 970)]),
  ]
  parts = apportion(stages.divide(calls, Bias {}), calls, acme_and_borealis)
  expect parts[0].differences == [Difference { cause: :ship_to_shore, call: 2, liters: 10 }]
  expect parts[1].differences == [Difference { cause: :ship_to_shore, call: 2, liters: 30 }]
}

test "oil that went to the wrong receiver is a shortage, though the voyage has none" {
  calls = [
    loading_call((0, 10_000), 10_000),
    discharge_call((10_000, 3_800), [("Acme", 6_200)]),
    discharge_call((3_800, 0), [("Borealis", 3_800)]),
  ]
  parts = apportion(stages.divide(calls, Bias {}), calls, acme_and_borealis)
  expect parts[0].differences == [Difference { cause: :other_receivers, call: 2, liters: -200 }]
  expect parts[1].differences == [Difference { cause: :other_receivers, call: 3, liters: 200 }]
}

test "an odd liter goes to the receiver who is listed first" {
  calls = [loading_call((0, 200), 200), discharge_call((199, 0), [("Acme", 99), ("Borealis", 100)])]
  expect stages_by_receiver(calls, [parcel("Acme", 100), parcel("Borealis", 100)])
    == [Stages { at_sea: 1 }, Stages {}]
}

test "an odd liter goes to the largest remainder, in a loss and in a gain" {
  sign = each(1, -1)
  parcels = [parcel("Acme", 500), parcel("Borealis", 300), parcel("Cygnus", 200)]
  deliveries = [("Acme", 500), ("Borealis", 300), ("Cygnus", 200)]
  calls = [loading_call((0, 1_000), 1_000), discharge_call((1_000 - sign * 9, 0), deliveries)]

  // The exact shares are 4.5, 2.7 and 1.8.
  expect stages_by_receiver(calls, parcels).map(part => sign * part.at_sea) == [4, 3, 2]
}

test "an odd liter of a gain goes to the receiver who is listed first" {
  calls = [
    loading_call((0, 200), 200),
    discharge_call((203, 0), [("Borealis", 101), ("Acme", 102)]),
  ]
  expect stages_by_receiver(calls, [parcel("Acme", 100), parcel("Borealis", 100)])
    == [Stages { at_sea: -2 }, Stages { at_sea: -1 }]
}

test "a residue is shared among those at the last call, by what was left of their bills" {
  calls = [
    loading_call((0, 12_000), 12_000),
    discharge_call((12_000, 5_000), [("Acme", 5_000), ("Cygnus", 2_000)]),
    discharge_call((5_000, 100), [("Acme", 1_500), ("Borealis", 3_400)]),
  ]
  parts =
    apportion(stages.divide(calls, Bias {}), calls, acme_and_borealis + [parcel("Cygnus", 2_000)])
  expect parts[0].differences == [
    Difference { cause: :residue, call: 3, liters: 20 },
    Difference { cause: :other_receivers, call: 3, liters: -520 },
  ]
  expect parts[1].differences == [
    Difference { cause: :residue, call: 3, liters: 80 },
    Difference { cause: :other_receivers, call: 3, liters: 520 },
  ]
  expect parts[2].differences.is_empty()
}

test "a cargo that leaves the ship and never reaches the shore is all lost at discharge" {
  expect stages_by_receiver([
    loading_call((0, 10_000), 10_000),
    discharge_call((10_000, 0), [("Acme", 0), ("Borealis", 0)]),
  ]) == [Stages { discharge: 6_000 }, Stages { discharge: 4_000 }]
}
