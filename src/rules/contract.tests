import ./samples { parcel }

test "only the loss beyond the allowance is payable" {
  acme = parcel("Acme", 1_000_000)
  expect acme.payable_liters(1_000_000, each(1_000_100, 1_000_000, 995_001, 995_000), excluded: 0)
    == 0
  expect acme.payable_liters(1_000_000, 994_999, excluded: 0) == 1
  expect acme.payable_liters(1_000_000, 0, excluded: 0) == 995_000
}

test "a liter that's partly within the allowance isn't payable" {
  acme = parcel("Acme", 1_001)  // The allowance is 5.005 liters.
  expect acme.payable_liters(1_001, 995, excluded: 0) == 0
  expect acme.payable_liters(1_001, 994, excluded: 0) == 1
}

test "a bill of lading for more than was loaded earns nothing" {
  expect parcel("Acme", 2_000_000).payable_liters(1_000_000, 1_000_000, excluded: 0) == 0
}

test "a receiver who got all of their bill is owed nothing, however much was loaded" {
  expect parcel("Acme", 1_000_000).payable_liters(2_000_000, 1_000_000, excluded: 0) == 0
}

test "a gain at one excluded stage is set against a loss at another" {
  stages = Stages { loading: -300, at_sea: 20, discharge: 100 }
  acme = parcel("Acme", 9, excluding: [:discharge, :loading])
  expect acme.excluded_liters(stages, stages, to_others: 0) == -200
}

test "a loss to other receivers is excluded up to their total loss, and a gain adds nothing" {
  acme = parcel("Acme", 9, excluding: [:loading, :at_sea])
  own = Stages { loading: 100 }
  for (overall, to_others, excluded) in [
    (Stages { loading: 300 }, 50, 150),
    (Stages { loading: 300, discharge: 900 }, 500, 300),
    (Stages { loading: 300, at_sea: -150 }, 500, 150),
    (Stages { loading: 300, at_sea: -250 }, 500, 100),
    (Stages { loading: 300 }, -50, 100),
  ] {
    expect acme.excluded_liters(own, overall, to_others) == excluded
  }
}

test "a gain at an excluded stage earns nothing, even on a bill for more than was loaded" {
  acme = parcel("Acme", each(1_000_000, 1_010_000))
  expect acme.payable_liters(1_000_000, 1_000_000, excluded: -10_000) == 0
  expect acme.payable_liters(1_000_000, 990_000, excluded: -10_000)
    == 10_000 - acme.allowance_liters()
}
