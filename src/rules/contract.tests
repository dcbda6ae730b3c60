import ./samples { parcel }

test "only the loss beyond the allowance is payable" {
  acme = parcel("Acme", 1_000_000)
  expect acme.payable_liters(1_000_000, each(1_000_100, 1_000_000, 995_001, 995_000)) == 0
  expect acme.payable_liters(1_000_000, 994_999) == 1
  expect acme.payable_liters(1_000_000, 0) == 995_000
}

test "a liter that's partly within the allowance isn't payable" {
  acme = parcel("Acme", 1_001)  // The allowance is 5.005 liters.
  expect acme.payable_liters(1_001, 995) == 0
  expect acme.payable_liters(1_001, 994) == 1
}

test "a bill of lading for more than was loaded earns nothing" {
  expect parcel("Acme", 2_000_000).payable_liters(1_000_000, 1_000_000) == 0
}

test "a receiver who got all of their bill is owed nothing, however much was loaded" {
  expect parcel("Acme", 1_000_000).payable_liters(2_000_000, 1_000_000) == 0
}
