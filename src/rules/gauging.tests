test "free water comes off first, and the rest is corrected for temperature and suspended water" {
  reading = Reading {
    liters: 1_010_000,
    free_water_liters: 10_000,
    celsius: 25,
    water_percent: 0.5,
  }

  expect reading.net_liters(0.99) == 985_050
}

test "residue is counted as it was measured" {
  reading = Reading { liters: 3_000, residue_liters: 2_000, celsius: 25, water_percent: 10 }
  expect reading.net_liters(0.99) == 2_891
}

test "a reading is rounded only once" {
  // Rounding 1.5 to 2 before taking off the water would give 2.
  expect Reading { liters: 3, celsius: 25, water_percent: 10 }.net_liters(0.5) == 1
}

test "the largest reading doesn't overflow" {
  expect Reading { liters: 1_000_000_000, celsius: 0 }.net_liters(2) == 2_000_000_000
}
