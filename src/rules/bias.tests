fn past(ship_liters: LoadedLiters, shore_liters: LoadedLiters = 1_000_000) -> PastVoyage {
  PastVoyage { id: 1, ship_liters, shore_liters, is_reliable: true }
}

fn alike(count: Size, ship_liters: LoadedLiters) -> List<PastVoyage> {
  List.filled(count, past(ship_liters))
}

test "four voyages give no correction, and five do" {
  expect Bias.from_history(alike(each(0..=4), 1_002_000)).correct(501_000) == 501_000
  expect Bias.from_history(alike(5, 1_002_000)).correct(501_000) == 500_000
  expect Bias.from_history(alike(5, 998_000)).correct(499_000) == 500_000
}

test "a large cargo counts for more than a small one" {
  history = alike(4, 1_000_000) + [past(4_008_000, 4_000_000)]
  expect Bias.from_history(history).factor == 1.001
}

test "a gross error doesn't drag the average away from the good voyages" {
  bias = Bias.from_history(alike(5, 1_002_000) + [past(1_500_000)])
  expect bias.factor == 1.002 and bias.evidence[5].verdict == :gross_error
}

test "2% from the shore is the most that isn't a gross error" {
  expect Bias.from_history(alike(5, 1_020_000)).factor == 1.02
  expect Bias.from_history(alike(5, 980_000)).factor == 0.98
  expect Bias.from_history(alike(5, each(1_020_001, 979_999))).factor is none
}

test "0.3% from the average is the most that qualifies" {
  expect Bias.from_history(alike(3, 1_000_000) + [past(1_003_000), past(997_000)]).factor == 1

  scattered = Bias.from_history(alike(3, 1_000_000) + [past(1_003_001), past(996_999)])
  expect scattered.factor is none
  expect scattered.evidence[3..].all(item => item.verdict == :far_from_average)
}

test "a voyage that's far from the average is left out of the factor" {
  expect Bias.from_history(alike(5, 1_002_000) + [past(1_012_000)]).factor == 1.002
}

test "only the latest twenty count, and unreliable voyages take none of their places" {
  marked = List.filled(20, PastVoyage { ..past(1_000_000), is_reliable: false })
  bias = Bias.from_history(marked + alike(20, 1_002_000) + alike(20, 1_000_000))
  expect bias.factor == 1.002 and bias.evidence.size == 20
}

test "the largest cargoes don't overflow" {
  history = List.filled(20, past(100_100_000_000_000, 100_000_000_000_000))
  expect Bias.from_history(history).factor == 1.001
}
