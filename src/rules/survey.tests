import ./samples { crude, one_tank }

fn load(ship: Tanks, shore: Tanks) -> Call {
  Survey.loading(Loading { port: "Sullom Voe", ship, shore }).measure(crude)
}

fn deliver(ship: Tanks, shore: Tanks) -> Call {
  deliveries: Deliveries = [Delivery { receiver: "Acme", shore }]
  Survey.discharge(Discharge { port: "Rotterdam", ship, deliveries }).measure(crude)
}

test "warm oil ashore and cool oil aboard are the same on one basis" {
  call = load(one_tank(0, 980_000), one_tank(1_500_000, 500_000, celsius: 35))
  expect call.loaded_liters == 980_000 and call.ship_after_liters == 980_000
}

test "tanks are added up, so oil may move between them" {
  slops = Tank { ..one_tank(300, 0)[0], name: "slops" }
  call = load([one_tank(0, 1_300)[0], slops], one_tank(1_000, 0))
  expect (call.ship_before_liters, call.ship_after_liters) == (300, 1_300)
}

test "a receiver's outturn is what their tanks gained, and may be nothing" {
  expect deliver(one_tank(1_000, 0), one_tank(200, 1_200, celsius: 25)).received_liters == 990
  expect deliver(one_tank(0, 0), one_tank(200, 200)).received_liters == 0
}

test "a temperature outside the table is refused" {
  expect load(one_tank(0, 9, celsius: 45.01), one_tank(9, 0)) fails :outside_table(_)
  expect deliver(one_tank(9, 0), one_tank(0, 9, celsius: 4.99)) fails :outside_table(_)
}

test "readings that were swapped are refused, and so is a loading of nothing" {
  expect load(one_tank(9, each(0, 9)), one_tank(9, 0)) fails :ship_moved_wrong_way
  expect load(one_tank(0, 9), one_tank(each(0, 9), 9)) fails :shore_moved_wrong_way
  expect deliver(one_tank(0, 9), one_tank(0, 9)) fails :ship_moved_wrong_way
  expect deliver(one_tank(9, 0), one_tank(9, 0)) fails :shore_moved_wrong_way
}

test "a tank can't be counted twice" {
  tank = one_tank(0, 9)[0]
  expect Tanks.of([tank, tank]) is none
}
