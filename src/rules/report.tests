// These run on generated voyages, whose readings needn't agree with each other at all.
import ./bias { BiasFactor }
import ./contract { BillLiters }
import ./gauging { Liters }
import ./samples { crude, numbered, one_tank, parcel }
import ./survey { Delivery, Discharge, Loading, Survey }
import ./tally { Cause }

type Receiver = acme | borealis | cygnus  // With only three, they often call at several ports.

data Levels { low: Liters, high: Liters } where low <= high
type Transfer = Levels where it.low < it.high

data LoadPlan { ship: Transfer, shore: BillLiters }
data DischargePlan { ship: Levels, outturns: Map<Receiver, Liters> } where outturns.size > 0

data Plan { loads: List<LoadPlan>, discharges: List<DischargePlan>, bills: [BillLiters; 3] }
  where loads.size > 0 and discharges.size > 0

// Each receiver's stages, in the order of Receiver.
type Exclusions = [Set<Stage>; 3]

fn Plan.voyage(self, excluded: Exclusions? = none) -> CompleteVoyage {
  loads = @loads.map(load => Survey.loading(Loading {
    port: "Sullom Voe",
    ship: one_tank(load.ship.low, load.ship.high),
    shore: one_tank(load.shore, 0),
  }))

  discharges = @discharges.map(stop => Survey.discharge(Discharge {
    port: "Rotterdam",
    ship: one_tank(stop.ship.high, stop.ship.low),
    deliveries: stop.outturns.map((to, liters) => Delivery {
      receiver: to.name,
      shore: one_tank(0, liters),
    }),
  }))

  parcels = @served()
    .map(to => parcel(to.name, @bills[Int(to)], excluded.map(all => all[Int(to)].keys()) else []))
  completion.check_voyage(numbered(loads + discharges), crude, parcels)
}

// The textbook's way, from the voyage's totals and not call by call.
fn Plan.model(self, factor: BiasFactor?) -> Stages {
  units = factor?.units else 10_000
  taken_on = @loads.sum(load => unbiased(load.ship.high, units) - unbiased(load.ship.low, units))
  pumped = @discharges.sum(stop => unbiased(stop.ship.high, units) - unbiased(stop.ship.low, units))
  left = unbiased(@discharges[@discharges.size - 1].ship.low, units)
  residue = left - unbiased(@loads[0].ship.low, units)
  Stages {
    loading: @loads.sum(load => load.shore) - taken_on,
    at_sea: taken_on - pumped - residue,
    discharge: pumped + residue - @discharges.sum(stop => stop.outturns.values().sum()),
  }
}

fn unbiased(liters: Int, units: Int) -> Int { (liters * 20_000 + units) / (units * 2) }

test "the stages agree with a plain model" (plan: Plan, factor: BiasFactor?) {
  expect Report(plan.voyage(), Bias { factor }, paid: []).overall.stages == plan.model(factor)
}

// ## Who bears each difference
// This follows README.md's table of stages, and calls none of the code that it checks.

fn Plan.served(self) -> List<Receiver> {
  Receiver.all.filter(to => @discharges.any(stop => stop.outturns.has(to)))
}

fn Plan.bill(self, to: Receiver) -> Int { @bills[Int(to)] }

fn Plan.delivered(self, to: Receiver, stops: Size) -> Int {
  @discharges[..stops].filter_map(stop => stop.outturns.get(to)).sum()
}

// What's left of each bill on the way to a discharge, for those with a delivery still to come.
fn Plan.still_aboard(self, stop: Size) -> List<Int> {
  @served().map(to => {
    if not @discharges[stop..].any(later => later.outturns.has(to)) { return 0 }
    max(@bill(to) - @delivered(to, stop), 1)
  })
}

data Shared { difference: Difference, weights: List<Int> }

fn shared(cause: Cause, call: Int, liters: Int, weights: [Int]) -> Shared {
  Shared { difference: Difference { cause, call, liters }, weights }
}

fn Plan.differences(self, factor: BiasFactor?) -> List<Shared> {
  units = factor?.units else 10_000
  bills = @served().map(to => @bill(to))
  at_first = unbiased(@loads[0].ship.low, units)
  var found = List<Shared>(), sailed = at_first, call = 0

  for load in @loads {
    call += 1
    arrived = unbiased(load.ship.low, units)
    found.push(shared(:passage, call, sailed - arrived, bills))
    sailed = unbiased(load.ship.high, units)
    found.push(shared(:shore_to_ship, call, load.shore - (sailed - arrived), bills))
  }

  for index, stop in @discharges {
    call += 1
    arrived = unbiased(stop.ship.high, units)
    found.push(shared(:passage, call, sailed - arrived, @still_aboard(index)))
    sailed = unbiased(stop.ship.low, units)
    taken = @served().map(to => stop.outturns.get(to).map(liters => max(Int(liters), 1)) else 0)
    found.push(shared(:ship_to_shore, call, arrived - sailed - stop.outturns.values().sum(), taken))
  }

  found + [shared(:residue, call, sailed - at_first, @still_aboard(@discharges.size - 1))]
}

// A share gets an odd liter if there are more of those than there are shares ahead of it.
fn share_of(liters: Int, weights: [Int], mine: Size) -> Int {
  whole = weights.sum()
  exact = weights.map(weight => i128(liters.abs()) * weight)
  odd_liters = liters.abs() - exact.sum(part => Int(part / whole))
  var ahead = 0
  for other, part in exact {
    (theirs, own) = (part % whole, exact[mine] % whole)
    if theirs > own or (theirs == own and other < mine) { ahead += 1 }
  }

  liters.sign() * (Int(exact[mine] / whole) + if ahead < odd_liters { 1 } else { 0 })
}

fn Plan.expected_figures(self, factor: BiasFactor?, position: Size) -> Figures {
  to = @served()[position]
  loaded = share_of(@loads.sum(load => load.shore), @served().map(each => @bill(each)), position)
  received = @delivered(to, @discharges.size)

  var borne = @differences(factor).map(item => Difference {
    ..item.difference,
    liters: share_of(item.difference.liters, item.weights, position),
  })

  last = @discharges.find_last_where(stop => stop.outturns.has(to)) else panic("they were served")
  rest = loaded - received - borne.sum(item => item.liters)
  borne.push(Difference { cause: :other_receivers, call: @loads.size + last + 1, liters: rest })

  loading = borne.filter(item => item.cause == :shore_to_ship).sum(item => item.liters)
  at_sea = borne.filter(item => item.cause == :passage).sum(item => item.liters)
  Figures {
    loaded_liters: loaded,
    received_liters: received,
    shortage_liters: loaded - received,
    stages: Stages { loading, at_sea, discharge: loaded - received - loading - at_sea },
    differences: borne.filter(item => item.liters != 0),
  }
}

fn expect_model(plan: Plan, factor: BiasFactor?) {
  report = Report(plan.voyage(), Bias { factor }, paid: [])
  expect report.overall.differences
    == plan.differences(factor).map(item => item.difference).filter(item => item.liters != 0)
  expect report.receivers.map(item => item.figures)
    == List.filled_by(plan.served().size, position => plan.expected_figures(factor, position))
}

test "each receiver bears what a plain model says" (plan: Plan, factor: BiasFactor?) {
  expect_model(plan, factor)
}

// With so few liters there are many ties, empty deliveries, and bills that run out early.
test "each receiver bears what a plain model says, on a tiny cargo" (plan: Plan) {
  var tiny = copy plan
  for edit bill in tiny.bills { bill = bill % 3 + 1 }
  for edit stop in tiny.discharges {
    stop.outturns = Map.of_pairs(stop.outturns.map((to, liters) => (to, Liters(liters % 3))))
  }

  expect_model(tiny, none)
}

// ## Rules about every report

test "the receivers' figures add up to the voyage's" (plan: Plan, factor: BiasFactor?) {
  report = Report(plan.voyage(), Bias { factor }, paid: [])
  parts = report.receivers.map(item => item.figures)
  expect parts.sum(part => part.loaded_liters) == plan.loads.sum(load => load.shore)
  expect parts.sum(part => part.shortage_liters) == report.overall.shortage_liters
  expect report.overall.stages == Stages {
    loading: parts.sum(part => part.stages.loading),
    at_sea: parts.sum(part => part.stages.at_sea),
    discharge: parts.sum(part => part.stages.discharge),
  }
}

test "a receiver is credited with their own deliveries, and bears nothing after the last" (
  plan: Plan,
) {
  for item in Report(plan.voyage(), Bias {}, paid: []).receivers {
    to = Receiver.from_name(item.parcel.receiver) else panic("the plan named them")
    expect item.figures.received_liters
      == plan.discharges.filter_map(stop => stop.outturns.get(to)).sum()

    last =
      plan.discharges.find_last_where(stop => stop.outturns.has(to)) else panic("they were served")
    expect item.figures.differences.all(difference => difference.call <= plan.loads.size + last + 1)
  }
}

test "the bias never changes what's payable, if nothing is excluded" (
  plan: Plan,
  factor: BiasFactor,
) {
  corrected = Report(plan.voyage(), Bias { factor }, paid: []).receivers
  uncorrected = Report(plan.voyage(), Bias {}, paid: []).receivers
  expect corrected.map(item => item.payable_liters) == uncorrected.map(item => item.payable_liters)
}

test "a payment changes its receiver's paid and balance, and no other figure" (
  plan: Plan,
  payments: List<(Receiver, Liters)>,
) {
  paid = payments.map(((to, liters)) => Paid { receiver: to.name, liters })
  var expected = Report(plan.voyage(), Bias {}, paid: [])
  for (to, liters) in payments {
    for edit item in expected.receivers {
      if item.parcel.receiver != to.name { continue }
      item = Recommendation {
        ..item,
        paid_liters: item.paid_liters + liters,
        balance_liters: item.balance_liters - liters,
      }
    }
  }

  expect Report(plan.voyage(), Bias {}, paid) == expected
}

// ## Excluded stages

test "what's excluded and payable agree with a plain model" (
  plan: Plan,
  factor: BiasFactor?,
  excluded: Exclusions,
) {
  report = Report(plan.voyage(excluded), Bias { factor }, paid: [])
  for position, to in plan.served() {
    own = plan.expected_figures(factor, position)
    var left_out = 0, counted = 0
    for item in own.differences {
      if excluded[Int(to)].has(item.cause.stage) {
        left_out += item.liters
      } else {
        counted += item.liters
      }
    }

    to_others = own.differences.first_where(item => item.cause == :other_receivers)?.liters else 0
    var theirs = 0
    for other in 0..plan.served().size {
      for item in plan.expected_figures(factor, other).differences {
        if other != position and excluded[Int(to)].has(item.cause.stage) { theirs += item.liters }
      }
    }

    if not excluded[Int(to)].has(:discharge) and to_others > 0 and theirs > 0 {
      left_out += min(to_others, theirs)
      counted -= min(to_others, theirs)
    }

    counted = min(min(counted, plan.bill(to) - own.received_liters), own.shortage_liters)
    expect report.receivers[position].excluded_liters == left_out
    expect report.receivers[position].payable_liters
      == max(counted - plan.bill(to).ceil_div(200), 0)
  }
}

test "an exclusion can lower what's payable to its own receiver, and changes nothing else" (
  plan: Plan,
  factor: BiasFactor?,
  excluded: Exclusions,
) {
  report = Report(plan.voyage(excluded), Bias { factor }, paid: [])
  var expected = Report(plan.voyage(), Bias { factor }, paid: [])
  for position, item in report.receivers {
    if item.parcel.excluded_stages.is_empty() { continue }
    edit plain = expected.receivers[position]
    expect item.payable_liters <= plain.payable_liters
    plain = Recommendation {
      ..plain,
      parcel: item.parcel,
      excluded_liters: item.excluded_liters,
      payable_liters: item.payable_liters,
      balance_liters: item.payable_liters,
    }
  }

  expect report == expected
}

type LargeBill = Int where 1_000_000 <= it <= 2_000_000

// One receiver's bill, and what's lost on the way to them and at their berth.
data Turn { bill: LargeBill, at_sea: u16, at_berth: u16 }

// She loses oil only at these stages. Two receivers take their whole bills, and the last the rest.
fn losing_only_at(lossy: Set<Stage>, at_loading: u16, turns: [Turn; 3]) -> Plan {
  loaded = turns.sum(turn => Int(turn.bill))
  var aboard = loaded - if lossy.has(:loading) { Int(at_loading) } else { 0 }
  load = LoadPlan { ship: Levels { low: 0, high: aboard }, shore: loaded }

  var discharges = List<DischargePlan>()
  for index, turn in turns {
    arrived = aboard - if lossy.has(:at_sea) { Int(turn.at_sea) } else { 0 }
    spilled = if lossy.has(:discharge) { Int(turn.at_berth) } else { 0 }
    taken = if index == 2 { arrived - spilled } else { turn.bill }
    aboard = arrived - spilled - taken
    discharges.push(DischargePlan {
      ship: Levels { low: aboard, high: arrived },
      outturns: Map.of_pairs([(Receiver.all[index], Liters(taken))]),
    })
  }

  Plan { loads: [load], discharges, bills: [turns[0].bill, turns[1].bill, turns[2].bill] }
}

test "nothing is payable if all that was lost is excluded, though the last is left short" (
  lossy: Set<Stage>,
  at_loading: u16,
  turns: [Turn; 3],
) {
  voyage = losing_only_at(lossy, at_loading, turns).voyage([lossy, lossy, lossy])
  expect Report(voyage, Bias {}, paid: []).receivers.map(item => item.payable_liters) == [0, 0, 0]
}
