// These run on generated voyages, whose readings needn't agree with each other at all.
import ./bias { BiasFactor }
import ./completion { NumberedSurvey }
import ./contract { BillLiters }
import ./gauging { Liters }
import ./samples { crude, one_tank, parcel }
import ./survey { Delivery, Discharge, Loading, Survey }

type Receiver = acme | borealis | cygnus  // With only three, they often call at several ports.

data Levels { low: Liters, high: Liters } where low <= high
type Transfer = Levels where it.low < it.high

data LoadPlan { ship: Transfer, shore: BillLiters }
data DischargePlan { ship: Levels, outturns: Map<Receiver, Liters> } where outturns.size > 0

data Plan { loads: List<LoadPlan>, discharges: List<DischargePlan>, bills: [BillLiters; 3] }
  where loads.size > 0 and discharges.size > 0

fn Plan.voyage(self) -> CompleteVoyage {
  loads = @loads.map(load => Survey.loading(Loading {
    port: "Sullom Voe",
    ship: one_tank(load.ship.low, load.ship.high),
    shore: one_tank(load.shore, 0),
  }))

  discharges = @discharges.map(stop => Survey.discharge(Discharge {
    port: "Rotterdam",
    ship: one_tank(stop.ship.high, stop.ship.low),
    deliveries: stop.outturns.map((to, liters) => Delivery {
      receiver: to.name,
      shore: one_tank(0, liters),
    }),
  }))

  surveys = loads + discharges
  numbered = List.filled_by(surveys.size, i => NumberedSurvey { number: i + 1, survey: surveys[i] })
  served = Receiver.all.filter(to => @discharges.any(stop => stop.outturns.has(to)))
  completion.check_voyage(numbered, crude, served.map(to => parcel(to.name, @bills[Int(to)])))
}

// The textbook's way, from the voyage's totals and not call by call.
fn Plan.model(self, factor: BiasFactor?) -> Stages {
  units = factor?.units else 10_000
  taken_on = @loads.sum(load => unbiased(load.ship.high, units) - unbiased(load.ship.low, units))
  pumped = @discharges.sum(stop => unbiased(stop.ship.high, units) - unbiased(stop.ship.low, units))
  left = unbiased(@discharges[@discharges.size - 1].ship.low, units)
  residue = left - unbiased(@loads[0].ship.low, units)
  Stages {
    loading: @loads.sum(load => load.shore) - taken_on,
    at_sea: taken_on - pumped - residue,
    discharge: pumped + residue - @discharges.sum(stop => stop.outturns.values().sum()),
  }
}

fn unbiased(liters: Int, units: Int) -> Int { (liters * 20_000 + units) / (units * 2) }

test "the stages agree with a plain model" (plan: Plan, factor: BiasFactor?) {
  expect Report(plan.voyage(), Bias { factor }).overall.stages == plan.model(factor)
}

test "the receivers' figures add up to the voyage's" (plan: Plan, factor: BiasFactor?) {
  report = Report(plan.voyage(), Bias { factor })
  parts = report.receivers.map(item => item.figures)
  expect parts.sum(part => part.loaded_liters) == plan.loads.sum(load => load.shore)
  expect parts.sum(part => part.shortage_liters) == report.overall.shortage_liters
  expect report.overall.stages == Stages {
    loading: parts.sum(part => part.stages.loading),
    at_sea: parts.sum(part => part.stages.at_sea),
    discharge: parts.sum(part => part.stages.discharge),
  }
}

test "a receiver is credited with their own deliveries, and bears nothing after the last" (
  plan: Plan,
) {
  for item in Report(plan.voyage(), Bias {}).receivers {
    to = Receiver.from_name(item.parcel.receiver) else panic("the plan named them")
    expect item.figures.received_liters
      == plan.discharges.filter_map(stop => stop.outturns.get(to)).sum()

    last =
      plan.discharges.find_last_where(stop => stop.outturns.has(to)) else panic("they were served")
    expect item.figures.differences.all(difference => difference.call <= plan.loads.size + last + 1)
  }
}

test "the bias never changes what's payable" (plan: Plan, factor: BiasFactor) {
  corrected = Report(plan.voyage(), Bias { factor }).receivers
  uncorrected = Report(plan.voyage(), Bias {}).receivers
  expect corrected.map(item => item.payable_liters) == uncorrected.map(item => item.payable_liters)
}
