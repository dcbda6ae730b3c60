// What claims staff are told about a voyage, with all that supports it.
import json { Json }
import sql { Row }
import ./balance { Balance, Cause, Difference, Stage, Stages, listed }
import ./bias { Bias }
import ./completion { CompleteVoyage }
import ./contract { Parcel }
import ./exposure
import ./receivers
import ./stages
import ./survey { Call }

pub data Figures {
  loaded_liters: Int,
  received_liters: Int,
  shortage_liters: Int,
  stages: Stages,
  differences: List<Difference>,
}

pub data Recommendation {
  parcel: Parcel,
  figures: Figures,
  excluded_liters: Int,  // It's negative if the excluded stages come to a gain.
  allowance_liters: Int,
  payable_liters: Int,
  paid_liters: Int,
  balance_liters: Int,  // It's negative if they were overpaid.
} where balance_liters == payable_liters - paid_liters

// What a receiver was paid on claims that are settled, and haven't since been voided.
pub data Paid { receiver: Text, liters: Int }
pub Paid is Row

pub data Report { overall: Figures, receivers: List<Recommendation>, bias: Bias, calls: List<Call> }
pub Report is Json

pub fn Report.new(voyage: CompleteVoyage, ship_bias: Bias, paid: [Paid]) -> Report {
  // The voyage's figures are those that its calls show, with the bias that's reported.
  claim result.calls == voyage.calls and result.bias == ship_bias
  claim result.overall.loaded_liters == voyage.calls.sum(call => call.loaded_liters)
  claim result.overall.received_liters == voyage.calls.sum(call => call.received_liters)
  claim stages.are_measured(result.overall.stages, voyage.calls, ship_bias)
  claim every cause: Cause, number: Int {
    listed(result.overall.differences, cause, number)
      == stages.measured(voyage.calls, ship_bias, cause, number)
  }

  claim result.overall.add_up()

  claim result.receivers.size == voyage.parcels.size
  claim every i in 0..voyage.parcels.size { result.receivers[i].parcel == voyage.parcels[i] }
  claim every item in result.receivers {
    item.figures.add_up()
      and item.shows_allowance()
      and item.respects_allowance()
      and item.pays_exactly(result.overall.stages)
  }

  claim every item in result.receivers {
    item.shows_excluded(result.overall.stages) and item.respects_exclusions()
  }

  claim every item in result.receivers { item.is_not_paid_for_excluded(result.overall.stages) }

  // Each is charged with their own payments, and nobody else's.
  claim every item in result.receivers { item.shows_balance(paid) }

  // Each has their own deliveries, and their share of what was loaded and of each difference.
  claim every item in result.receivers {
    item.is_fair_part_of(result.overall, voyage.calls, voyage.parcels)
  }

  // The receivers' figures add up to the voyage's.
  claim result.receivers.sum(item => item.figures.loaded_liters) == result.overall.loaded_liters
  claim result.receivers.sum(item => item.figures.received_liters) == result.overall.received_liters
  claim result.receivers.sum(item => item.figures.stages.loading) == result.overall.stages.loading
  claim result.receivers.sum(item => item.figures.stages.at_sea) == result.overall.stages.at_sea
  claim result.receivers.sum(item => item.figures.stages.discharge)
    == result.overall.stages.discharge
  claim every cause: Cause, number: Int {
    if cause != :other_receivers {
      result.receivers.sum(item => listed(item.figures.differences, cause, number))
        == listed(result.overall.differences, cause, number)
    }
  }

  cargo = stages.divide(voyage.calls, ship_bias)
  parts = receivers.apportion(cargo, voyage.calls, voyage.parcels)
  Report {
    overall: figures_of(cargo),
    receivers: recommend_all(voyage.parcels, parts, cargo.stages, paid),
    bias: ship_bias,
    calls: voyage.calls,
  }
}

// The bias moves a shortage between stages, which changes a payment only if a stage is excluded.
pub fn Report.rests_on_history(self) -> Bool {
  @receivers.any(item => not item.parcel.excluded_stages.is_empty())
}

spec fn Figures.add_up(self) -> Bool {
  @shortage_liters == @loaded_liters - @received_liters
    and @shortage_liters == @stages.loading + @stages.at_sea + @stages.discharge
    and @stages.loading == balance.liters_at(@differences, :loading)
    and @stages.at_sea == balance.liters_at(@differences, :at_sea)
    and @stages.discharge == balance.liters_at(@differences, :discharge)
}

spec fn Recommendation.is_fair_part_of(
  self,
  overall: Figures,
  calls: [Call],
  parcels: [Parcel],
) -> Bool {
  @figures.received_liters == exposure.delivered(@parcel, calls)
    and exposure.is_loaded_fairly(@figures.loaded_liters, overall.loaded_liters, @parcel, parcels)
    and exposure.bears_all_fairly(
      @figures.differences, overall.differences, @parcel, parcels, calls,
    )
}

// It's the contract's percentage of the bill of lading, rounded up to a whole liter.
spec fn Recommendation.shows_allowance(self) -> Bool {
  exact = @parcel.bill_of_lading_liters * @parcel.allowance_percent.units
  (@allowance_liters - 1) * 100_000 < exact <= @allowance_liters * 100_000
}

spec fn Recommendation.respects_allowance(self) -> Bool {
  0 <= @payable_liters <= max(@figures.shortage_liters - @allowance_liters, 0)
}

// What's lost at the stages that the contract excludes, or else at the others.
spec fn Recommendation.lost_at(self, are_excluded: Bool) -> Int {
  listed_stages = @parcel.excluded_stages
  (if listed_stages.has(:loading) == are_excluded { @figures.stages.loading } else { 0 })
    + (if listed_stages.has(:at_sea) == are_excluded { @figures.stages.at_sea } else { 0 })
    + (if listed_stages.has(:discharge) == are_excluded { @figures.stages.discharge } else { 0 })
}

// The part of their loss to other receivers that those lost at the stages that are excluded here.
spec fn Recommendation.passed_on(self, overall: Stages) -> Int {
  own = @lost_to_others()
  theirs = @excluded_from(overall) - @lost_at(are_excluded: true)
  if @parcel.excluded_stages.has(:discharge) or own < 0 or theirs < 0 {
    0
  } else {
    min(own, theirs)
  }
}

spec fn Recommendation.shows_excluded(self, overall: Stages) -> Bool {
  @excluded_liters == @lost_at(are_excluded: true) + @passed_on(overall)
}

// Each liter that's payable was lost at a stage for which the carrier answers.
spec fn Recommendation.respects_exclusions(self) -> Bool {
  @payable_liters <= max(@lost_at(are_excluded: false) - @allowance_liters, 0)
}

spec fn Recommendation.lost_to_others(self) -> Int {
  @figures.differences.sum(item => if item.cause == :other_receivers { item.liters } else { 0 })
}

// What the whole voyage lost at the stages that this contract excludes.
spec fn Recommendation.excluded_from(self, overall: Stages) -> Int {
  listed_stages = @parcel.excluded_stages
  (if listed_stages.has(:loading) { overall.loading } else { 0 })
    + (if listed_stages.has(:at_sea) { overall.at_sea } else { 0 })
    + (if listed_stages.has(:discharge) { overall.discharge } else { 0 })
}

// A receiver may be left short by all that the voyage lost at the stages that they exclude. They're
// still paid only for their share of what she lost at the others.
spec fn Recommendation.is_not_paid_for_excluded(self, overall: Stages) -> Bool {
  left_to_them = if @parcel.excluded_stages.has(:discharge) { 0 } else { @lost_to_others() }
  share = @lost_at(are_excluded: false) - left_to_them
  @figures.shortage_liters > share + @excluded_from(overall)
    or @payable_liters <= max(share - @allowance_liters, 0)
}

spec fn Recommendation.pays_exactly(self, overall: Stages) -> Bool {
  bill = @parcel.bill_of_lading_liters
  short = min(@figures.loaded_liters, bill) - @figures.received_liters
  loss = min(@lost_at(are_excluded: false) - @passed_on(overall), short)
  beyond = (loss * 100_000 - bill * @parcel.allowance_percent.units).floor_div(100_000)
  @payable_liters == max(beyond, 0)
}

spec fn Recommendation.shows_balance(self, paid: [Paid]) -> Bool {
  own = paid.sum(item => if item.receiver == @parcel.receiver { item.liters } else { 0 })
  @paid_liters == own and @balance_liters == @payable_liters - own
}

fn figures_of(part: Balance) -> Figures {
  Figures {
    loaded_liters: part.loaded,
    received_liters: part.received,
    shortage_liters: part.shortage(),
    stages: part.stages,
    differences: part.differences,
  }
}

fn recommend_all(
  parcels: [Parcel],
  parts: [Balance],
  overall: Stages,
  paid: [Paid],
) -> List<Recommendation> {
  // These are quick to prove here, away from all that's known of the voyage.
  claim result.sum(item => item.figures.loaded_liters) == parts.sum(part => part.loaded)
  claim result.sum(item => item.figures.received_liters) == parts.sum(part => part.received)
  claim result.sum(item => item.figures.stages.loading) == parts.sum(part => part.stages.loading)
  claim result.sum(item => item.figures.stages.at_sea) == parts.sum(part => part.stages.at_sea)
  claim result.sum(item => item.figures.stages.discharge)
    == parts.sum(part => part.stages.discharge)
  claim every cause: Cause, number: Int {
    result.sum(item => listed(item.figures.differences, cause, number))
      == parts.sum(part => listed(part.differences, cause, number))
  }

  List.filled_by(parts.size, i => recommend(parcels[i], parts[i], overall, paid))
}

fn recommend(parcel: Parcel, part: Balance, overall: Stages, paid: [Paid]) -> Recommendation {
  claim result.shows_excluded(overall) and result.shows_balance(paid)
  claim if part.adds_up() { result.pays_exactly(overall) }

  excluded_liters = parcel.excluded_liters(part.stages, overall, part.to_others())
  payable_liters = parcel.payable_liters(part.loaded, part.received, excluded_liters)
  paid_liters = paid.filter(item => item.receiver == parcel.receiver).sum(item => item.liters)
  Recommendation {
    parcel,
    figures: figures_of(part),
    excluded_liters,
    allowance_liters: parcel.allowance_liters(),
    payable_liters,
    paid_liters,
    balance_liters: payable_liters - paid_liters,
  }
}
