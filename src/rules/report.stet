// What claims staff are told about a voyage, with all that supports it.
import json { Json }
import sql { Row }
import ./bias { Bias }
import ./completion { CompleteVoyage }
import ./contract { Parcel }
import ./entitlement { counted_part, counted_to_others, excluded_part }
import ./exposure
import ./receivers
import ./stages
import ./survey { Call }
import ./tally { Cause, Difference, Stage, Stages, Tally, listed }

pub data Figures {
  loaded_liters: Int,
  received_liters: Int,
  shortage_liters: Int,
  stages: Stages,
  differences: List<Difference>,
}

pub data Recommendation {
  parcel: Parcel,
  figures: Figures,
  excluded_liters: Int,  // It's negative if the excluded stages come to a gain.
  allowance_liters: Int,
  payable_liters: Int,
  paid_liters: Int,
  balance_liters: Int,  // It's negative if they were overpaid.
} where balance_liters == payable_liters - paid_liters

// What a receiver was paid on claims that are settled, and haven't since been voided.
pub data Paid { receiver: Text, liters: Int }
pub Paid is Row

pub data Report { overall: Figures, receivers: List<Recommendation>, bias: Bias, calls: List<Call> }
pub Report is Json

pub fn Report.new(voyage: CompleteVoyage, ship_bias: Bias, paid: [Paid]) -> Report {
  // The voyage's figures are those that its calls show, with the bias that's reported.
  claim result.calls == voyage.calls and result.bias == ship_bias
  claim result.overall.loaded_liters == voyage.calls.sum(call => call.loaded_liters)
  claim result.overall.received_liters == voyage.calls.sum(call => call.received_liters)
  claim stages.are_measured(result.overall.stages, voyage.calls, ship_bias)
  claim every cause: Cause, number: Int {
    listed(result.overall.differences, cause, number)
      == stages.measured(voyage.calls, ship_bias, cause, number)
  }

  // There's one recommendation for each parcel, in order.
  claim result.receivers.size == voyage.parcels.size
  claim every i in 0..voyage.parcels.size { result.receivers[i].parcel == voyage.parcels[i] }

  // The stages add up to the shortage, for the voyage and for each receiver.
  claim result.overall.add_up()
  claim every item in result.receivers { item.figures.add_up() }

  // Each has their own deliveries, and their share of what was loaded and of each difference.
  claim every item in result.receivers {
    item.is_fair_part_of(result.overall, voyage.calls, voyage.parcels)
  }

  // The receivers' figures add up to the voyage's.
  claim result.receivers.sum(item => item.figures.loaded_liters) == result.overall.loaded_liters
  claim result.receivers.sum(item => item.figures.received_liters) == result.overall.received_liters
  claim result.receivers.sum(item => item.figures.stages.loading) == result.overall.stages.loading
  claim result.receivers.sum(item => item.figures.stages.at_sea) == result.overall.stages.at_sea
  claim result.receivers.sum(item => item.figures.stages.discharge)
    == result.overall.stages.discharge
  claim every cause: Cause, number: Int {
    if cause != :other_receivers {
      result.receivers.sum(item => listed(item.figures.differences, cause, number))
        == listed(result.overall.differences, cause, number)
    }
  }

  // The allowance, what's excluded and what's payable are exactly as README.md has them.
  claim every item in result.receivers { item.follows_contract(result.overall.stages) }

  // The next three follow from that. They stay because each states a rule apart from the formula,
  // so a mistake that the formula shares with the code would break it.

  // Only loss beyond the allowance is payable.
  claim every item in result.receivers {
    0 <= item.payable_liters <= max(item.figures.shortage_liters - item.allowance_liters, 0)
  }

  // A loss at an excluded stage is never payable.
  claim every item in result.receivers {
    counted = counted_part(item.parcel, item.figures.stages)
    item.payable_liters <= max(counted - item.allowance_liters, 0)
  }

  // Nor is it when others pass it on. A receiver may be left short by all that the voyage lost at
  // the stages that they exclude, and is still paid only for their share of the rest.
  claim every item in result.receivers {
    counted = counted_part(item.parcel, item.figures.stages)
    share = counted - counted_to_others(item.parcel, item.figures)
    if item.figures.shortage_liters <= share + excluded_part(item.parcel, result.overall.stages) {
      item.payable_liters <= max(share - item.allowance_liters, 0)
    }
  }

  // Each is charged with their own payments, and nobody else's.
  claim every item in result.receivers { item.shows_balance(paid) }

  cargo = stages.divide(voyage.calls, ship_bias)
  parts = receivers.apportion(cargo, voyage.calls, voyage.parcels)
  Report {
    overall: figures_of(cargo),
    receivers: recommend_all(voyage.parcels, parts, cargo.stages, paid),
    bias: ship_bias,
    calls: voyage.calls,
  }
}

// The bias moves a shortage between stages, which changes a payment only if a stage is excluded.
pub fn Report.rests_on_history(self) -> Bool {
  @receivers.any(item => not item.parcel.excluded_stages.is_empty())
}

fn figures_of(part: Tally) -> Figures {
  Figures {
    loaded_liters: part.loaded,
    received_liters: part.received,
    shortage_liters: part.shortage(),
    stages: part.stages,
    differences: part.differences,
  }
}

fn recommend_all(
  parcels: [Parcel],
  parts: [Tally],
  overall: Stages,
  paid: [Paid],
) -> List<Recommendation> {
  // These are quick to prove here, away from all that's known of the voyage.
  claim result.sum(item => item.figures.loaded_liters) == parts.sum(part => part.loaded)
  claim result.sum(item => item.figures.received_liters) == parts.sum(part => part.received)
  claim result.sum(item => item.figures.stages.loading) == parts.sum(part => part.stages.loading)
  claim result.sum(item => item.figures.stages.at_sea) == parts.sum(part => part.stages.at_sea)
  claim result.sum(item => item.figures.stages.discharge)
    == parts.sum(part => part.stages.discharge)
  claim every cause: Cause, number: Int {
    result.sum(item => listed(item.figures.differences, cause, number))
      == parts.sum(part => listed(part.differences, cause, number))
  }

  List.filled_by(parts.size, i => recommend(parcels[i], parts[i], overall, paid))
}

fn recommend(parcel: Parcel, part: Tally, overall: Stages, paid: [Paid]) -> Recommendation {
  claim result.excluded_liters == entitlement.excluded(parcel, result.figures, overall)
  claim if part.adds_up() { result.follows_contract(overall) }
  claim result.shows_balance(paid)

  excluded_liters = parcel.excluded_liters(part.stages, overall, part.to_others())
  payable_liters = parcel.payable_liters(part.loaded, part.received, excluded_liters)
  paid_liters = paid.filter(item => item.receiver == parcel.receiver).sum(item => item.liters)
  Recommendation {
    parcel,
    figures: figures_of(part),
    excluded_liters,
    allowance_liters: parcel.allowance_liters(),
    payable_liters,
    paid_liters,
    balance_liters: payable_liters - paid_liters,
  }
}

// ## Terms for the claims

spec fn Figures.add_up(self) -> Bool {
  @shortage_liters == @loaded_liters - @received_liters
    and @shortage_liters == @stages.loading + @stages.at_sea + @stages.discharge
    and @stages.loading == tally.liters_at(@differences, :loading)
    and @stages.at_sea == tally.liters_at(@differences, :at_sea)
    and @stages.discharge == tally.liters_at(@differences, :discharge)
}

spec fn Recommendation.is_fair_part_of(
  self,
  overall: Figures,
  calls: [Call],
  parcels: [Parcel],
) -> Bool {
  @figures.received_liters == exposure.delivered(@parcel, calls)
    and exposure.is_loaded_fairly(@figures.loaded_liters, overall.loaded_liters, @parcel, parcels)
    and exposure.bears_all_fairly(
      @figures.differences, overall.differences, @parcel, parcels, calls,
    )
}

spec fn Recommendation.follows_contract(self, overall: Stages) -> Bool {
  entitlement.is_allowance(@allowance_liters, @parcel)
    and @excluded_liters == entitlement.excluded(@parcel, @figures, overall)
    and @payable_liters == entitlement.payable(@parcel, @figures, overall)
}

spec fn Recommendation.shows_balance(self, paid: [Paid]) -> Bool {
  own = paid.sum(item => if item.receiver == @parcel.receiver { item.liters } else { 0 })
  @paid_liters == own and @balance_liters == @payable_liters - own
}
