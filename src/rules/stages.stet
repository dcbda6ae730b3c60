// Divides the gap between what was loaded and what was received among the stages of a voyage.
import ./bias { Bias }
import ./survey { Call, Kind }
import ./tally { Cause, Stages, Tally, listed }

// Each of the ship's figures is corrected and rounded before any is subtracted from another. So it
// ends one difference and begins the next as the same number, and no remainder is left over.
pub fn divide(calls: [Call], ship_bias: Bias) -> Tally {
  require not calls.is_empty()

  claim result.adds_up()

  // The overall difference comes from the shore's readings alone, whatever the bias is.
  claim result.loaded == calls.sum(call => call.loaded_liters)
  claim result.received == calls.sum(call => call.received_liters)

  // Each difference is the one that the readings show, and so is each stage.
  claim every cause: Cause, number: Int {
    listed(result.differences, cause, number) == measured(calls, ship_bias, cause, number)
  }

  claim are_measured(result.stages, calls, ship_bias)
  claim tally.has_no_repeats(result.differences)

  var cargo = Tally(calls.sum(call => call.loaded_liters), calls.sum(call => call.received_liters))
  aboard_at_first = ship_bias.correct(calls[0].ship_before_liters)
  var aboard = aboard_at_first

  for index, call in calls {
    // All that's been loaded is ashore again, still aboard, or recorded as a difference.
    invariant calls[..index].sum(done => done.loaded_liters)
      == calls[..index].sum(done => done.received_liters)
        + aboard
        - aboard_at_first
        + cargo.stages.loading
        + cargo.stages.at_sea
        + cargo.stages.discharge

    invariant aboard
      == if index == 0 {
        aboard_at_first
      } else {
        ship_bias.unbiased(calls[index - 1].ship_after_liters)
      }

    invariant cargo.stages.discharge == lost_in_transfers(calls[..index], ship_bias, :discharge)
    invariant every cause: Cause, number: Int {
      listed(cargo.differences, cause, number)
        == if number <= index and cause != :residue {
          measured(calls, ship_bias, cause, number)
        } else {
          0
        }
    }

    number = index + 1
    on_arrival = ship_bias.correct(call.ship_before_liters)
    cargo.record(:passage, number, aboard - on_arrival)

    aboard = ship_bias.correct(call.ship_after_liters)
    expected = on_arrival + call.loaded_liters - call.received_liters
    cause: Cause = match call.kind {
      :loading => :shore_to_ship
      :discharge => :ship_to_shore
    }

    cargo.record(cause, number, expected - aboard)
  }

  cargo.record(:residue, calls.size, aboard - aboard_at_first)
  cargo
}

// README.md's table of stages: the difference that has this cause at the call with this number.
pub spec fn measured(calls: [Call], ship_bias: Bias, cause: Cause, number: Int) -> Int {
  if not 1 <= number <= calls.size { return 0 }

  call = calls[number - 1]
  match cause {
    :shore_to_ship => lost_in_transfer(call, ship_bias, :loading)
    :ship_to_shore => lost_in_transfer(call, ship_bias, :discharge)
    :passage => {
      if number == 1 { return 0 }
      ship_bias.unbiased(calls[number - 2].ship_after_liters)
        - ship_bias.unbiased(call.ship_before_liters)
    }
    :residue => {
      if number < calls.size { return 0 }
      ship_bias.unbiased(call.ship_after_liters) - ship_bias.unbiased(calls[0].ship_before_liters)
    }
    :other_receivers => 0
  }
}

// What's lost at sea is the rest of the shortage.
pub spec fn are_measured(stages: Stages, calls: [Call], ship_bias: Bias) -> Bool {
  stages.loading == lost_in_transfers(calls, ship_bias, :loading)
    and stages.discharge
      == lost_in_transfers(calls, ship_bias, :discharge)
        + measured(calls, ship_bias, :residue, calls.size)
}

// What the shore's tanks lost and the ship's didn't gain, or the reverse, at a call of this kind.
spec fn lost_in_transfer(call: Call, ship_bias: Bias, kind: Kind) -> Int {
  if call.kind != kind { return 0 }
  ship_gain =
    ship_bias.unbiased(call.ship_after_liters) - ship_bias.unbiased(call.ship_before_liters)
  call.loaded_liters - call.received_liters - ship_gain
}

spec fn lost_in_transfers(calls: [Call], ship_bias: Bias, kind: Kind) -> Int {
  calls.sum(call => lost_in_transfer(call, ship_bias, kind))
}
