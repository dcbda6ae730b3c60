// Divides the gap between what was loaded and what was received among the stages of a voyage.
import ./balance { Balance }
import ./bias { Bias }
import ./survey { Call }

// Each of the ship's figures is corrected and rounded before any is subtracted from another. So it
// ends one difference and begins the next as the same number, and no remainder is left over.
pub fn divide(calls: [Call], ship_bias: Bias) -> Balance {
  require not calls.is_empty()

  claim result.adds_up()

  // The overall difference comes from the shore's readings alone, whatever the bias is.
  claim result.loaded == calls.sum(call => call.loaded_liters)
  claim result.received == calls.sum(call => call.received_liters)

  var cargo =
    Balance(calls.sum(call => call.loaded_liters), calls.sum(call => call.received_liters))
  aboard_at_first = ship_bias.correct(calls[0].ship_before_liters)
  var aboard = aboard_at_first

  for index, call in calls {
    // All that's been loaded is ashore again, still aboard, or recorded as a difference.
    invariant calls[..index].sum(done => done.loaded_liters)
      == calls[..index].sum(done => done.received_liters)
        + aboard
        - aboard_at_first
        + cargo.stages.loading
        + cargo.stages.at_sea
        + cargo.stages.discharge

    number = index + 1
    on_arrival = ship_bias.correct(call.ship_before_liters)
    cargo.record(:passage, number, aboard - on_arrival)

    aboard = ship_bias.correct(call.ship_after_liters)
    expected = on_arrival + call.loaded_liters - call.received_liters
    cause: balance.Cause = match call.kind {
      :loading => :shore_to_ship
      :discharge => :ship_to_shore
    }

    cargo.record(cause, number, expected - aboard)
  }

  cargo.record(:residue, calls.size, aboard - aboard_at_first)
  cargo
}
