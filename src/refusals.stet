// Tells a caller why the rules refused their surveys.
import error
import ./rules/completion { Gap }
import ./rules/doubts { Doubt }
import ./rules/survey { Flaw }

// Runs `work`, and turns a Flaw, a Gap or a Doubt into a 422.
pub fn explain<T>(work: fn() -> T fails Flaw | Gap | Doubt | error.Error) -> T {
  work() catch e {
    fail match e {
      Flaw(flaw) => of_flaw(flaw)
      Gap(gap) => of_gap(gap)
      Doubt(doubt) => of_doubt(doubt)
      error.Error(other) => other
    }
  }
}

fn of_flaw(flaw: Flaw) -> error.Error {
  match flaw {
    :outside_table(celsius) =>
      error.new(422, "the voyage's table doesn't cover {celsius} °C", code: "outside_table")
    :ship_moved_wrong_way => error.new(
      422,
      "the ship has to gain cargo at a loading, and can't gain any at a discharge",
      code: "ship_moved_wrong_way",
    )
    :shore_moved_wrong_way => error.new(
      422,
      "the shore has to lose cargo at a loading, and can't lose any at a discharge",
      code: "shore_moved_wrong_way",
    )
  }
}

fn of_gap(gap: Gap) -> error.Error {
  match gap {
    :missing_call(call) => error.new(422, "call {call} has no survey", code: "missing_call")
    :starts_with_discharge =>
      error.new(422, "call 1 has to be a loading", code: "starts_with_discharge")
    :loading_after_discharge(call) =>
      error.new(422, "call {call} loads after a discharge", code: "loading_after_discharge")
    :different_tanks(call) => error.new(
      422,
      "call {call} doesn't list the same ship's tanks as call 1",
      code: "different_tanks",
    )
    :unknown_receiver(call) => error.new(
      422,
      "call {call} delivers to a receiver who has no parcel",
      code: "unknown_receiver",
    )
    :no_delivery(parcel) => error.new(422, "parcel {parcel} has no delivery", code: "no_delivery")
  }
}

fn of_doubt(doubt: Doubt) -> error.Error {
  match doubt {
    :cargo_left_aboard(left, loaded) => error.new(
      422,
      "{left} liters were left aboard, which is more than 1% of the {loaded} that were loaded",
      code: "cargo_left_aboard",
    )
  }
}
