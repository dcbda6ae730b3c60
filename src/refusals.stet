// Tells a caller why the rules refused their surveys or their payment.
import error
import json
import server/http
import ./rules/completion { Gap }
import ./rules/doubts { Comparison, Doubt, Repeat }
import ./rules/settlement { Objection }
import ./rules/survey { Flaw }

// Runs `work`, and turns a Flaw, a Gap, a Doubt or an Objection into a 422.
pub fn explain<T>(work: fn() -> T fails Flaw | Gap | Doubt | Objection | error.Error) -> T {
  work() catch e {
    fail match e {
      Flaw(flaw) => of_flaw(flaw)
      Gap(gap) => of_gap(gap)
      Doubt(doubt) => of_doubt(doubt)
      Objection(objection) => of_objection(objection)
      error.Error(other) => other
    }
  }
}

fn of_flaw(flaw: Flaw) -> error.Error {
  match flaw {
    :outside_table(celsius) =>
      error.new(422, "the voyage's table doesn't cover {celsius} °C", code: "outside_table")
    :ship_moved_wrong_way => error.new(
      422,
      "the ship has to gain cargo at a loading, and can't gain any at a discharge",
      code: "ship_moved_wrong_way",
    )
    :shore_moved_wrong_way => error.new(
      422,
      "the shore has to lose cargo at a loading, and can't lose any at a discharge",
      code: "shore_moved_wrong_way",
    )
  }
}

fn of_gap(gap: Gap) -> error.Error {
  match gap {
    :missing_call(call) => error.new(422, "call {call} has no survey", code: "missing_call")
    :starts_with_discharge =>
      error.new(422, "call 1 has to be a loading", code: "starts_with_discharge")
    :loading_after_discharge(call) =>
      error.new(422, "call {call} loads after a discharge", code: "loading_after_discharge")
    :different_tanks(call) => error.new(
      422,
      "call {call} doesn't list the same ship's tanks as call 1",
      code: "different_tanks",
    )
    :unknown_receiver(call) => error.new(
      422,
      "call {call} delivers to a receiver who has no parcel",
      code: "unknown_receiver",
    )
    :no_delivery(parcel) => error.new(422, "parcel {parcel} has no delivery", code: "no_delivery")
  }
}

fn of_objection(objection: Objection) -> error.Error {
  match objection {
    :above_offer(offer) =>
      error.new(422, "the payment is above the offer of {offer} liters", code: "above_offer")
    :reason_needed => error.new(
      422,
      "a payment needs a reason if it's below the offer, or the report has a warning",
      code: "reason_needed",
    )
  }
}

// ## Doubts

fn of_doubt(doubt: Doubt) -> error.Error {
  match doubt {
    :repeated_readings(repeats) => with_full_message(
      error.new(422, "a shore tank's readings are repeated", code: "repeated_readings"),
      describe_repeats(repeats),
    )
    :cargo_left_aboard(left, loaded) => error.new(
      422,
      "{left} liters were left aboard, which is more than 1% of the {loaded} that were loaded",
      code: "cargo_left_aboard",
    )
    :bills_differ_from_loaded(billed, loaded) => error.new(
      422,
      "the bills total {billed} liters, which is more than 1% from the {loaded} that were loaded",
      code: "bills_differ_from_loaded",
    )
    :large_difference(large) => with_full_message(
      error.new(422, "two figures are more than 3% apart", code: "large_difference"),
      describe_large_differences(large),
    )
  }
}

const most_tanks_named = 20

fn describe_repeats(repeats: [Repeat]) -> Text {
  var parts = repeats.first_items(most_tanks_named).map(item => {
    calls = list_calls(item.calls)
    "shore tank {item.tank} is listed more than once with the same readings, at {calls}"
  })

  unnamed = repeats.size - parts.size
  if unnamed > 0 {
    parts.push("and {unnamed} more {if unnamed == 1 { "tank" } else { "tanks" }}")
  }

  parts.join("; ")
}

fn list_calls(calls: [Int]) -> Text {
  numbers = calls.map(call => "{call}")
  last = numbers.size - 1
  if last == 0 { return "call {numbers[0]}" }
  "calls {numbers[..last].join(", ")} and {numbers[last]}"
}

fn describe_large_differences(large: [Comparison]) -> Text {
  parts = large.map(item => {
    "{item.cause.name} at call {item.call}, {item.sent} and {item.found} liters"
  })

  "these figures are more than 3% apart: {parts.join("; ")}"
}

// ## Messages that an error can't hold
// An error's own message is logged, so it takes numbers but no text that's made at run time, such
// as a tank's name or a joined list. The library keeps a sentence's values out of the log, so the
// full message travels as the one value of a sentence. The sentence itself is never filled in.

fn with_full_message(summary: error.Error, message: Text) -> error.Error {
  error.with_sentence(summary, `{message}`, [("message", message)])
}

// A route that can refuse a Doubt needs this for its errors, or its caller gets only the summary.
pub fn respond(request: http.Request, failure: error.Error) -> http.Response {
  some((_, [("message", message)])) =
    failure.sentence() else return http.json_errors(request, failure)
  body = json.object().text("error", message).text("code", failure.client_code()).finish()
  http.json(failure.status, body)
}
