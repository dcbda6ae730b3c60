// The harm that doubts are there to stop: a slip in the entries that moves a figure far, unnoticed.
import /src/main { with_server }
import /src/rules/contract { BillLiters, Parcel }
import /src/rules/samples { gauged, parcel }
import ./helpers/replies { payable, warning_codes }
import ./helpers/requests {
  SentTerms, accepting, discharge, discharge_into, enter, loading, set_up, to,
}
import ./helpers/sample_voyages { Receiver }

with main

type Portion = Int where 1 <= it <= 1_000_000

// What really happened at one discharge. `lost` left the ship, and didn't come ashore.
data Stop { receiver: Receiver, taken: Portion, lost: u16 }
data Truth { stops: List<Stop> } where 2 <= stops.size <= 4

fn Truth.loaded(self) -> Int { @stops.sum(stop => stop.taken + stop.lost) }

fn Truth.parcels(self) -> List<Parcel> {
  Receiver.all.filter_map(receiver => {
    own = @stops.filter(stop => stop.receiver == receiver)
    if own.is_empty() { return none }
    parcel(receiver.name, own.sum(stop => stop.taken + stop.lost))
  })
}

fn Truth.payable(self) -> List<Int> {
  @parcels().map(item => {
    lost = @stops.filter(stop => stop.receiver.name == item.receiver).sum(stop => Int(stop.lost))
    max(lost - Int(item.bill_of_lading_liters).ceil_div(200), 0)
  })
}

// The tank of the stop at `listed_twice` is entered under each receiver.
fn Truth.surveys(self, listed_twice: Int? = none) -> List<Text> {
  var aboard = @loaded()
  var surveys: List<Text> = [loading(ship: aboard, shore: aboard)]
  for index, stop in @stops {
    left = aboard - stop.taken - stop.lost
    deliveries = @parcels()
      .filter(item => item.receiver == stop.receiver.name or index == listed_twice)
      .map(item => to(item.receiver, [gauged("T{index}", 0, stop.taken)]))
    surveys.push(discharge_into(aboard, left, deliveries))
    aboard = left
  }

  surveys
}

type Slip = last_call_left_out | call_twice(u8) | tank_twice(u8) | bill_mistyped(u8, BillLiters)

fn Truth.entered_with(self, slip: Slip) -> (List<Parcel>, List<Text>) {
  var parcels = @parcels(), surveys = @surveys()
  match slip {
    :last_call_left_out => _ = surveys.pop()
    :call_twice(pick) => {
      at = Int(pick) % surveys.size
      surveys.insert(at, surveys[at])
    }
    :tank_twice(pick) => surveys = @surveys(listed_twice: Int(pick) % @stops.size)
    :bill_mistyped(pick, liters) => parcels[Int(pick) % parcels.size].bill_of_lading_liters = liters
  }

  (parcels, surveys)
}

test "a slip stops the closing, or moves no receiver's figure by more than 1% of the cargo" (
  truth: Truth,
  slip: Slip,
) {
  with_server(() => {
    (desk, _) = set_up()
    right = enter(desk, SentTerms { parcels: truth.parcels() }, truth.surveys())

    // She may really have lost over 3% at a stop, so it takes another doubt to catch the slip.
    body = accepting(["large_difference"], "Hose burst")
    expect desk.post("{right}/close", body).status() == 204
    real = desk.get("{right}/report")
    is_large = truth.stops.any(stop => 97 * Int(stop.lost) > 3 * stop.taken)
    expect warning_codes(real) == if is_large { ["large_difference"] } else { [] }
    expect payable(real) == truth.payable()

    (parcels, surveys) = truth.entered_with(slip)
    wrong = enter(desk, SentTerms { reference: "V2", parcels }, surveys)
    closing = desk.post("{wrong}/close", body)
    if closing.status() == 422 { return }

    reported = desk.get("{wrong}/report")
    for i in 0..parcels.size {
      for at in ["receivers.{i}.payable_liters", "receivers.{i}.figures.shortage_liters"] {
        expect (reported.int_at(at) - real.int_at(at)).abs() <= truth.loaded().ceil_div(100)
      }
    }
  })
}

type Figure = shore_loaded | ship_took | ship_arrived | delivered

// Nothing was lost. 30,927 is the most that's within 3% of the larger figure.
test "a mistyped reading stops the closing, or shows no loss or gain of over 3%" {
  mistyped = each(Figure.all)
  liters = each(1, 100_000, 969_000, 970_000, 1_030_927, 1_030_928, 10_000_000)
  typed = Figure.all.map(figure => if figure == mistyped { liters } else { 1_000_000 })
  with_server(() => {
    (desk, _) = set_up()
    path = enter(desk, SentTerms {}, [
      loading(ship: typed[Int(Figure.ship_took)], shore: typed[Int(Figure.shore_loaded)]),
      discharge(ship: typed[Int(Figure.ship_arrived)], shore: typed[Int(Figure.delivered)]),
    ])
    if desk.post("{path}/close", "").status() == 422 { return }

    report = desk.get("{path}/report")
    expect payable(report)[0] <= 25_000
    for stage in ["loading", "at_sea", "discharge"] {
      expect report.int_at("overall.stages.{stage}").abs() <= 30_927
    }
  })
}
