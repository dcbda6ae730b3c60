// Looks in a complete voyage for signs of a slip in the entries. Each could also be true, so claims
// staff decide. The quantities are net standard liters, before any bias.
import json { Json }
import sql { Row }
import ./completion { CompleteVoyage, Transfer }
import ./reasons { Reason }
import ./survey { Call, Tank }
import ./tally { Cause }

// In the order that they're looked for.
pub type Code = repeated_readings | cargo_left_aboard | bills_differ_from_loaded | large_difference
pub Code is Json
pub Code is Row

pub data Repeat { tank: Text, calls: List<Int> }

// The two figures behind a difference, in the order that the oil was measured.
pub data Comparison { cause: Cause, call: Int, sent: Int, found: Int }

pub type Doubt =
  | repeated_readings(List<Repeat>)
  | cargo_left_aboard(left: Int, loaded: Int)
  | bills_differ_from_loaded(billed: Int, loaded: Int)
  | large_difference(List<Comparison>)

pub fn Doubt.code(self) -> Code {
  match self {
    :repeated_readings(_) => :repeated_readings
    :cargo_left_aboard(_, _) => :cargo_left_aboard
    :bills_differ_from_loaded(_, _) => :bills_differ_from_loaded
    :large_difference(_) => :large_difference
  }
}

pub fn find(voyage: CompleteVoyage) -> List<Doubt> {
  claim result.map(doubt => doubt.code()) == codes_of(voyage)

  var found = List<Doubt>()
  loaded = voyage.shore_loaded()

  repeats = repeats_in(voyage.transfers)
  if not repeats.is_empty() { found.push(:repeated_readings(repeats)) }

  left = voyage.calls[voyage.calls.size - 1].ship_after_liters - voyage.calls[0].ship_before_liters
  if is_over_one_percent(left, loaded) { found.push(:cargo_left_aboard(left, loaded)) }

  billed = voyage.parcels.sum(parcel => Int(parcel.bill_of_lading_liters))
  if is_over_one_percent((billed - loaded).abs(), loaded) {
    found.push(:bills_differ_from_loaded(billed, loaded))
  }

  large = large_differences(voyage.calls)
  if not large.is_empty() { found.push(:large_difference(large)) }

  found
}

// In order of first appearance.
fn repeats_in(transfers: [Transfer]) -> List<Repeat> {
  claim result.is_empty() == not has_repeat(transfers)

  repeated = repeated_tanks(transfers)
  by_tank = transfers.filter(item => repeated.has(item.tank)).group_by(item => item.tank)
  by_tank.map((tank, listings) => {
    var calls = listings.map(item => item.call)
    calls.dedup()
    Repeat { tank: tank.name, calls }
  })
}

fn repeated_tanks(transfers: [Transfer]) -> Set<Tank> {
  claim every tank: Tank { result.has(tank) == is_repeated(tank, transfers) }

  var seen = Set<Tank>(), repeated = Set<Tank>()
  for at, item in transfers {
    invariant every tank: Tank {
      seen.has(tank) == any earlier in 0..at { transfers[earlier].tank == tank }
    }

    if not seen.add(item.tank) { repeated.add(item.tank) }
  }

  repeated
}

fn is_over_one_percent(liters: Int, loaded: Int) -> Bool { liters * 100 > loaded }

fn large_differences(calls: [Call]) -> List<Comparison> {
  claim result.is_empty() == not any i in 0..calls.size { has_large_difference_at(i, calls) }

  var large = List<Comparison>()
  for index in 0..calls.size {
    large.append(comparisons_at(index, calls).filter(item => item.is_large()))
  }

  large
}

// The passage to a call, unless it's the first, and then the transfer there.
fn comparisons_at(index: Int, calls: [Call]) -> List<Comparison> {
  (here, call) = (calls[index], index + 1)
  taken = here.ship_after_liters - here.ship_before_liters
  transfer = match here.kind {
    :loading => Comparison { cause: :shore_to_ship, call, sent: here.loaded_liters, found: taken }
    :discharge => Comparison {
      cause: :ship_to_shore,
      call,
      sent: -taken,
      found: here.received_liters,
    }
  }

  if index == 0 { return [transfer] }
  sailed = calls[index - 1].ship_after_liters
  [Comparison { cause: :passage, call, sent: sailed, found: here.ship_before_liters }, transfer]
}

fn Comparison.is_large(self) -> Bool { (@sent - @found).abs() * 100 > max(@sent, @found) * 3 }

// What claims staff may send as they close a voyage.
pub data Acceptance { accept: List<Code> = [], reason: Reason }
pub Acceptance is Json
pub Acceptance is Row

// Fails with the first Doubt that isn't accepted. If there's any doubt, it returns the acceptance
// to keep, which names just those that arose.
pub fn check_accepted(voyage: CompleteVoyage, acceptance: Acceptance?) -> Acceptance? {
  claim succeeds == every code: Code {
    if arises(code, voyage) { is_accepted(code, acceptance) }
  }

  claim if succeeds {
    result?.reason == if codes_of(voyage).is_empty() { none } else { acceptance?.reason }
  }

  claim if succeeds and result is some(kept) { kept.accept == codes_of(voyage) }

  found = find(voyage)
  accepted = acceptance?.accept else []
  if found.first_where(doubt => not accepted.has(doubt.code())) is some(doubt) { fail doubt }
  if found.is_empty() { return none }
  Acceptance { accept: found.map(doubt => doubt.code()), reason: try acceptance?.reason }
}

// ## Terms for the claims

pub spec fn codes_of(voyage: CompleteVoyage) -> [Code] {
  Code.all.filter(code => arises(code, voyage))
}

spec fn arises(code: Code, voyage: CompleteVoyage) -> Bool {
  loaded = voyage.calls.sum(call => call.loaded_liters)
  match code {
    :repeated_readings => has_repeat(voyage.transfers)
    :cargo_left_aboard => {
      at_first = voyage.calls.first()?.ship_before_liters else 0
      at_last = voyage.calls.last()?.ship_after_liters else 0
      100 * (at_last - at_first) > loaded
    }
    :bills_differ_from_loaded => {
      billed = voyage.parcels.sum(parcel => Int(parcel.bill_of_lading_liters))
      not 99 * loaded <= 100 * billed <= 101 * loaded
    }
    :large_difference => any i in 0..voyage.calls.size { has_large_difference_at(i, voyage.calls) }
  }
}

// It may be in the transfer at the call with this index, or on the passage to it.
spec fn has_large_difference_at(index: Int, calls: [Call]) -> Bool {
  call = calls.get(index) else return false
  ship_gain = call.ship_after_liters - call.ship_before_liters
  (call.kind == :loading and is_large_difference(call.loaded_liters, ship_gain))
    or (call.kind == :discharge and is_large_difference(-ship_gain, call.received_liters))
    or (index > 0
      and is_large_difference(calls[index - 1].ship_after_liters, call.ship_before_liters))
}

spec fn is_large_difference(one: Int, other: Int) -> Bool {
  100 * min(one, other) < 97 * max(one, other)
}

spec fn is_repeated(tank: Tank, transfers: [Transfer]) -> Bool {
  any later in 0..transfers.size {
    transfers[later].tank == tank and any earlier in 0..later { transfers[earlier].tank == tank }
  }
}

spec fn has_repeat(transfers: [Transfer]) -> Bool {
  any later in 0..transfers.size {
    any earlier in 0..later { transfers[earlier].tank == transfers[later].tank }
  }
}

pub spec fn is_accepted(code: Code, acceptance: Acceptance?) -> Bool {
  acceptance is some(given) and given.accept.has(code)
}
