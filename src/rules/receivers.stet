// Shares a cargo's differences among its receivers.
part proofs/receivers

import ./contract { Parcel }
import ./exposure
import ./survey { Call }
import ./tally { Cause, Difference, Stage, Tally, listed, liters_at }

type WholeLiters = Decimal(0)

// Returns a tally for each parcel, in the same order. The voyage has to be complete.
pub fn apportion(cargo: Tally, calls: [Call], parcels: [Parcel]) -> List<Tally> {
  proved require tally.has_no_repeats(cargo.differences)

  claim result.size == parcels.size
  claim every part in result { part.adds_up() }

  // Each receiver has their own deliveries, and their fair share of all the rest.
  claim have_own_totals(result, cargo.loaded, calls, parcels)
  claim are_fair(result, cargo.differences, calls, parcels)

  // No liter is counted twice or dropped.
  claim result.sum(part => part.loaded) == cargo.loaded
  claim result.sum(part => part.received) == cargo.received
  claim result.sum(part => part.stages.loading) == cargo.stages.loading
  claim result.sum(part => part.stages.at_sea) == cargo.stages.at_sea
  claim if cargo.adds_up() {
    result.sum(part => part.stages.discharge) == cargo.stages.discharge
  }

  claim are_all_shared(result, cargo.differences)

  var parts = start_tallies(cargo, calls, parcels)
  for index, difference in cargo.differences {
    invariant parts.sum(part => part.loaded) == cargo.loaded
    invariant borne(parts, :loading) == liters_at(cargo.differences[..index], :loading)
    invariant borne(parts, :at_sea) == liters_at(cargo.differences[..index], :at_sea)
    invariant have_own_totals(parts, cargo.loaded, calls, parcels)
    invariant are_fair(parts, cargo.differences[..index], calls, parcels)
    invariant are_all_shared(parts, cargo.differences[..index])

    shares = shares_of(difference, calls, parcels)
    spec before = parts
    charge(edit parts, difference, shares)
    proof stays_fair(before, parts, shares, cargo.differences[..index], difference, calls, parcels)
    prove cargo.differences[..index] + [difference] == cargo.differences[..index + 1]
  }

  record_other_receivers(edit parts, parcels.map(parcel => last_call(parcel, calls)))
  proof totals_add_up(parts)
  parts
}

spec fn have_own_totals(parts: [Tally], loaded: Int, calls: [Call], parcels: [Parcel]) -> Bool {
  parts.size == parcels.size and every i in 0..parcels.size {
    parts[i].received == exposure.delivered(parcels[i], calls)
      and exposure.is_loaded_fairly(parts[i].loaded, loaded, parcels[i], parcels)
  }
}

spec fn are_fair(parts: [Tally], cargo: [Difference], calls: [Call], parcels: [Parcel]) -> Bool {
  parts.size == parcels.size and every i in 0..parcels.size {
    exposure.bears_all_fairly(parts[i].differences, cargo, parcels[i], parcels, calls)
  }
}

spec fn are_all_shared(parts: [Tally], cargo: [Difference]) -> Bool {
  every cause: Cause, number: Int {
    if cause != :other_receivers {
      all_listed(parts, cause, number) == listed(cargo, cause, number)
    }
  }
}

fn start_tallies(cargo: Tally, calls: [Call], parcels: [Parcel]) -> List<Tally> {
  claim have_own_totals(result, cargo.loaded, calls, parcels)
  claim every part in result { part.differences.is_empty() }
  claim result.sum(part => part.loaded) == cargo.loaded
  claim result.sum(part => part.received) == cargo.received
  claim borne(result, :loading) == 0 and borne(result, :at_sea) == 0

  loaded = split(cargo.loaded, parcels.map(parcel => Int(parcel.bill_of_lading_liters)))
  var parts = List<Tally>()
  for index, parcel in parcels { parts.push(Tally(loaded[index], received(parcel, calls))) }
  if parts.sum(part => part.received) != cargo.received {
    panic("on a complete voyage, each delivery belongs to one parcel")
  }

  parts
}

fn charge(edit parts: List<Tally>, difference: Difference, shares: [Int]) {
  require shares.size == parts.size

  claim has_charged(old parts, parts, difference.cause.stage, shares.sum())
  claim has_recorded(old parts, parts, difference, shares)
  claim has_listed(old parts, parts, difference, shares.sum())

  for index, share in shares {
    invariant has_charged(old parts, parts, difference.cause.stage, shares[..index].sum())
    invariant has_listed(old parts, parts, difference, shares[..index].sum())

    parts[index].record(difference.cause, difference.call, share)
  }
}

// The cargo is commingled, so what one receiver was given beyond their part, the others lack.
fn record_other_receivers(edit parts: List<Tally>, last_calls: [Int]) {
  require last_calls.size == parts.size

  claim every part in parts { part.adds_up() }
  claim has_charged(old parts, parts, :discharge, 0)
  claim changes_only_other_receivers(old parts, parts)

  for index, call in last_calls {
    parts[index].record(:other_receivers, call, parts[index].unexplained())
  }
}

fn shares_of(difference: Difference, calls: [Call], parcels: [Parcel]) -> List<Int> {
  claim result.sum() == difference.liters and are_fair_shares(result, difference, calls, parcels)

  split(difference.liters, parcels.map(parcel => weight(parcel, difference, calls)))
}

// How many of a parcel's liters were exposed to a difference. A parcel that was there counts for at
// least one, so that somebody bears the difference even if nothing came ashore.
fn weight(parcel: Parcel, difference: Difference, calls: [Call]) -> Int {
  claim result == exposure.of(parcel, difference.cause, difference.call, calls)

  index = difference.call - 1
  match difference.cause {
    :shore_to_ship => parcel.bill_of_lading_liters
    :passage | :residue => {
      if last_call(parcel, calls) < difference.call { return 0 }
      max(parcel.bill_of_lading_liters - received(parcel, calls[..index]), 1)
    }
    :ship_to_shore => if outturn(parcel, calls[index]) is some(liters) { max(liters, 1) } else { 0 }
    :other_receivers => panic("a whole cargo has no other receivers")
  }
}

fn outturn(parcel: Parcel, call: Call) -> Int? {
  call.outturns.first_where(item => item.receiver == parcel.receiver)?.liters
}

fn received(parcel: Parcel, calls: [Call]) -> Int {
  claim result == exposure.delivered(parcel, calls)

  calls.sum(call => outturn(parcel, call) else 0)
}

// The number of the call at which the last of a parcel went ashore.
fn last_call(parcel: Parcel, calls: [Call]) -> Int {
  index = calls.find_last_where(call => outturn(parcel, call) is not none)
    else panic("on a complete voyage, each parcel has a delivery")
  index + 1
}

fn split(liters: Int, weights: [Int]) -> List<Int> {
  claim result.size == weights.size and result.sum() == liters
  claim every i in 0..weights.size {
    exposure.is_fair(result[i], liters, weights[i], weights.sum())
  }

  shares = WholeLiters.units(liters).split_by_weights(weights)
    else panic("on a complete voyage, some parcel is exposed to each difference")
  shares.map(share => share.units)
}
