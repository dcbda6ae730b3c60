// Who should bear each difference, as README.md's table of stages has it. Only claims use this, and
// it shares no code with the calculation in receivers.stet that they judge.
import ./contract { Parcel }
import ./survey { Call }
import ./tally { Cause, Difference, listed }

spec fn is_served(parcel: Parcel, call: Call) -> Bool {
  call.outturns.any(item => item.receiver == parcel.receiver)
}

// A survey lists a receiver only once.
spec fn delivered_at(parcel: Parcel, call: Call) -> Int {
  call.outturns.first_where(item => item.receiver == parcel.receiver)?.liters else 0
}

pub spec fn delivered(parcel: Parcel, calls: [Call]) -> Int {
  calls.sum(call => delivered_at(parcel, call))
}

// Whether any of the parcel goes ashore at the call with this number, or at a later one.
spec fn is_aboard(parcel: Parcel, number: Int, calls: [Call]) -> Bool {
  any i in 0..calls.size { i + 1 >= number and is_served(parcel, calls[i]) }
}

// A parcel's weight in the difference that has this cause, at the call with this number.
pub spec fn of(parcel: Parcel, cause: Cause, number: Int, calls: [Call]) -> Int {
  opaque

  claim result >= 0

  if cause == :shore_to_ship { return parcel.bill_of_lading_liters }
  if not 1 <= number <= calls.size { return 0 }

  if cause == :ship_to_shore {
    call = calls[number - 1]
    return if is_served(parcel, call) { max(delivered_at(parcel, call), 1) } else { 0 }
  }

  if not is_aboard(parcel, number, calls) { return 0 }
  max(parcel.bill_of_lading_liters - delivered(parcel, calls[..number - 1]), 1)
}

// Whether `share` is less than a liter from `liters * weight / whole`.
pub spec fn is_fair(share: Int, liters: Int, weight: Int, whole: Int) -> Bool {
  if liters == 0 { return share == 0 }
  -whole < share * whole - liters * weight < whole
}

pub spec fn is_loaded_fairly(share: Int, loaded: Int, parcel: Parcel, parcels: [Parcel]) -> Bool {
  is_fair(
    share,
    loaded,
    parcel.bill_of_lading_liters,
    parcels.sum(each => each.bill_of_lading_liters),
  )
}

// Whether `share` is a parcel's fair part of a difference of `liters`.
pub spec fn bears_fairly(
  share: Int,
  liters: Int,
  cause: Cause,
  number: Int,
  parcel: Parcel,
  parcels: [Parcel],
  calls: [Call],
) -> Bool {
  opaque
  whole = parcels.sum(each => of(each, cause, number, calls))
  is_fair(share, liters, of(parcel, cause, number, calls), whole)
}

// Whether a parcel's `own` differences have its fair part of each of the cargo's, and nothing more.
// That leaves what went to other receivers as the only figure that can take up a remainder.
pub spec fn bears_all_fairly(
  own: [Difference],
  cargo: [Difference],
  parcel: Parcel,
  parcels: [Parcel],
  calls: [Call],
) -> Bool {
  every cause: Cause, number: Int {
    if cause != :other_receivers {
      bears_fairly(
        listed(own, cause, number),
        listed(cargo, cause, number),
        cause,
        number,
        parcel,
        parcels,
        calls,
      )
    }
  }
}

// What would wrong a receiver, whatever the weights are.
pub proof fn a_fair_share_wrongs_nobody(
  share: Int,
  liters: Int,
  cause: Cause,
  number: Int,
  parcel: Parcel,
  parcels: [Parcel],
  calls: [Call],
) {
  require parcels.has(parcel) and bears_fairly(share, liters, cause, number, parcel, parcels, calls)

  // Nobody bears more than the whole of a difference, or a loss where there was a gain.
  claim min(liters, 0) <= share <= max(liters, 0)

  // Once all of their oil is ashore, nothing that happens at sea or at a discharge touches them.
  claim if cause != :shore_to_ship and not is_aboard(parcel, number, calls) { share == 0 }
}
