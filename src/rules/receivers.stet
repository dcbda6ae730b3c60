// Shares a cargo's differences among its receivers.
import ./balance { Balance, Difference, Stage, liters_at }
import ./contract { Parcel }
import ./survey { Call }

type WholeLiters = Decimal(0)

// Returns a balance for each parcel, in the same order. The voyage has to be complete.
pub fn apportion(cargo: Balance, calls: [Call], parcels: [Parcel]) -> List<Balance> {
  claim result.size == parcels.size
  claim every part in result { part.adds_up() }

  // No liter is counted twice or dropped.
  claim result.sum(part => part.loaded) == cargo.loaded
  claim result.sum(part => part.received) == cargo.received
  claim result.sum(part => part.stages.loading) == cargo.stages.loading
  claim result.sum(part => part.stages.at_sea) == cargo.stages.at_sea
  claim if cargo.adds_up() {
    result.sum(part => part.stages.discharge) == cargo.stages.discharge
  }

  var parts = open_balances(cargo, calls, parcels)
  for index, difference in cargo.differences {
    invariant parts.sum(part => part.loaded) == cargo.loaded
    invariant borne(parts, :loading) == liters_at(cargo.differences[..index], :loading)
    invariant borne(parts, :at_sea) == liters_at(cargo.differences[..index], :at_sea)

    weights = parcels.map(parcel => weight(parcel, difference, calls))
    charge(edit parts, difference, split(difference.liters, weights))
  }

  close_balances(edit parts, parcels.map(parcel => last_call(parcel, calls)))
  proof totals_add_up(parts)
  parts
}

spec fn borne(parts: [Balance], stage: Stage) -> Int {
  match stage {
    :loading => parts.sum(part => part.stages.loading)
    :at_sea => parts.sum(part => part.stages.at_sea)
    :discharge => parts.sum(part => part.stages.discharge)
  }
}

proof fn totals_add_up(parts: [Balance]) {
  require every part in parts { part.adds_up() }

  claim borne(parts, :loading) + borne(parts, :at_sea) + borne(parts, :discharge)
    == parts.sum(part => part.loaded) - parts.sum(part => part.received)

  if not parts.is_empty() { totals_add_up(parts[..parts.size - 1]) }
}

fn open_balances(cargo: Balance, calls: [Call], parcels: [Parcel]) -> List<Balance> {
  claim result.size == parcels.size
  claim result.sum(part => part.loaded) == cargo.loaded
  claim result.sum(part => part.received) == cargo.received
  claim borne(result, :loading) == 0 and borne(result, :at_sea) == 0

  loaded = split(cargo.loaded, parcels.map(parcel => Int(parcel.bill_of_lading_liters)))
  var parts = List<Balance>()
  for index, parcel in parcels { parts.push(Balance(loaded[index], received(parcel, calls))) }
  if parts.sum(part => part.received) != cargo.received {
    panic("on a complete voyage, each delivery belongs to one parcel")
  }

  parts
}

fn charge(edit parts: List<Balance>, difference: Difference, shares: [Int]) {
  require shares.size == parts.size

  claim has_charged(old parts, parts, difference.cause.stage, shares.sum())

  for index, share in shares {
    invariant has_charged(old parts, parts, difference.cause.stage, shares[..index].sum())

    parts[index].record(difference.cause, difference.call, share)
  }
}

// The cargo is commingled, so what one receiver was given beyond their part, the others lack.
fn close_balances(edit parts: List<Balance>, last_calls: [Int]) {
  require last_calls.size == parts.size

  claim every part in parts { part.adds_up() }
  claim has_charged(old parts, parts, :discharge, 0)

  for index, call in last_calls {
    parts[index].record(:other_receivers, call, parts[index].unexplained())
  }
}

// It leaves out the total at discharge, which follows from the others once each part adds up.
spec fn has_charged(before: [Balance], after: [Balance], stage: Stage, liters: Int) -> Bool {
  after.size == before.size
    and after.sum(part => part.loaded) == before.sum(part => part.loaded)
    and after.sum(part => part.received) == before.sum(part => part.received)
    and borne(after, :loading)
      == borne(before, :loading) + (if stage == :loading { liters } else { 0 })
    and borne(after, :at_sea)
      == borne(before, :at_sea) + (if stage == :at_sea { liters } else { 0 })
}

// How many of a parcel's liters were exposed to a difference. A parcel that was there counts for at
// least one, so that somebody bears the difference even if nothing came ashore.
fn weight(parcel: Parcel, difference: Difference, calls: [Call]) -> Int {
  index = difference.call - 1
  match difference.cause {
    :shore_to_ship => parcel.bill_of_lading_liters
    :passage | :residue => {
      if last_call(parcel, calls) < difference.call { return 0 }
      max(parcel.bill_of_lading_liters - received(parcel, calls[..index]), 1)
    }
    :ship_to_shore => if outturn(parcel, calls[index]) is some(liters) { max(liters, 1) } else { 0 }
    :other_receivers => panic("a whole cargo has no other receivers")
  }
}

fn outturn(parcel: Parcel, call: Call) -> Int? {
  call.outturns.first_where(item => item.receiver == parcel.receiver)?.liters
}

fn received(parcel: Parcel, calls: [Call]) -> Int {
  calls.filter_map(call => outturn(parcel, call)).sum()
}

// The number of the call at which the last of a parcel went ashore.
fn last_call(parcel: Parcel, calls: [Call]) -> Int {
  index = calls.find_last_where(call => outturn(parcel, call) is not none)
    else panic("on a complete voyage, each parcel has a delivery")
  index + 1
}

fn split(liters: Int, weights: [Int]) -> List<Int> {
  claim result.size == weights.size and result.sum() == liters

  shares = WholeLiters.units(liters).split_by_weights(weights)
    else panic("on a complete voyage, some parcel is exposed to each difference")
  shares.map(share => share.units)
}
