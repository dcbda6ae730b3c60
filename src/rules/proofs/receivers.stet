// The terms and lemmas that prove `apportion`, one difference at a time.
part of receivers

spec fn borne(parts: [Tally], stage: Stage) -> Int {
  match stage {
    :loading => parts.sum(part => part.stages.loading)
    :at_sea => parts.sum(part => part.stages.at_sea)
    :discharge => parts.sum(part => part.stages.discharge)
  }
}

proof fn totals_add_up(parts: [Tally]) {
  require every part in parts { part.adds_up() }

  claim borne(parts, :loading) + borne(parts, :at_sea) + borne(parts, :discharge)
    == parts.sum(part => part.loaded) - parts.sum(part => part.received)

  if not parts.is_empty() { totals_add_up(parts[..parts.size - 1]) }
}

// It leaves out the total at discharge, which follows from the others once each part adds up.
spec fn has_charged(before: [Tally], after: [Tally], stage: Stage, liters: Int) -> Bool {
  after.size == before.size
    and after.sum(part => part.loaded) == before.sum(part => part.loaded)
    and after.sum(part => part.received) == before.sum(part => part.received)
    and borne(after, :loading)
      == borne(before, :loading) + (if stage == :loading { liters } else { 0 })
    and borne(after, :at_sea)
      == borne(before, :at_sea) + (if stage == :at_sea { liters } else { 0 })
}

spec fn all_listed(parts: [Tally], cause: Cause, number: Int) -> Int {
  parts.sum(part => listed(part.differences, cause, number))
}

// It's `liters` under the difference's own cause and call, and nothing under any other.
spec fn only_under(difference: Difference, liters: Int, cause: Cause, number: Int) -> Int {
  if cause == difference.cause and number == difference.call { liters } else { 0 }
}

spec fn has_listed(before: [Tally], after: [Tally], difference: Difference, liters: Int) -> Bool {
  every cause: Cause, number: Int {
    all_listed(after, cause, number)
      == all_listed(before, cause, number) + only_under(difference, liters, cause, number)
  }
}

spec fn has_same_ends(before: [Tally], after: [Tally]) -> Bool {
  after.size == before.size and every i in 0..after.size {
    after[i].loaded == before[i].loaded and after[i].received == before[i].received
  }
}

spec fn has_recorded(
  before: [Tally],
  after: [Tally],
  difference: Difference,
  shares: [Int],
) -> Bool {
  has_same_ends(before, after) and shares.size == after.size and every i in 0..after.size {
    every cause: Cause, number: Int {
      listed(after[i].differences, cause, number)
        == listed(before[i].differences, cause, number)
          + only_under(difference, shares[i], cause, number)
    }
  }
}

spec fn changes_only_other_receivers(before: [Tally], after: [Tally]) -> Bool {
  has_same_ends(before, after) and every i in 0..after.size {
    every cause: Cause, number: Int {
      if cause != :other_receivers {
        listed(after[i].differences, cause, number) == listed(before[i].differences, cause, number)
      }
    }
  }
}

spec fn are_fair_shares(shares: [Int], of: Difference, calls: [Call], parcels: [Parcel]) -> Bool {
  shares.size == parcels.size and every i in 0..parcels.size {
    exposure.bears_fairly(shares[i], of.liters, of.cause, of.call, parcels[i], parcels, calls)
  }
}

proof fn stays_fair(
  before: [Tally],
  after: [Tally],
  shares: [Int],
  done: [Difference],
  next: Difference,
  calls: [Call],
  parcels: [Parcel],
) {
  require are_fair(before, done, calls, parcels) and listed(done, next.cause, next.call) == 0
  require are_fair_shares(shares, next, calls, parcels)
    and has_recorded(before, after, next, shares)

  claim are_fair(after, done + [next], calls, parcels)
}
