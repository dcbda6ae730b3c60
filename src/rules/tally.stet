// The tally of a cargo, or of one receiver's part of it: what was loaded, what was received, and
// the differences that explain the gap. A positive difference is a loss, and a negative one a gain.
import json { Json }
import sql { Row }

pub type Stage = loading | at_sea | discharge
pub Stage is Json
pub Stage is Row

pub table Cause   | stage: Stage {
  shore_to_ship   | :loading    // It left the shore tanks, and wasn't found aboard.
  passage         | :at_sea     // It was aboard on sailing, and not on arrival.
  ship_to_shore   | :discharge  // It left the ship, and wasn't found ashore.
  residue         | :discharge  // It stayed aboard, beyond what was there before loading.
  other_receivers | :discharge  // It was one receiver's, and went ashore to another.
}

// Only what's lost in loading is placed at loading, and only what's lost on a passage at sea.
claim every cause: Cause {
  (cause.stage == :loading) == (cause == :shore_to_ship)
    and (cause.stage == :at_sea) == (cause == :passage)
}

// Calls are numbered from 1. A passage has the number of the call that it ends at.
pub data Difference { cause: Cause, call: Int, liters: Int }

pub data Stages { loading: Int = 0, at_sea: Int = 0, discharge: Int = 0 }

pub Difference is Json
pub Stages is Json

pub fn Stages.at(self, stage: Stage) -> Int {
  match stage {
    :loading => @loading
    :at_sea => @at_sea
    :discharge => @discharge
  }
}

pub type Tally {
  pub readonly loaded: Int,
  pub readonly received: Int,
  pub readonly stages: Stages = Stages {},
  pub readonly differences: List<Difference> = [],
}
  // Each stage's figure is supported, to the liter, by the differences that are listed.
  claim @stages.loading == liters_at(@differences, :loading)
  claim @stages.at_sea == liters_at(@differences, :at_sea)
  claim @stages.discharge == liters_at(@differences, :discharge)

pub spec fn liters_at(differences: [Difference], stage: Stage) -> Int {
  differences.sum(difference => if difference.cause.stage == stage { difference.liters } else { 0 })
}

// What's listed for one cause at one call, which is 0 if nothing is.
pub spec fn listed(differences: [Difference], cause: Cause, call: Int) -> Int {
  differences.sum(item => if item.cause == cause and item.call == call { item.liters } else { 0 })
}

pub spec fn has_no_repeats(differences: [Difference]) -> Bool {
  every i in 0..differences.size {
    listed(differences[..i], differences[i].cause, differences[i].call) == 0
  }
}

pub fn Tally.new(loaded: Int, received: Int) -> Tally { Tally { loaded, received } }

pub fn Tally.shortage(self) -> Int { @loaded - @received }

pub fn Tally.to_others(self) -> Int {
  @differences.sum(item => if item.cause == :other_receivers { item.liters } else { 0 })
}

pub fn Tally.unexplained(self) -> Int {
  @shortage() - @stages.loading - @stages.at_sea - @stages.discharge
}

pub spec fn Tally.adds_up(self) -> Bool {
  @stages.loading + @stages.at_sea + @stages.discharge == @loaded - @received
}

pub fn Tally.record(edit self, cause: Cause, call: Int, liters: Int) {
  claim every other: Cause, number: Int {
    listed(@differences, other, number)
      == listed(old @differences, other, number)
        + (if other == cause and number == call { liters } else { 0 })
  }

  claim if has_no_repeats(old @differences) and listed(old @differences, cause, call) == 0 {
    has_no_repeats(@differences)
  }

  match cause.stage {
    :loading => @stages.loading += liters
    :at_sea => @stages.at_sea += liters
    :discharge => @stages.discharge += liters
  }

  if liters != 0 { @differences.push(Difference { cause, call, liters }) }
}
