// What each receiver should be paid, as README.md has it. Only claims use this, and it shares no
// code with the calculation in contract.stet that they judge. `overall` is the voyage's stages.
import ./contract { Parcel }
import ./report { Figures }
import ./tally { Stages }

// The contract's percentage of the bill of lading, rounded up to a whole liter.
pub spec fn is_allowance(liters: Int, parcel: Parcel) -> Bool {
  (liters - 1) * 100_000 < exact_allowance(parcel) <= liters * 100_000
}

pub spec fn excluded(parcel: Parcel, own: Figures, overall: Stages) -> Int {
  excluded_part(parcel, own.stages) + passed_on(parcel, own, overall)
}

pub spec fn payable(parcel: Parcel, own: Figures, overall: Stages) -> Int {
  short = min(own.loaded_liters, parcel.bill_of_lading_liters) - own.received_liters
  loss = min(counted_part(parcel, own.stages) - passed_on(parcel, own, overall), short)
  max((loss * 100_000 - exact_allowance(parcel)).floor_div(100_000), 0)
}

// The total of these figures at the stages that the contract excludes.
pub spec fn excluded_part(parcel: Parcel, stages: Stages) -> Int {
  (if parcel.excluded_stages.has(:loading) { stages.loading } else { 0 })
    + (if parcel.excluded_stages.has(:at_sea) { stages.at_sea } else { 0 })
    + (if parcel.excluded_stages.has(:discharge) { stages.discharge } else { 0 })
}

// Their total at the other stages, for which the carrier answers.
pub spec fn counted_part(parcel: Parcel, stages: Stages) -> Int {
  stages.loading + stages.at_sea + stages.discharge - excluded_part(parcel, stages)
}

// How much of the counted part is listed under `other_receivers`, which belongs to discharge.
pub spec fn counted_to_others(parcel: Parcel, own: Figures) -> Int {
  if parcel.excluded_stages.has(:discharge) { return 0 }
  own.differences.sum(item => if item.cause == :other_receivers { item.liters } else { 0 })
}

// The part of that which the other receivers lost at the stages that this contract excludes.
spec fn passed_on(parcel: Parcel, own: Figures, overall: Stages) -> Int {
  to_others = counted_to_others(parcel, own)
  theirs = excluded_part(parcel, overall) - excluded_part(parcel, own.stages)
  if to_others < 0 or theirs < 0 { 0 } else { min(to_others, theirs) }
}

// In hundred-thousandths of a liter.
spec fn exact_allowance(parcel: Parcel) -> Int {
  parcel.bill_of_lading_liters * parcel.allowance_percent.units
}
