// What each receiver was promised, and how much of a shortage the carrier should pay for.
import json { Json }
import sql { Row }
import ./gauging { Liters, Percent }
import ./names { Name }
import ./tally { Stage, Stages }

pub type BillLiters = Liters where it >= 1

// The stages at which the carrier doesn't answer for a loss.
pub type ExcludedStages = List<Stage> where Set.of(it).size == it.size, "can't list a stage twice"

// One receiver's part of the cargo.
pub data Parcel {
  receiver: Name,
  bill_of_lading_liters: BillLiters,
  allowance_percent: Percent,  // of the bill of lading
  excluded_stages: ExcludedStages = [],
}

pub Parcel is Json
pub Parcel is Row

pub const max_parcels = 100

pub type Parcels = List<Parcel>
  where 1 <= it.size <= max_parcels and names.are_distinct(it.map(parcel => parcel.receiver)),
    "must list 1 to 100 receivers, and none twice"

// It's rounded up, so that no part of a liter that's within the allowance is paid for.
pub fn Parcel.allowance_liters(self) -> Int {
  (@bill_of_lading_liters * @allowance_percent.units).ceil_div(gauging.units_in_100_percent)
}

// `own` are the receiver's stages, which include `to_others`, and `overall` are the voyage's. It's
// negative if what's excluded comes to a gain.
pub fn Parcel.excluded_liters(self, own: Stages, overall: Stages, to_others: Int) -> Int {
  own_loss = @at_excluded_stages(own)
  if @excluded_stages.has(:discharge) { return own_loss }

  // Others who take their whole bills pass their loss on to whoever is left short.
  others_loss = @at_excluded_stages(overall) - own_loss
  own_loss + max(min(to_others, others_loss), 0)
}

fn Parcel.at_excluded_stages(self, stages: Stages) -> Int {
  Stage.all.sum(stage => if @excluded_stages.has(stage) { stages.at(stage) } else { 0 })
}

pub fn Parcel.payable_liters(self, loaded: Int, received: Int, excluded: Int) -> Int {
  // These are exact, in hundred-thousandths of a liter.
  spec allowance = @bill_of_lading_liters * @allowance_percent.units
  spec loss = (loaded - received) * 100_000
  spec lost_elsewhere = loss - excluded * 100_000
  spec short_of_bill = (@bill_of_lading_liters - received) * 100_000
  spec counted = min(min(loss, lost_elsewhere), short_of_bill)

  // The carrier never pays for oil that arrived, was never loaded, was lost at an excluded stage,
  // isn't on the bill of lading or is within the allowance.
  claim if result > 0 { result * 100_000 + allowance <= counted }

  // The receiver is never charged, and never loses a whole liter that's beyond the allowance.
  claim result >= 0 and (result + 1) * 100_000 + allowance > counted

  // A gain at the excluded stages isn't added back, or the carrier could pay beyond the shortage.
  due = min(loaded - max(excluded, 0), @bill_of_lading_liters)
  max(due - received - @allowance_liters(), 0)
}
