// A supplied table of volume correction factors for one grade of cargo. A volume measured at some
// temperature, times the factor there, is the volume at the table's standard temperature.
import json { Json }

pub type Hundredths = Decimal(2)
pub type HundredThousandths = Decimal(5)

pub type Celsius = Hundredths where -273.15 <= it <= 1_000
pub type Factor = HundredThousandths where 0 < it <= 2

pub data Entry is Json { celsius: Celsius, factor: Factor }

pub type Table = List<Entry>
  where not it.is_empty() and is_rising(it),
    "must have an entry, and each has to be warmer than the one before"

fn is_rising(entries: [Entry]) -> Bool {
  every i in 1..entries.size { entries[i - 1].celsius < entries[i].celsius }
}

// Returns none outside the table, since a factor that was extrapolated couldn't support a claim.
pub fn factor_at(entries: Table, celsius: Celsius) -> Factor? {
  // There's no factor unless the table has an entry on each side of the temperature, or at it.
  claim if result is not none {
    entries.any(entry => entry.celsius <= celsius)
      and entries.any(entry => entry.celsius >= celsius)
  }

  claim if entries[0].celsius <= celsius <= entries[entries.size - 1].celsius { result is not none }

  // It's a listed factor, or it's on the line between the two entries around the temperature.
  claim if result is some(factor) {
    entries.has(Entry { celsius, factor })
      or any i in 1..entries.size { is_between(entries[i - 1], entries[i], celsius, factor) }
  }

  at = entries.partition_point(entry => entry.celsius < celsius)
  warmer = try entries.get(at)
  if warmer.celsius == celsius { return warmer.factor }
  interpolate(try entries.get(at - 1), warmer, celsius)
}

// The factor is rounded to the nearest 0.00001.
spec fn is_between(colder: Entry, warmer: Entry, celsius: Celsius, factor: Factor) -> Bool {
  span = warmer.celsius.units - colder.celsius.units
  exact_rise = (warmer.factor.units - colder.factor.units) * (celsius.units - colder.celsius.units)
  colder.celsius < celsius < warmer.celsius
    and -span < 2 * ((factor.units - colder.factor.units) * span - exact_rise) <= span
}

fn interpolate(colder: Entry, warmer: Entry, celsius: Celsius) -> Factor {
  require colder.celsius < celsius < warmer.celsius

  above = celsius.units - colder.celsius.units
  below = warmer.celsius.units - celsius.units
  weighted = colder.factor.units * below + warmer.factor.units * above
  HundredThousandths.units(weighted).div(above + below, :half_up)
}
