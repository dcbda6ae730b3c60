// A supplied table of volume correction factors for one grade of cargo. A volume measured at some
// temperature, times the factor there, is the volume at the table's standard temperature.
import json { Json }

pub type Hundredths = Decimal(2)
pub type HundredThousandths = Decimal(5)

pub type Celsius = Hundredths where -273.15 <= it <= 1_000
pub type Factor = HundredThousandths where 0 < it <= 2

pub data Entry is Json { celsius: Celsius, factor: Factor }

pub type Table = List<Entry>
  where not it.is_empty() and is_rising(it),
    "must have an entry, and each has to be warmer than the one before"

fn is_rising(entries: [Entry]) -> Bool {
  every i in 1..entries.size { entries[i - 1].celsius < entries[i].celsius }
}

// Returns none outside the table, since a factor that was extrapolated couldn't support a claim.
pub fn factor_at(entries: Table, celsius: Celsius) -> Factor? {
  // There's no factor unless the table has an entry on each side of the temperature, or at it.
  claim if result is not none {
    entries.any(entry => entry.celsius <= celsius)
      and entries.any(entry => entry.celsius >= celsius)
  }

  claim if entries[0].celsius <= celsius <= entries[entries.size - 1].celsius { result is not none }

  at = entries.partition_point(entry => entry.celsius < celsius)
  warmer = try entries.get(at)
  if warmer.celsius == celsius { return warmer.factor }
  interpolate(try entries.get(at - 1), warmer, celsius)
}

fn interpolate(colder: Entry, warmer: Entry, celsius: Celsius) -> Factor {
  require colder.celsius < celsius < warmer.celsius

  above = celsius.units - colder.celsius.units
  below = warmer.celsius.units - celsius.units
  weighted = colder.factor.units * below + warmer.factor.units * above
  HundredThousandths.units(weighted).div(above + below, :half_up)
}
