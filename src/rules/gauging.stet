// Puts a tank's reading on the basis that every figure uses: net standard liters, which are whole
// liters at the table's standard temperature, without water.
import json { Json }
import ./correction { Celsius, Factor }

pub type Thousandths = Decimal(3)
pub type Percent = Thousandths where 0 <= it <= 100
pub const units_in_100_percent = 100_000
const units_in_factor_of_1 = 100_000

// About twice what the largest tanker carries.
pub type Liters = Int where 0 <= it <= 1_000_000_000

// What a surveyor finds in one tank at one time.
pub data Reading {
  liters: Liters,                 // all that's in the tank, including the next two
  free_water_liters: Liters = 0,  // water that has settled below the oil
  residue_liters: Liters = 0,     // cargo that isn't liquid, and so gets no correction
  celsius: Celsius,
  water_percent: Percent = 0,  // water and sediment that's suspended in the liquid oil
}
  where free_water_liters + residue_liters <= liters,
    "can't have more free water and residue than liters"

pub Reading is Json

pub fn Reading.net_liters(self, factor: Factor) -> Int {
  // It's the residue plus the dry oil at the standard temperature, to the nearest liter.
  spec oil = @liters - @free_water_liters - @residue_liters
  spec exact = oil * factor.units * (100_000 - @water_percent.units)
  claim -5_000_000_000 < (result - @residue_liters) * 10_000_000_000 - exact <= 5_000_000_000

  // Water never counts as cargo.
  claim if @free_water_liters == @liters { result == 0 }
  claim result >= 0

  liquid = @liters - @free_water_liters - @residue_liters
  dry_part = units_in_100_percent - @water_percent.units
  whole = units_in_factor_of_1 * units_in_100_percent
  dry_oil = liquid.mul_div(factor.units * dry_part, whole, :half_up)
    else panic("it's at most twice the tank's liters")
  dry_oil + @residue_liters
}
