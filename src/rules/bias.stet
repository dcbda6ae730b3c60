// A vessel's habitual bias: how many liters her own gauges show for each liter that the shore
// loads. The trade calls this the vessel experience factor.
import json { Json }
import sql { Row }

const window = 20  // how many of the latest reliable voyages are looked at
const least_qualifying = 5
const gross_error_per_thousand = 20  // from the shore's figure
const scatter_per_thousand = 3       // from the vessel's average ratio

pub type Ratio = Decimal(4)
pub type BiasFactor = Ratio where 0.98 <= it <= 1.02  // since gross errors are left out
pub type LoadedLiters = Int where it >= 1

// What an earlier voyage loaded, by the ship's readings and by the shore's.
pub data PastVoyage {
  id: Int,
  ship_liters: LoadedLiters,
  shore_liters: LoadedLiters,
  is_reliable: Bool,
}

pub PastVoyage is Row

pub type Verdict = qualifies | gross_error | far_from_average

pub data Evidence {
  voyage_id: Int,
  ship_liters: LoadedLiters,
  shore_liters: LoadedLiters,
  verdict: Verdict,
}

// There's no factor if the history is too short.
pub data Bias { factor: BiasFactor? = none, evidence: List<Evidence> = [] }
pub Bias is Json { writes_null = true }

// `history` has the latest voyage first.
pub fn Bias.from_history(history: [PastVoyage]) -> Bias {
  // Too little history means no correction. This follows from the claims on the evidence, but it's
  // SPEC.md's own rule, and it has to hold however the evidence comes to be chosen.
  claim if history.count(voyage => voyage.is_reliable) < 5 { result.factor is none }

  // There's a factor exactly when five voyages qualify.
  claim (result.factor is none) == (result.evidence.count(item => item.verdict == :qualifies) < 5)

  // The evidence is the latest twenty reliable voyages, each with the verdict that it deserves.
  spec recent = history.filter(voyage => voyage.is_reliable).first_items(20)
  claim result.evidence.size == recent.size
  claim every i in 0..recent.size { result.evidence[i].is_about(recent[i]) }
  claim every i in 0..recent.size { result.evidence[i].verdict == deserved(recent[i], recent) }

  // The factor is the ratio of the qualifying voyages' totals, to the nearest 0.0001.
  claim if result.factor is some(factor) { is_ratio_of(factor.units, result.qualifying()) }

  // A ship is never taken to read high, or low, unless a qualifying voyage shows it.
  claim if result.factor is some(factor) and factor > 1 {
    result.qualifying().any(item => item.ship_liters > item.shore_liters)
  }

  claim if result.factor is some(factor) and factor < 1 {
    result.qualifying().any(item => item.ship_liters < item.shore_liters)
  }

  // Filter first, or an unreliable voyage could push a reliable one out of the window.
  from_reliable(history.filter(voyage => voyage.is_reliable))
}

// These restate README.md with numbers of their own, so that a slip in a constant can't change
// both.
spec fn Evidence.is_about(self, voyage: PastVoyage) -> Bool {
  @voyage_id == voyage.id
    and @ship_liters == voyage.ship_liters
    and @shore_liters == voyage.shore_liters
}

spec fn is_plausible(voyage: PastVoyage) -> Bool {
  100 * (voyage.ship_liters - voyage.shore_liters).abs() <= 2 * voyage.shore_liters
}

spec fn deserved(voyage: PastVoyage, recent: [PastVoyage]) -> Verdict {
  if not is_plausible(voyage) { return :gross_error }

  others = recent.filter(each => is_plausible(each))
  actual = voyage.ship_liters * others.sum(each => each.shore_liters)
  average = voyage.shore_liters * others.sum(each => each.ship_liters)
  if 1000 * (actual - average).abs() <= 3 * average { :qualifies } else { :far_from_average }
}

spec fn Bias.qualifying(self) -> [Evidence] { @evidence.filter(item => item.verdict == :qualifies) }

spec fn is_ratio_of(ten_thousandths: Int, voyages: [Evidence]) -> Bool {
  shore = voyages.sum(item => item.shore_liters)
  -shore < 2 * (ten_thousandths * shore - 10_000 * voyages.sum(item => item.ship_liters)) <= shore
}

// Wherever an unreliable voyage is in the history, the bias is as if it had never been made.
// Nothing calls this. It's here for its claim.
pub fn unreliable_voyage_has_no_influence(
  later: [PastVoyage],
  marked: PastVoyage,
  earlier: [PastVoyage],
) -> Bool {
  require not marked.is_reliable
  claim result

  Bias.from_history(later + [marked] + earlier) == Bias.from_history(later + earlier)
}

fn from_reliable(reliable: [PastVoyage]) -> Bias {
  evidence = judge(reliable.first_items(window))
  qualifying = evidence.filter(item => item.verdict == :qualifies)
  if qualifying.size < least_qualifying { return Bias { factor: none, evidence } }
  Bias { factor: overall_ratio(qualifying), evidence }
}

fn judge(recent: [PastVoyage]) -> List<Evidence> {
  claim result.size == recent.size
  claim every i in 0..recent.size { result[i].is_about(recent[i]) }
  claim every i in 0..recent.size { result[i].verdict == deserved(recent[i], recent) }

  plausible = recent.filter(voyage => not voyage.has_gross_error())
  prove plausible == recent.filter(each => is_plausible(each))
  ship_total = plausible.sum(voyage => voyage.ship_liters)
  shore_total = plausible.sum(voyage => voyage.shore_liters)

  recent.map(voyage => Evidence {
    voyage_id: voyage.id,
    ship_liters: voyage.ship_liters,
    shore_liters: voyage.shore_liters,
    verdict: voyage.verdict(ship_total, shore_total),
  })
}

fn overall_ratio(voyages: [Evidence]) -> Ratio {
  require not voyages.is_empty()

  claim is_ratio_of(result.units, voyages)
  claim if result > 1 { voyages.any(item => item.ship_liters > item.shore_liters) }
  claim if result < 1 { voyages.any(item => item.ship_liters < item.shore_liters) }

  Ratio.from_ratio(
    voyages.sum(item => item.ship_liters),
    voyages.sum(item => item.shore_liters),
    :half_up,
  ) else panic("each voyage loaded something, and its ratio is near 1")
}

fn PastVoyage.verdict(self, ship_total: Int, shore_total: Int) -> Verdict {
  if @has_gross_error() { return :gross_error }
  if @is_near(ship_total, shore_total, scatter_per_thousand) {
    :qualifies
  } else {
    :far_from_average
  }
}

fn PastVoyage.has_gross_error(self) -> Bool { not @is_near(1, 1, gross_error_per_thousand) }

// Whether its ratio is within `per_thousand` of ship / shore. Nothing is rounded.
fn PastVoyage.is_near(self, ship: Int, shore: Int, per_thousand: Int) -> Bool {
  actual = i128(@ship_liters) * shore
  expected = i128(@shore_liters) * ship
  expected * (1000 - per_thousand) <= actual * 1000 <= expected * (1000 + per_thousand)
}

// Returns what the shore would have measured, where the ship measured `ship_liters`.
pub fn Bias.correct(self, ship_liters: Int) -> Int {
  claim if @factor is none { result == ship_liters }
  claim if @factor is some(factor) {
    2 * (result * factor.units - ship_liters * 10_000).abs() <= factor.units
  }

  claim result == @unbiased(ship_liters)

  factor = @factor else return ship_liters
  one: Ratio = 1
  ship_liters.mul_div(one.units, factor.units, :half_up) else panic("the factor is near 1")
}

// The ship's figure divided by the factor, to the nearest liter.
pub spec fn Bias.unbiased(self, ship_liters: Int) -> Int {
  opaque
  factor = @factor else return ship_liters
  rounded = (ship_liters.abs() * 20_000 + factor.units) / (2 * factor.units)
  if ship_liters < 0 { -rounded } else { rounded }
}
