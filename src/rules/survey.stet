// What a surveyor enters for one port call, and its totals in net standard liters.
import json { Json }
import ./correction { Celsius, Table }
import ./gauging { Reading }
import ./names { Name }

pub data Tank { name: Name, before: Reading, after: Reading }

pub type Tanks = List<Tank>
  where not it.is_empty() and names.are_distinct(it.map(tank => tank.name)),
    "must list at least one tank, and none twice"

pub data Delivery { receiver: Name, shore: Tanks }

pub type Deliveries = List<Delivery>
  where not it.is_empty() and names.are_distinct(it.map(delivery => delivery.receiver)),
    "must list at least one receiver, and none twice"

pub data Loading { port: Name, ship: Tanks, shore: Tanks }
pub data Discharge { port: Name, ship: Tanks, deliveries: Deliveries }

pub type Survey = loading(Loading) | discharge(Discharge)
pub Survey is Json { tag = :member("kind") }

pub type Kind = loading | discharge

// What arrived in one receiver's shore tanks at one call.
pub data Outturn { receiver: Text, liters: Int }

// A survey in net standard liters. The ship's figures aren't yet corrected for its bias.
pub data Call {
  port: Text,
  kind: Kind,
  ship_before_liters: Int,
  ship_after_liters: Int,
  loaded_liters: Int = 0,        // what left the shore tanks, at a loading
  received_liters: Int = 0,      // what reached them, at a discharge
  outturns: List<Outturn> = [],  // the same, by receiver
}

pub Call is Json

// Cargo that moves the wrong way usually means that `before` and `after` were swapped.
pub type Flaw = outside_table(Celsius) | ship_moved_wrong_way | shore_moved_wrong_way

pub fn Survey.measure(self, factors: Table) -> Call {
  match self {
    :loading(loading) => {
      (before, after) = totals(loading.ship, factors)
      if after <= before { fail Flaw.ship_moved_wrong_way }

      (shore_before, shore_after) = totals(loading.shore, factors)
      if shore_after >= shore_before { fail Flaw.shore_moved_wrong_way }

      Call {
        port: loading.port,
        kind: :loading,
        ship_before_liters: before,
        ship_after_liters: after,
        loaded_liters: shore_before - shore_after,
      }
    }
    :discharge(discharge) => {
      (before, after) = totals(discharge.ship, factors)
      if after > before { fail Flaw.ship_moved_wrong_way }

      outturns = discharge.deliveries.map(delivery => delivery.measure(factors))
      Call {
        port: discharge.port,
        kind: :discharge,
        ship_before_liters: before,
        ship_after_liters: after,
        received_liters: outturns.sum(outturn => outturn.liters),
        outturns,
      }
    }
  }
}

// It may be zero, as when the ship has run dry before a receiver's turn.
fn Delivery.measure(self, factors: Table) -> Outturn {
  (before, after) = totals(@shore, factors)
  if after < before { fail Flaw.shore_moved_wrong_way }
  Outturn { receiver: @receiver, liters: after - before }
}

// Returns what the tanks held before the transfer, and after it.
fn totals(tanks: [Tank], factors: Table) -> (Int, Int) {
  before = tanks.map(tank => net_liters(tank.before, factors))
  after = tanks.map(tank => net_liters(tank.after, factors))
  (before.sum(), after.sum())
}

fn net_liters(reading: Reading, factors: Table) -> Int {
  factor =
    correction.factor_at(factors, reading.celsius) else fail Flaw.outside_table(reading.celsius)
  reading.net_liters(factor)
}
