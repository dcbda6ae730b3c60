// What a surveyor enters for one port call, and its totals in net standard liters.
import json { Json }
import ./correction { Celsius, Table }
import ./gauging { Reading }
import ./names { Name }

pub data Tank { name: Name, before: Reading, after: Reading }

pub type Tanks = List<Tank>
  where not it.is_empty() and names.are_distinct(it.map(tank => tank.name)),
    "must list at least one tank, and none twice"

pub data Delivery { receiver: Name, shore: Tanks }

pub type Deliveries = List<Delivery>
  where not it.is_empty() and names.are_distinct(it.map(delivery => delivery.receiver)),
    "must list at least one receiver, and none twice"

pub data Loading { port: Name, ship: Tanks, shore: Tanks }
pub data Discharge { port: Name, ship: Tanks, deliveries: Deliveries }

pub type Survey = loading(Loading) | discharge(Discharge)
pub Survey is Json { tag = :member("kind") }

pub type Kind = loading | discharge

// What arrived in one receiver's shore tanks at one call.
pub data Outturn { receiver: Text, liters: Int }

// A survey in net standard liters. The ship's figures aren't yet corrected for its bias.
pub data Call {
  port: Text,
  kind: Kind,
  ship_before_liters: Int,
  ship_after_liters: Int,
  loaded_liters: Int = 0,        // what left the shore tanks, at a loading
  received_liters: Int = 0,      // what reached them, at a discharge
  outturns: List<Outturn> = [],  // the same, by receiver
}

pub Call is Json

// Cargo that moves the wrong way usually means that `before` and `after` were swapped.
pub type Flaw = outside_table(Celsius) | ship_moved_wrong_way | shore_moved_wrong_way

pub fn Survey.measure(self, factors: Table) -> Call {
  claim if succeeds and self is :loading(loading) {
    result.kind == :loading
      and result.has_aboard(loading.ship, factors)
      and result.ship_after_liters > result.ship_before_liters
      and are_covered(loading.shore, factors)
      and result.loaded_liters == -gain(loading.shore, factors)
      and result.loaded_liters > 0
      and result.received_liters == 0
      and result.outturns.is_empty()
  }

  claim if succeeds and self is :discharge(discharge) {
    result.kind == :discharge
      and result.has_aboard(discharge.ship, factors)
      and result.ship_after_liters <= result.ship_before_liters
      and result.loaded_liters == 0
      and result.received_liters == result.outturns.sum(outturn => outturn.liters)
      and result.outturns.size == discharge.deliveries.size
      and every i in 0..result.outturns.size {
        result.outturns[i].is_of(discharge.deliveries[i], factors)
      }
  }

  match self {
    :loading(loading) => {
      (before, after) = totals(loading.ship, factors)
      if after <= before { fail Flaw.ship_moved_wrong_way }

      (shore_before, shore_after) = totals(loading.shore, factors)
      if shore_after >= shore_before { fail Flaw.shore_moved_wrong_way }

      Call {
        port: loading.port,
        kind: :loading,
        ship_before_liters: before,
        ship_after_liters: after,
        loaded_liters: shore_before - shore_after,
      }
    }
    :discharge(discharge) => {
      (before, after) = totals(discharge.ship, factors)
      if after > before { fail Flaw.ship_moved_wrong_way }

      outturns = discharge.deliveries.map(delivery => delivery.measure(factors))
      Call {
        port: discharge.port,
        kind: :discharge,
        ship_before_liters: before,
        ship_after_liters: after,
        received_liters: outturns.sum(outturn => outturn.liters),
        outturns,
      }
    }
  }
}

// It may be zero, as when the ship has run dry before a receiver's turn.
fn Delivery.measure(self, factors: Table) -> Outturn {
  claim if succeeds { result.is_of(self, factors) }

  (before, after) = totals(@shore, factors)
  if after < before { fail Flaw.shore_moved_wrong_way }
  Outturn { receiver: @receiver, liters: after - before }
}

// The shore tanks whose net liters changed, whichever receiver they're listed under.
pub fn Survey.changed_ashore(self, factors: Table) -> List<Tank> {
  claim if succeeds and self is :loading(loading) { result == changed(loading.shore, factors) }
  claim if succeeds and self is :discharge(discharge) {
    result == changed(discharge.deliveries.flat_map(delivery => delivery.shore), factors)
  }

  shore: List<Tank> = match self {
    :loading(loading) => loading.shore
    :discharge(discharge) => discharge.deliveries.flat_map(delivery => delivery.shore)
  }

  shore.filter(tank => net_liters(tank.before, factors) != net_liters(tank.after, factors))
}

// Returns what the tanks held before the transfer, and after it.
fn totals(tanks: [Tank], factors: Table) -> (Int, Int) {
  claim if succeeds { are_covered(tanks, factors) }
  claim if succeeds { result.0 == tanks.sum(tank => net(tank.before, factors)) }
  claim if succeeds { result.1 == tanks.sum(tank => net(tank.after, factors)) }

  before = tanks.map(tank => net_liters(tank.before, factors))
  after = tanks.map(tank => net_liters(tank.after, factors))
  (before.sum(), after.sum())
}

fn net_liters(reading: Reading, factors: Table) -> Int {
  claim if succeeds {
    is_covered(reading, factors) and result == net(reading, factors)
  }

  factor =
    correction.factor_at(factors, reading.celsius) else fail Flaw.outside_table(reading.celsius)
  reading.net_liters(factor)
}

// ## Terms for the claims
// `factor_at` and `Reading.net_liters` have claims of their own.

spec fn is_covered(reading: Reading, factors: Table) -> Bool {
  correction.factor_at(factors, reading.celsius) is not none
}

spec fn are_covered(tanks: [Tank], factors: Table) -> Bool {
  every tank in tanks {
    is_covered(tank.before, factors) and is_covered(tank.after, factors)
  }
}

spec fn net(reading: Reading, factors: Table) -> Int {
  factor = correction.factor_at(factors, reading.celsius) else return 0
  reading.net_liters(factor)
}

spec fn gain(tanks: [Tank], factors: Table) -> Int {
  tanks.sum(tank => net(tank.after, factors)) - tanks.sum(tank => net(tank.before, factors))
}

spec fn changed(tanks: [Tank], factors: Table) -> [Tank] {
  tanks.filter(tank => net(tank.before, factors) != net(tank.after, factors))
}

spec fn Call.has_aboard(self, ship: [Tank], factors: Table) -> Bool {
  are_covered(ship, factors)
    and @ship_before_liters == ship.sum(tank => net(tank.before, factors))
    and @ship_after_liters == ship.sum(tank => net(tank.after, factors))
}

spec fn Outturn.is_of(self, delivery: Delivery, factors: Table) -> Bool {
  are_covered(delivery.shore, factors)
    and @receiver == delivery.receiver
    and @liters == gain(delivery.shore, factors)
    and @liters >= 0
}
