import ./gauging { Reading }
import ./samples { crude, gauged, numbered, one_tank, parcel }
import ./survey { Delivery, Discharge, Loading, Survey }

// Each of `stops` is a receiver's tank, at a port of its own. Another tank supplies the cargo.
fn repeat_among(loaded_from: [Tank], stops: [Tank]) -> Doubt? {
  loads = loaded_from.map(tank => Survey.loading(Loading {
    port: "Sullom Voe",
    ship: one_tank(0, 1_000),
    shore: [tank],
  }))

  discharges = List.filled_by(stops.size, i => Survey.discharge(Discharge {
    port: "Port {i}",
    ship: one_tank(1_000, 0),
    deliveries: [Delivery { receiver: "Acme", shore: [stops[i]] }],
  }))

  voyage = completion.check_voyage(numbered(loads + discharges), crude, [parcel("Acme", 1_000)])
  find(voyage).first_where(doubt => doubt.code() == :repeated_readings)
}

fn is_repeat(first: Tank, second: Tank) -> Bool {
  repeat_among([gauged("T7", 1_000, 0)], [first, second]) is not none
}

test "a repeat counts at a loading too, and a ship's tank is never one" {
  (emptied, filled) = (gauged("T7", 1_000, 0), gauged("T1", 0, 1_000))
  expect repeat_among([emptied, emptied], [filled])
    == :repeated_readings([Repeat { tank: "T7", calls: [1, 2] }])
  expect repeat_among([emptied, gauged("T8", 1_000, 0)], [filled]) is none
}

test "a copy with its name or any one reading changed isn't a repeat" {
  tank = gauged("T1", 100, 1_000)
  expect is_repeat(tank, tank)
  expect not is_repeat(tank, Tank { ..tank, name: "t1" })

  for is_before in [true, false] {
    reading = if is_before { tank.before } else { tank.after }
    for other in [
      Reading { ..reading, liters: reading.liters + 1 },
      Reading { ..reading, free_water_liters: 1 },
      Reading { ..reading, residue_liters: 1 },
      Reading { ..reading, celsius: 15.01 },
      Reading { ..reading, water_percent: 0.001 },
    ] {
      altered = if is_before {
        Tank { ..tank, before: other }
      } else {
        Tank { ..tank, after: other }
      }

      expect not is_repeat(tank, altered)
    }
  }
}

test "it's the net liters that say whether a tank changed" {
  before = Reading { liters: 1_000, celsius: 15 }
  cooled = Tank { name: "T1", before, after: Reading { liters: 1_000, celsius: 5 } }
  expect is_repeat(cooled, cooled)

  after = Reading { liters: 1_200, free_water_liters: 200, celsius: 15 }
  watered = Tank { name: "T1", before, after }
  expect not is_repeat(watered, watered)
}
