// A plain list of two vessels' voyages, and the changes that can be made to their history.
import json
import server/scenarios { TestClient }
import /src/rules/gauging { Liters }
import ./requests { SentTerms, add_vessel, discharge, loading, sail }
import ./sample_voyages { excluding }

// With so few vessels and days, voyages often share them.
pub type VoyageId = Int where 1 <= it <= 4
pub type VesselId = Int where 1 <= it <= 2
pub type Day = Int where 1 <= it <= 3

pub type Action = mark | unmark | reopen | close | move(VesselId, Day) | correct(extra_liters: u8)

pub type Actions = List<(VoyageId, Action)> where it.size <= 12

pub data Sailed {
  id: Int,
  vessel_id: Int = 1,
  day: Int,
  ship_liters: Liters = 1_000_000,
  is_closed: Bool = true,
  is_marked: Bool = false,
}

pub fn Sailed.terms(self) -> SentTerms {
  SentTerms {
    ..excluding(if @has_exclusion() { [:at_sea] } else { [] }),
    vessel_id: @vessel_id,
    reference: "V{@id}",
    started_on: "2027-01-0{@day}",
  }
}

pub fn Sailed.has_exclusion(self) -> Bool { @id != 1 }

// Takes an action on the server and in the model. A change is made by reopening the voyage.
pub fn Action.apply(self, desk: TestClient, edit voyage: Sailed) {
  path = "/voyages/{voyage.id}"
  if self is :reopen | :move(_, _) | :correct(_) {
    expect desk.post("{path}/reopen", "").status() == 204
    voyage.is_closed = false
  }

  match self {
    :mark => {
      expect desk.put("{path}/unreliable", `{"reason":"heavy swell"}`).status() == 204
      voyage.is_marked = true
    }
    :unmark => {
      expect desk.delete("{path}/unreliable").status() == 204
      voyage.is_marked = false
    }
    :move(vessel_id, day) => {
      voyage = Sailed { ..voyage, vessel_id, day }
      expect desk.put(path, json.encode(voyage.terms())).status() == 204
    }
    :correct(extra_liters) => {
      voyage.ship_liters = 1_000_000 + Int(extra_liters)
      expect desk.put("{path}/calls/1", loading(ship: voyage.ship_liters)).status() == 204
    }
    :reopen | :close => {}
  }

  if self is :close | :move(_, _) | :correct(_) {
    expect desk.post("{path}/close", "").status() == if voyage.is_closed { 409 } else { 204 }
    voyage.is_closed = true
  }
}

// Adds vessel 2, and closes four voyages of vessel 1. Returns the model of them.
pub fn sail_four(desk: TestClient) -> List<Sailed> {
  _ = add_vessel(desk, "Skua")
  model: List<Sailed> = [
    Sailed { id: 1, day: 2 },
    Sailed { id: 2, day: 1 },
    Sailed { id: 3, day: 2 },
    Sailed { id: 4, day: 3 },
  ]
  for voyage in model { _ = sail(desk, voyage.terms(), [loading(), discharge()]) }
  model
}
