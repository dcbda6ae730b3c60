import ./samples { crude, numbered, one_tank, parcel }
import ./survey { Delivery, Discharge, Loading, Tank, Tanks }

fn load() -> Survey {
  :loading(Loading { port: "Sullom Voe", ship: one_tank(10, 1_012), shore: one_tank(1_000, 0) })
}

fn deliver(receiver: Name, ship: Tanks = one_tank(1_012, 10)) -> Survey {
  deliveries: survey.Deliveries = [Delivery { receiver, shore: one_tank(0, 1_000) }]
  :discharge(Discharge { port: "Rotterdam", ship, deliveries })
}

fn check_in_order(surveys: [Survey], parcels: Parcels = [parcel("Acme", 1_000)]) -> CompleteVoyage {
  check_voyage(numbered(surveys), crude, parcels)
}

test "what a voyage loaded covers each load port, without what was already aboard" {
  voyage = check_in_order([load(), load(), deliver("Acme")])
  expect voyage.ship_loaded() == 2_004 and voyage.shore_loaded() == 2_000
}

test "no call may be missing" {
  expect check_in_order([]) fails :missing_call(1)

  surveys = [
    NumberedSurvey { number: 1, survey: load() },
    NumberedSurvey { number: 3, survey: deliver("Acme") },
  ]
  expect check_voyage(surveys, crude, [parcel("Acme", 1_000)]) fails :missing_call(2)
}

test "all of the loading comes first" {
  expect check_in_order([deliver("Acme")]) fails :starts_with_discharge
  expect check_in_order([load(), deliver("Acme"), load()]) fails :loading_after_discharge(3)
}

test "a ship's tank that's left out isn't taken for a loss at sea" {
  other = Tank { ..one_tank(1_012, 10)[0], name: "2" }
  expect check_in_order([load(), deliver("Acme", [other])]) fails :different_tanks(2)
}

test "each delivery has a parcel, and each parcel a delivery" {
  expect check_in_order([load(), deliver("Acne")]) fails :unknown_receiver(2)
  expect check_in_order([load()]) fails :no_delivery(1)

  parcels: Parcels = [parcel("Acme", 600), parcel("Borealis", 400)]
  expect check_in_order([load(), deliver("Acme")], parcels) fails :no_delivery(2)
}
