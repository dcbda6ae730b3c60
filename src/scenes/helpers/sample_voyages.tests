// Terms, surveys and voyages that scenes on several subjects share.
import server/scenarios { TestClient }
import /src/rules/contract { BillLiters, ExcludedStages }
import /src/rules/gauging { Liters }
import /src/rules/samples { parcel }
import /src/rules/survey { Tanks }
import ./requests { SentTerms, discharge, discharge_into, enter, loading, sail, to }

pub type Receiver = acme | borealis

pub fn excluding(stages: ExcludedStages) -> SentTerms {
  SentTerms { parcels: [parcel("Acme", 1_000_000, excluding: stages)] }
}

// Acme gets 980,000 of 1,000,000 liters, so 15,000 are payable.
pub fn short_delivery() -> List<Text> { [loading(), discharge(shore: 980_000)] }

// 10,000 liters are lost at loading, 8,000 at sea and 12,000 at discharge.
pub fn three_losses() -> List<Text> {
  [loading(ship: 990_000), discharge(ship: 982_000, shore: 970_000)]
}

// 10,001 liters are left aboard, which is just enough for a doubt.
pub fn enter_failed_pump(desk: TestClient) -> Text {
  enter(desk, SentTerms {}, [loading(), discharge(left: 10_001, shore: 989_999)])
}

// 2,000,000 liters are loaded, and one call empties the ship. Borealis's bill is 1,000,000.
pub fn enter_shared_cargo(
  desk: TestClient,
  acme: Tanks,
  borealis: Tanks,
  acme_bill: BillLiters = 1_000_000,
) -> Text {
  terms = SentTerms { parcels: [parcel("Acme", acme_bill), parcel("Borealis", 1_000_000)] }
  enter(desk, terms, [
    loading(ship: 2_000_000, shore: 2_000_000),
    discharge_into(2_000_000, 0, [to("Acme", acme), to("Borealis", borealis)]),
  ])
}

// A voyage for the vessel's history. Nothing is lost, but she reads `ship` liters for the shore's
// 1,000,000, which is 0.2% high unless it's given.
pub fn sail_on(
  desk: TestClient,
  started_on: Text,
  ship: Liters = 1_002_000,
  vessel_id: Int = 1,
) -> Text {
  terms = SentTerms { vessel_id, reference: started_on, started_on }
  sail(desk, terms, [loading(ship: ship), discharge(ship: ship)])
}

// Five of those, which are earlier than the usual terms and give vessel 1 a bias.
pub fn sail_five(desk: TestClient, ship: Liters) {
  for day in 1..=5 { _ = sail_on(desk, "2027-01-0{day}", ship) }
}
