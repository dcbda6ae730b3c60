// Statements that put rows straight into the database.
import json
import sql
import /src/main { with_rows }
import /src/rules/samples
import ./requests { discharge, loading }

// Voyage 1, with the usual loading and `last_call`. She's open. Table 2 halves each volume.
pub fn complete_voyage(last_call: Str) -> List<Sql> {
  (brent, halving) = (json.encode(samples.crude), `[{"celsius":15,"factor":0.5}]`)
  [
    "insert into vessel (name) values ('Tern')",
    """
      insert into correction_table (name, entries)
      values ('Brent', {brent}::text::jsonb), ('Halving', {halving}::text::jsonb)
      """,
    "insert into voyage (vessel_id, reference, started_on, table_id) values (1, 'V1', '2027-02-01', 1)",
    "insert into parcel values (1, 0, 'Acme', 1000000, 0.5)",
    """
      insert into port_call
      values (1, 1, {loading()}::text::jsonb, 1, now()), (1, 2, {last_call}::text::jsonb, 1, now())
      """,
  ]
}

pub fn closed_voyage(last_call: Str) -> List<Sql> { complete_voyage(last_call) + [set_closed()] }

// `ship` and `shore` are the totals of her loadings.
pub fn set_closed(ship: Int = 1_000_000, shore: Int = 1_000_000, id: Int = 1) -> Sql {
  """
    update voyage set is_closed = true, ship_loaded_liters = {ship}, shore_loaded_liters = {shore}
    where id = {id}
    """
}

// An open claim on voyage 1.
pub fn insert_claim(liters: Int, reference: Str = "C1", receiver: Str = "Acme") -> Sql {
  """
    insert into claim (voyage_id, receiver, reference, received_on, claimed_liters)
    values (1, {receiver}, {reference}, '2027-03-01', {liters})
    """
}

// Starts with voyage 1 complete and open.
pub fn with_complete_voyage(scene: fn()) { with_rows(complete_voyage(discharge()), scene) }
