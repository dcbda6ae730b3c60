// These send statements straight to the database, as a route that forgot a check would.
import fake_net
import json
import sql
import server/test_db
import ./rules/completion
import ./rules/correction { Celsius, Entry, Factor, Table }
import ./rules/gauging { Liters, Percent, Reading }
import ./rules/samples { numbered }
import ./rules/survey { Loading, Survey, Tank }
import ./scenes/helpers/requests { discharge, loading }
import ./scenes/helpers/rows { insert_claim, set_closed }

with fake_net.Network = test_db.network(),
  Net = fake_net.FakeNet {},
  test_db.TestDb = test_db.new(Migrations.steps)

// Runs the statements in one transaction. Returns why it was refused, or none if it was committed.
fn refusal_of(statements: [Sql]) -> Text? {
  test_db.connect(connection => with db.Pool = db.new_pool(), db.Db = connection {
    db.transaction(tx => {
      for statement in statements { tx.execute(db.unchecked(statement)) }
    }) catch e {
      return "{e.detail()}"
    }

    none
  })
}

fn broken(rule: Str) -> Text? { "it broke the rule {rule}" }

fn in_use(key: Str) -> Text? {
  "a link to another record doesn't allow this change (violates {key})"
}

fn close(ship: Int = 1_002, shore: Int = 1_000) -> Sql { set_closed(ship, shore) }

fn reopen() -> Sql {
  """
    update voyage set is_closed = false, ship_loaded_liters = null, shore_loaded_liters = null
    where id = 1
    """
}

// Voyage 1 has a parcel and a loading. Voyage 2 has one of each that could be moved to it.
fn add_open_voyages() {
  (entries, survey) = (json.encode(samples.crude), loading(ship: 1_002, shore: 1_000))
  expect refusal_of([
    "insert into vessel (name) values ('Tern'), ('Skua')",
    "insert into correction_table (name, entries) values ('Brent', {entries}::text::jsonb)",
    "insert into correction_table (name, entries) values ('Urals', {entries}::text::jsonb)",
    """
      insert into voyage (vessel_id, reference, started_on, table_id)
      values (1, 'V1', '2027-02-01', 1), (1, 'V2', '2027-02-01', 1)
      """,
    "insert into parcel values (1, 0, 'Acme', 1000, 0.5), (2, 1, 'Borealis', 1000, 0.5)",
    "insert into port_call select id, id, {survey}::text::jsonb, 1, now() from voyage",
  ]) is none
}

// Each way to change voyage 1, with the rule that forbids it once she's closed.
fn changes() -> List<(Sql, Text)> {
  [
    ("insert into port_call values (1, 2, '\{}', 1, now())", "call_added_while_open"),
    (
      `update port_call set survey = survey || '{"port":"Hamble"}' where voyage_id = 1`,
      "call_changed_while_open",
    ),
    ("update port_call set number = 3 where voyage_id = 1", "call_changed_while_open"),
    ("update port_call set voyage_id = 2 where voyage_id = 1", "call_changed_while_open"),
    ("update port_call set voyage_id = 1 where voyage_id = 2", "call_changed_while_open"),
    ("delete from port_call where voyage_id = 1", "call_removed_while_open"),
    ("insert into parcel values (1, 1, 'Cygnus', 9, 0)", "parcel_added_while_open"),
    ("update parcel set allowance_percent = 0 where voyage_id = 1", "parcel_changed_while_open"),
    (
      "update parcel set excluded_stages = array['at_sea'] where voyage_id = 1",
      "parcel_changed_while_open",
    ),
    ("update parcel set voyage_id = 2 where voyage_id = 1", "parcel_changed_while_open"),
    ("update parcel set voyage_id = 1 where voyage_id = 2", "parcel_changed_while_open"),
    ("delete from parcel where voyage_id = 1", "parcel_removed_while_open"),
    ("update voyage set vessel_id = 2 where id = 1", "terms_changed_while_open"),
    ("update voyage set reference = 'V9' where id = 1", "terms_changed_while_open"),
    ("update voyage set started_on = '2027-01-01' where id = 1", "terms_changed_while_open"),
    ("update voyage set table_id = 2 where id = 1", "terms_changed_while_open"),
  ]
}

test "the database refuses each change to a closed voyage, and allows it once she's reopened" {
  (change, rule) = changes()[each(0..changes().size)]
  add_open_voyages()
  expect refusal_of([close()]) is none

  expect refusal_of([change]) == broken(rule)
  expect refusal_of([reopen(), change, close()]) == broken(rule)

  expect refusal_of([reopen()]) is none
  expect refusal_of([change]) is none
}

test "a closed voyage can be marked, but not removed" {
  add_open_voyages()
  expect refusal_of([close()]) is none
  expect refusal_of(["update voyage set unreliable_because = 'heavy swell'"]) is none
  expect refusal_of(["delete from port_call", "delete from parcel", "delete from voyage"])
    == broken("voyage_removed_while_open")
}

test "the database refuses a reopening that keeps the acceptance" {
  add_open_voyages()
  expect refusal_of([close(), "update voyage set accepted_because = 'Pump failed' where id = 1"])
    is none
  expect refusal_of([reopen()]) == "a value is invalid (violates accepted_while_closed)"
}

test "the database refuses a reopening that keeps the doubts that were accepted" {
  add_open_voyages()
  accept: Sql = "update voyage set accepted_doubts = array['large_difference'] where id = 1"
  expect refusal_of([close(), accept]) is none
  expect refusal_of([reopen()]) == "a value is invalid (violates doubts_while_closed)"
}

test "the database refuses to exclude a stage that it doesn't know" {
  add_open_voyages()
  expect refusal_of(["update parcel set excluded_stages = array['loading', 'harbor']"])
    == "a value is invalid (violates parcel_excluded_stages_check)"
}

test "the database refuses a change to a table's factors" {
  add_open_voyages()
  expect refusal_of(["update correction_table set entries = entries - 0"])
    == broken("table_is_final")
}

test "a closed voyage's table can't be replaced by one with other factors" {
  add_open_voyages()
  expect refusal_of([close()]) is none
  expect refusal_of([
    """
      with removed as (delete from correction_table where id = 1 returning *)
      insert into correction_table select id, name, entries - 0 from removed
      """,
  ]) == in_use("voyage_table_id_fkey")
}

// Each table that another refers to, with the key that's checked first.
fn referred_to() -> List<(Sql, Text)> {
  [
    ("account", "port_call_entered_by_fkey"),
    ("correction_table", "voyage_table_id_fkey"),
    ("vessel", "voyage_vessel_id_fkey"),
    ("voyage", "parcel_voyage_id_fkey"),
  ]
}

// The rules above go by ids, so they only hold if an id keeps to its row.
test "no row that a closed voyage rests on can give its id to another" {
  (rows, key) = referred_to()[each(0..referred_to().size)]
  vacate: Sql = if each(true, false) {
    "delete from {rows} where id = 1"
  } else {
    "update {rows} set id = 9 where id = 1"
  }

  // A table that lacks one of these columns ignores it.
  other = `{"id":1,"name":"Other","reference":"V9","is_closed":false,`
    + `"ship_loaded_liters":null,"shore_loaded_liters":null}`

  add_open_voyages()
  expect refusal_of([close()]) is none
  expect refusal_of([
    """
      with vacated as ({vacate} returning {rows} as old_row)
      insert into {rows}
      select other.* from vacated, jsonb_populate_record(old_row, {other}::text::jsonb) as other
      """,
  ]) == in_use(key)
}

// This finds each key by itself, including any that's added later.
test "each foreign key keeps to the row that it was given" {
  loose = test_db.connect(connection => with db.Pool = db.new_pool(), db.Db = connection {
    db.all<Text>(db.unchecked("""
      select conname from pg_constraint
      where contype = 'f' and (confupdtype, confdeltype) <> ('r', 'r') order by conname
      """))
  })

  expect loose == []
}

// ## Claims

fn add_claim(receiver: Str = "Acme", reference: Str = "C1") -> Sql {
  insert_claim(100, reference, receiver)
}

fn void_claim() -> Sql {
  "update claim set status = 'void', void_because = 'Withdrawn' where id = 1"
}

test "the database keeps a parcel for each claim that isn't void" {
  dropping: Sql = each(
    "delete from parcel where voyage_id = 1",
    "update parcel set receiver = 'Cygnus' where voyage_id = 1",
    "update parcel set voyage_id = 2 where voyage_id = 1",
  )
  add_open_voyages()
  expect refusal_of([add_claim()]) is none
  expect refusal_of([add_claim("Borealis", "C2")]) == broken("claim_has_parcel")
  expect refusal_of([dropping]) == broken("claim_has_parcel")
  expect refusal_of([void_claim(), dropping]) is none
}

// Pays on claim `id`, of the 150 liters that are payable.
fn settle(id: Int, paid: Int) -> Sql {
  """
    update claim set status = 'settled', paid_liters = {paid}, payable_liters = 150,
      settled_because = 'Agreed', settled_by = 1, settled_at = now(), kept_report = '\{}'
    where id = {id}
    """
}

const unsettled: Sql = """
  paid_liters = null, payable_liters = null, settled_because = null, settled_by = null,
  settled_at = null, kept_report = null
  """

// Each way to change claim 1 once it's settled, with the rule that forbids it.
fn claim_changes() -> List<(Sql, Text)> {
  [
    ("update claim set id = 9", "claim_is_final"),
    ("update claim set voyage_id = 2", "claim_is_final"),
    ("update claim set receiver = 'Cygnus'", "claim_is_final"),
    ("update claim set reference = 'C9'", "claim_is_final"),
    ("update claim set received_on = '2027-03-02'", "claim_is_final"),
    ("update claim set claimed_liters = 101", "claim_is_final"),
    ("update claim set paid_liters = 99", "settlement_is_final"),
    ("update claim set payable_liters = 151", "settlement_is_final"),
    ("update claim set settled_because = null", "settlement_is_final"),
    ("update claim set settled_by = 2", "settlement_is_final"),
    ("update claim set settled_at = '2027-01-01'", "settlement_is_final"),
    ("update claim set kept_report = '[]'", "settlement_is_final"),
    (
      "update claim set status = 'void', void_because = 'Withdrawn', {unsettled}",
      "settlement_is_final",
    ),
    ("delete from claim", "claim_is_kept"),
  ]
}

test "the database refuses each change to a claim or its settlement, even once it's void" {
  (change, rule) = claim_changes()[each(0..claim_changes().size)]
  add_open_voyages()
  expect refusal_of([
    "insert into account (name, role) values ('ann', 'claims')",
    "insert into parcel values (1, 1, 'Cygnus', 9, 0), (2, 0, 'Acme', 9, 0)",
    add_claim(),
    settle(1, 100),
  ]) is none
  expect refusal_of([change]) == broken(rule)

  expect refusal_of([void_claim()]) is none
  expect refusal_of([change]) == broken(rule)
}

test "the database never takes a claim back to an earlier status" {
  add_open_voyages()
  expect refusal_of([add_claim(), add_claim(reference: "C2"), void_claim(), settle(2, 9)]) is none
  expect refusal_of(["update claim set status = 'open', {unsettled} where id = 2"])
    == broken("settlement_is_final")
  expect refusal_of(["update claim set status = 'open', void_because = null where id = 1"])
    == broken("claim_is_final")
  expect refusal_of(["update claim set void_because = 'Other' where id = 1"])
    == broken("claim_is_final")
}

test "the database refuses a payment that takes a receiver's total above what's payable" {
  add_open_voyages()
  expect refusal_of([add_claim(), add_claim(reference: "C2"), add_claim(reference: "C3")]) is none
  expect refusal_of([settle(1, 100), settle(2, 51)]) == broken("paid_within_payable")
  expect refusal_of([settle(1, 100)]) is none
  expect refusal_of([settle(2, 51)]) == broken("paid_within_payable")
  expect refusal_of([settle(2, 50)]) is none

  expect refusal_of([
    """
      insert into claim
      values (9, 1, 'Acme', 'C9', '2027-03-01', 9, 'settled', null, 9, 150, null, 1, now(), '\{}')
      """,
  ]) == broken("claim_starts_open")

  expect refusal_of([void_claim()]) is none
  expect refusal_of([settle(3, 100)]) is none
}

// db_rules refuses to truncate a table that has rules, without naming one of them.
test "claims can't be removed all at once" {
  add_open_voyages()
  expect refusal_of([add_claim()]) is none
  expect refusal_of(["truncate claim"]) == "it failed"
  expect refusal_of(["delete from claim"]) == broken("claim_is_kept")  // So it's still there.
}

// ## Stored totals

test "the database refuses totals that aren't those of the surveys" {
  add_open_voyages()
  wrong = each(close(ship: 1_001), close(shore: 1_001), close(ship: 1_000, shore: 1_002))
  expect refusal_of([wrong]) == broken("totals_match_surveys")

  expect refusal_of([close()]) is none
  expect refusal_of([wrong]) == broken("totals_match_surveys")
  expect refusal_of(["update voyage set ship_loaded_liters = 9 where id = 1"])
    == broken("totals_match_surveys")
}

test "no totals match a voyage that has no loading, or a reading outside its table" {
  add_open_voyages()
  too_warm = loading().replace("15.00", "45.01")
  change: Sql = if each(true, false) {
    "delete from port_call"
  } else {
    "insert into port_call values (1, 2, {too_warm}::text::jsonb, 1, now())"
  }

  expect refusal_of([change]) is none
  expect refusal_of([close()]) == broken("totals_match_surveys")
}

test "a voyage can't be added as closed" {
  add_open_voyages()
  expect refusal_of(["insert into voyage values (9, 1, 'V9', '2027-01-01', 1, null, true, 9, 9)"])
    == broken("totals_match_surveys")
}

type Covered = Celsius where -5 <= it <= 45
data Drawn { oil: Liters, free_water: u8, residue: u8, celsius: Covered, water_percent: Percent }

// It's small enough that a loading made of it always moves cargo the right way.
fn Drawn.reading(self) -> Reading {
  Reading {
    liters: @oil / 4 + @free_water + @residue,
    free_water_liters: @free_water,
    residue_liters: @residue,
    celsius: @celsius,
    water_percent: @water_percent,
  }
}

// If the two ever differed by a liter, a good voyage couldn't be closed.
test "the database's totals agree with the program's" (
  first: (Drawn, Drawn),
  more: List<(Drawn, Drawn)>,
  factors: [Factor; 3],
) {
  entries: Table = [
    Entry { celsius: -5, factor: factors[0] },
    Entry { celsius: 0.02, factor: factors[1] },
    Entry { celsius: 45, factor: factors[2] },
  ]

  full = Reading { liters: 1_000_000_000, residue_liters: 1_000_000_000, celsius: 0 }
  loadings = ([first] + more).map(((aboard, ashore)) => Survey.loading(Loading {
    port: "Sullom Voe",
    ship: [Tank { name: "1", before: aboard.reading(), after: full }],
    shore: [Tank { name: "T7", before: full, after: ashore.reading() }],
  }))

  surveys = loadings + [json.decode<Survey>(discharge())]
  voyage = completion.check_voyage(numbered(surveys), entries, [samples.parcel("Acme", 1_000)])

  add_open_voyages()
  expect refusal_of([
    "insert into correction_table (name, entries) values ('Drawn', {json.encode(entries)}::text::jsonb)",
    "update voyage set table_id = 3",
    "delete from port_call",
    """
      insert into port_call select 1, number, survey, 1, now()
      from jsonb_array_elements({json.encode(surveys)}::text::jsonb) with ordinality as sent (survey, number)
      """,
  ]) is none
  expect refusal_of([close(voyage.ship_loaded(), voyage.shore_loaded())]) is none
}
