// Claims staff enter each voyage, with its receivers' parcels, and may mark it unreliable.
import error
import format
import json { Json }
import sql { Row }
import time { Date }
import server/db { Page, Tx }
import server/http { Created, SignedIn }
import server/row
import server/verbs { Verbs }
import ./access { ClaimsStaff }
import ./api { Added, Named, Paging }
import ./correction_tables
import ./rules/contract { Parcel, Parcels }
import ./rules/correction { Table }
import ./rules/names { Name }
import ./rules/reasons { Reason }

pub fn add_routes(edit router: http.Router<Text>) {
  router.change("POST /voyages", add_voyage)
  router.change("PUT /voyages/:id", replace_terms)
  router.read("GET /voyages", list_voyages)
  router.query("GET /voyages/:id", show_voyage)
  router.change("PUT /voyages/:id/unreliable", mark_unreliable)
  router.change("DELETE /voyages/:id/unreliable", remove_mark)
}

pub data Voyage is Json, Row {
  id: Int,
  vessel_id: Int,
  reference: Text,
  started_on: Date,
  table_id: Int,
  is_closed: Bool,
  unreliable_because: Text?,
}

pub fn get(edit tx: Tx, id: Int) -> Voyage { error.found(tx.find<Voyage>(access.voyages(), id)) }

// Nobody else can reopen, mark or lock her until this transaction ends. It's a write, and not a
// `for update`, so that one who waits for it starts again at once. Otherwise they'd go on with what
// they saw before the wait, and only find the conflict after working out a whole report.
pub fn get_locked(staff: ClaimsStaff, edit tx: Tx, id: Int) -> Voyage {
  error.found(
    tx.execute_one<Voyage>(
      "update {access.voyages_to_edit(staff)} set reference = reference where id = {id} returning *"
    )
  )
}

// Each change to a voyage's terms or surveys starts here.
pub fn get_open(edit tx: Tx, id: Int) -> Voyage {
  voyage = get(edit tx, id)
  if voyage.is_closed {
    fail error.conflict("the voyage is closed", code: "voyage_closed")
  }

  voyage
}

pub fn Voyage.parcels(self, edit tx: Tx) -> Parcels {
  Parcels.of(
    tx.all<Parcel>("select * from {access.parcels()} where voyage_id = {@id} order by position")
  ) else panic("a voyage's parcels were checked when they were saved")
}

pub fn Voyage.factors(self, edit tx: Tx) -> Table {
  stored = correction_tables.find(edit tx, @table_id) else panic("a foreign key keeps the table")
  stored.entries.value
}

data Terms is Json {
  vessel_id: Int,
  reference: Name,
  started_on: Date,
  table_id: Int,
  parcels: Parcels,
}

fn add_voyage(staff: ClaimsStaff, edit tx: Tx, terms: Terms) -> Created<Added> {
  check_terms(edit tx, terms, replacing: none)
  added = row.required(tx.execute_one<Added>("""
    insert into {access.voyages_to_edit(staff)} (vessel_id, reference, started_on, table_id)
    values ({terms.vessel_id}, {terms.reference}, {terms.started_on}, {terms.table_id})
    returning *
    """))
  add_parcels(staff, edit tx, added.id, terms.parcels)
  Created(added)
}

fn replace_terms(staff: ClaimsStaff, edit tx: Tx, id: Int, terms: Terms) {
  voyage = get_open(edit tx, id)
  check_terms(edit tx, terms, replacing: voyage.id)
  check_keeps_claimants(staff, edit tx, id, terms.parcels)
  tx.must_change("""
    update {access.voyages_to_edit(staff)}
    set vessel_id = {terms.vessel_id}, reference = {terms.reference},
      started_on = {terms.started_on}, table_id = {terms.table_id}
    where id = {id}
    """)
  tx.execute("delete from {access.parcels_to_edit(staff)} where voyage_id = {id}")
  add_parcels(staff, edit tx, id, terms.parcels)
}

// The database's keys refuse these too, but couldn't tell the caller what to mend.
fn check_terms(edit tx: Tx, terms: Terms, replacing: Int?) {
  _ = error.check_field(
    "vessel_id",
    tx.find<Named>(access.vessels(), terms.vessel_id),
    "isn't known",
  )
  _ = error.check_field(
    "table_id",
    tx.find<Named>(access.correction_tables(), terms.table_id),
    "isn't known",
  )

  namesake = tx.one<Int>("""
    select id from {access.voyages()}
    where vessel_id = {terms.vessel_id} and reference = {terms.reference}
    """)
  if namesake is not none and namesake != replacing {
    fail error.conflict(
      "the vessel already has a voyage with that reference",
      code: "reference_taken",
    )
  }
}

fn check_keeps_claimants(staff: ClaimsStaff, edit tx: Tx, voyage_id: Int, parcels: Parcels) {
  receivers = parcels.map(parcel => parcel.receiver)
  stranded = tx.one<Int>("""
    select id from {access.claims(staff)}
    where voyage_id = {voyage_id} and status <> 'void' and receiver <> all({receivers})
    order by id limit 1
    """)
  if stranded is some(id) {
    fail error.conflict(
      "the terms leave out the receiver of claim {id}",
      code: "receiver_has_claim",
    )
  }
}

data ParcelRow is Row { voyage_id: Int, position: Int, parcel: Parcel }

fn add_parcels(staff: ClaimsStaff, edit tx: Tx, voyage_id: Int, parcels: Parcels) {
  rows = List.filled_by(parcels.size, position => ParcelRow {
    voyage_id,
    position,
    parcel: parcels[position],
  })

  _ = tx.insert_all(access.parcels_to_edit(staff), rows)
}

data Filter is http.Query { vessel_id: Int? = none }

fn list_voyages(_: SignedIn<Text>, filter: Filter, paging: Paging) -> Page<Voyage> {
  var rows = access.voyages()
  if filter.vessel_id is some(vessel_id) { rows = rows.where("vessel_id = {vessel_id}") }
  db.page<Voyage>(rows, "id", paging.page())
}

data VoyageDetails is Json { voyage: format.Flat<Voyage>, parcels: Parcels }

fn show_voyage(_: SignedIn<Text>, edit tx: Tx, id: Int) -> VoyageDetails {
  voyage = get(edit tx, id)
  VoyageDetails { voyage: format.Flat(voyage), parcels: voyage.parcels(edit tx) }
}

data Mark is Json { reason: Reason }

fn mark_unreliable(staff: ClaimsStaff, edit tx: Tx, id: Int, mark: Mark) {
  tx.must_change(
    "update {access.voyages_to_edit(staff)} set unreliable_because = {mark.reason} where id = {id}"
  )
}

fn remove_mark(staff: ClaimsStaff, edit tx: Tx, id: Int) {
  tx.must_change(
    "update {access.voyages_to_edit(staff)} set unreliable_because = null where id = {id}"
  )
}
