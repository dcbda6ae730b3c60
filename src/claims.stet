// Claims staff record what each receiver claims for a voyage.
import error
import format
import json { Json }
import sql { Row }
import time { Date }
import server/db { Page, Tx }
import server/http { Created }
import server/verbs { Verbs }
import ./access { ClaimsStaff }
import ./api { Paging }
import ./reports
import ./rules/names { Name }
import ./rules/reasons { Reason }
import ./rules/settlement { ClaimedLiters }
import ./voyages

pub fn add_routes(edit router: http.Router<Text>) {
  router.change("POST /voyages/:id/claims", add_claim)
  router.read("GET /claims", list_claims)
  router.with(api.whole_voyage_limits(), group => group.query("GET /claims/:id", show_claim))
  router.change("POST /claims/:id/void", void_claim)
}

type Status is Json, Row = open | settled | void

data Claim is Row {
  id: Int,
  voyage_id: Int,
  receiver: Text,
  reference: Text,
  received_on: Date,
  claimed_liters: ClaimedLiters,
  status: Status,
  void_because: Text?,
}

Claim is Json { writes_null = true }

fn get(staff: ClaimsStaff, edit tx: Tx, id: Int) -> Claim {
  error.found(tx.find<Claim>(access.claims(staff), id))
}

data NewClaim is Json {
  receiver: Name,
  reference: Name,
  received_on: Date,
  claimed_liters: ClaimedLiters,
}

data AddedClaim is Json, Row { id: Int, status: Status }

fn add_claim(staff: ClaimsStaff, edit tx: Tx, id: Int, new: NewClaim) -> Created<AddedClaim> {
  voyage = voyages.get(edit tx, id)
  if not voyage.parcels(edit tx).any(parcel => parcel.receiver == new.receiver) {
    fail error.new(422, "the receiver has no parcel on this voyage", code: "unknown_receiver")
  }

  added = tx.execute_one<AddedClaim>("""
    insert into {access.claims_to_edit(staff)}
      (voyage_id, receiver, reference, received_on, claimed_liters)
    values ({id}, {new.receiver}, {new.reference}, {new.received_on}, {new.claimed_liters})
    on conflict (voyage_id, reference) where status <> 'void' do nothing returning id, status
    """)
    else fail error.conflict(
      "the voyage already has a claim with that reference",
      code: "reference_taken",
    )
  Created(added)
}

data Filter is http.Query { status: Status? = none, voyage_id: Int? = none }

fn list_claims(staff: ClaimsStaff, filter: Filter, paging: Paging) -> Page<Claim> {
  var rows = access.claims(staff)
  if filter.status is some(status) { rows = rows.where("status = {status}") }
  if filter.voyage_id is some(voyage_id) { rows = rows.where("voyage_id = {voyage_id}") }
  db.page<Claim>(rows, "id", paging.page())
}

data OfferedClaim { entered: format.Flat<Claim>, offer_liters: Int? }
OfferedClaim is Json { writes_null = true }

fn show_claim(staff: ClaimsStaff, edit tx: Tx, id: Int) -> OfferedClaim {
  entered = get(staff, edit tx, id)
  OfferedClaim { entered: format.Flat(entered), offer_liters: entered.offer(staff, edit tx) }
}

fn Claim.offer(self, staff: ClaimsStaff, edit tx: Tx) -> Int? {
  if @status != :open { return none }
  voyage = voyages.get(edit tx, @voyage_id)
  if not voyage.is_closed { return none }
  settlement.offer_liters(
    @receiver,
    @claimed_liters,
    reports.report_of(staff, edit tx, voyage).report.value,
  )
}

data Voiding is Json { reason: Reason }

fn void_claim(staff: ClaimsStaff, edit tx: Tx, id: Int, voiding: Voiding) {
  if get(staff, edit tx, id).status == :void {
    fail error.conflict("the claim is already void", code: "claim_void")
  }

  tx.must_change("""
    update {access.claims_to_edit(staff)} set status = 'void', void_because = {voiding.reason}
    where id = {id}
    """)
}
