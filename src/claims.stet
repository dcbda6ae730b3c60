// Claims staff record what each receiver claims for a voyage, and settle it. A settlement keeps the
// report that it was paid on.
import error
import format
import json { Json }
import sql { Row }
import time { Date }
import server/db { Page, Tx }
import server/http { Created }
import server/verbs { Verbs }
import ./access { ClaimsStaff }
import ./api { Paging }
import ./refusals
import ./reports
import ./rules/names { Name }
import ./rules/reasons { Reason }
import ./rules/settlement { ClaimedLiters, Payment }
import ./vessels
import ./voyages

pub fn add_routes(edit router: http.Router<Text>) {
  router.change("POST /voyages/:id/claims", add_claim)
  router.read("GET /claims", list_claims)
  router.with(api.whole_voyage_limits(), group => {
    group.query("GET /claims/:id", show_claim)
    group.change("POST /claims/:id/settle", settle)
  })

  router.query("GET /claims/:id/report", show_kept_report)
  router.change("POST /claims/:id/void", void_claim)
}

type Status is Json, Row = open | settled | void

data Entered is Json, Row {
  id: Int,
  voyage_id: Int,
  receiver: Text,
  reference: Text,
  received_on: Date,
  claimed_liters: ClaimedLiters,
}

// It leaves out the kept report, which may be large.
data ClaimRow is Row {
  entered: Entered,
  status: Status,
  void_because: Text?,
  paid_liters: Int?,
  settled_because: Text?,
  settled_by: Int?,
  settled_at: Moment?,
}

data Settlement { paid_liters: Int, reason: Text?, settled_by: Int, settled_at: Moment }
Settlement is Json { writes_null = true }

// The database stores all of a settlement or none of it.
fn ClaimRow.settlement(self) -> Settlement? {
  Settlement {
    paid_liters: try @paid_liters,
    reason: @settled_because,
    settled_by: try @settled_by,
    settled_at: try @settled_at,
  }
}

data Claim {
  entered: format.Flat<Entered>,
  status: Status,
  settlement: Settlement?,
  void_because: Text?,
}

Claim is Json { writes_null = true }

fn ClaimRow.view(self) -> Claim {
  Claim {
    entered: format.Flat(@entered),
    status: @status,
    settlement: @settlement(),
    void_because: @void_because,
  }
}

fn get(staff: ClaimsStaff, edit tx: Tx, id: Int) -> ClaimRow {
  error.found(tx.find<ClaimRow>(access.claims(staff), id))
}

data NewClaim is Json {
  receiver: Name,
  reference: Name,
  received_on: Date,
  claimed_liters: ClaimedLiters,
}

data AddedClaim is Json, Row { id: Int, status: Status }

fn add_claim(staff: ClaimsStaff, edit tx: Tx, id: Int, new: NewClaim) -> Created<AddedClaim> {
  voyage = voyages.get(edit tx, id)
  if not voyage.parcels(edit tx).any(parcel => parcel.receiver == new.receiver) {
    fail error.new(422, "the receiver has no parcel on this voyage", code: "unknown_receiver")
  }

  added = tx.execute_one<AddedClaim>("""
    insert into {access.claims_to_edit(staff)}
      (voyage_id, receiver, reference, received_on, claimed_liters)
    values ({id}, {new.receiver}, {new.reference}, {new.received_on}, {new.claimed_liters})
    on conflict (voyage_id, reference) where status <> 'void' do nothing returning id, status
    """)
    else fail error.conflict(
      "the voyage already has a claim with that reference",
      code: "reference_taken",
    )
  Created(added)
}

data Filter is http.Query { status: Status? = none, voyage_id: Int? = none }

fn list_claims(staff: ClaimsStaff, filter: Filter, paging: Paging) -> Page<Claim> {
  var rows = access.claims(staff)
  if filter.status is some(status) { rows = rows.where("status = {status}") }
  if filter.voyage_id is some(voyage_id) { rows = rows.where("voyage_id = {voyage_id}") }
  page = db.page<ClaimRow>(rows, "id", paging.page())
  Page { items: page.items.map(item => item.view()), next: page.next }
}

data OfferedClaim { details: format.Flat<Claim>, offer_liters: Int? }
OfferedClaim is Json { writes_null = true }

fn show_claim(staff: ClaimsStaff, edit tx: Tx, id: Int) -> OfferedClaim {
  found = get(staff, edit tx, id)
  OfferedClaim { details: format.Flat(found.view()), offer_liters: found.offer(staff, edit tx) }
}

fn ClaimRow.offer(self, staff: ClaimsStaff, edit tx: Tx) -> Int? {
  if @status != :open { return none }
  voyage = voyages.get(edit tx, @entered.voyage_id)
  if not voyage.is_closed { return none }

  current = reports.report_of(staff, edit tx, voyage)
  own = settlement.recommendation_for(@entered.receiver, current.report.value)
  settlement.offer_liters(@entered.claimed_liters, own)
}

fn settle(staff: ClaimsStaff, edit tx: Tx, id: Int, payment: Payment) {
  claim if succeeds { settlement.check_payment(payment) returned _ }

  found = get(staff, edit tx, id)
  if found.status != :open {
    fail error.conflict("the claim is already settled or void", code: "claim_not_open")
  }

  // Without the lock, a payment on the old figures could commit after a correction was answered.
  voyage = voyages.get_locked(staff, edit tx, found.entered.voyage_id)
  current = reports.report_of(staff, edit tx, voyage)
  own = settlement.recommendation_for(found.entered.receiver, current.report.value)
  refusals.explain(() => {
    settlement.check_payment(payment, found.entered.claimed_liters, own, current.warnings)
  })

  // If any parcel has an exclusion, the warnings rest on the vessel's other voyages, and so may
  // what's payable.
  if current.report.value.rests_on_history() {
    vessels.hold_history(staff, edit tx, voyage.vessel_id)
  }

  tx.must_change("""
    update {access.claims_to_edit(staff)}
    set status = 'settled', paid_liters = {payment.paid_liters},
      payable_liters = {own.payable_liters}, settled_because = {payment.reason},
      settled_by = {access.account_id(staff.caller)}, settled_at = now(),
      kept_report = {json.encode(current)}
    where id = {id}
    """)
}

data KeptReport is Row { id: Int, kept_report: Text? }

fn show_kept_report(staff: ClaimsStaff, edit tx: Tx, id: Int) -> http.Response {
  kept = error.found(tx.find<KeptReport>(access.claims(staff), id)).kept_report
    else fail error.conflict("the claim was never settled", code: "not_settled")
  http.json(200, kept)
}

data Voiding is Json { reason: Reason }

fn void_claim(staff: ClaimsStaff, edit tx: Tx, id: Int, voiding: Voiding) {
  if get(staff, edit tx, id).status == :void {
    fail error.conflict("the claim is already void", code: "claim_void")
  }

  tx.must_change("""
    update {access.claims_to_edit(staff)} set status = 'void', void_because = {voiding.reason}
    where id = {id}
    """)
}
