// Who is calling, and which rows they may reach. A statement takes each table from one of these
// functions, so a handler can only write to a table if it has the caller that the function asks
// for.

import json { Json }
import keys
import sql { Row }
import server/auth
import server/http { SignedIn, Staff }
import server/tables
import server/verbs

// ## Callers
// A handler's first parameter is a SignedIn (any role), a ClaimsStaff or an Admin.

// In order of rank, since the library knows a role by its number.
pub type Role = surveyor | claims | admin
pub Role is Json
pub Role is Row

pub type ClaimsStaff = verbs.HasRole<Text, 1>  // Role.claims, or above
pub type Admin = Staff<Text>

// The first migration adds this account.
pub const first_admin_id = 1

data TokenOwner is Row { id: Int, role: Role }

// The first admin's token is a setting. Every other is stored, as its hash.
pub fn sign_in(request: http.SignInRequest, admin_token: keys.Key) -> auth.SignIn<Text> {
  proof = auth.verify_key("ADMIN_TOKEN", request.bearer(), admin_token) catch e {
    return auth.key_unavailable(e)
  }

  if proof is not none {
    return auth.by_proof_lookup(proof, _ => :found("{first_admin_id}", Int(Role.admin)))
  }

  auth.by_hash(request.bearer(), hash => {
    owner = Accounts.whole().find_by_token<TokenOwner>("token_hash", hash) else return :unknown
    :found("{owner.id}", Int(owner.role))
  })
}

pub fn account_id(caller: SignedIn<Text>) -> Int {
  caller.id.to_int() else panic("sign_in names each caller by their account's id")
}

// ## Tables
// One company uses the service, so its records have no owner. Anyone signed in may read them, apart
// from claims.

pub type Accounts {}

Accounts is tables.OfMember {
  name = "account"
  member_column = "id"
}

pub fn accounts_to_edit(admin: Admin) -> sql.Writable<Accounts, sql.Everyone> {
  Accounts.whole().for_staff(admin)
}

pub type Vessels {}
Vessels is tables.Shared { name = "vessel" }

pub fn vessels() -> sql.Rows<Vessels> { Vessels.rows().read_only() }
pub fn vessels_to_edit(_: ClaimsStaff) -> sql.Writable<Vessels, sql.Everyone> { Vessels.rows() }

pub type CorrectionTables {}

CorrectionTables is tables.Shared {
  name = "correction_table"
  fixed = ["entries"]
}

pub fn correction_tables() -> sql.Rows<CorrectionTables> { CorrectionTables.rows().read_only() }

pub fn correction_tables_to_edit(_: ClaimsStaff) -> sql.Writable<CorrectionTables, sql.Everyone> {
  CorrectionTables.rows()
}

pub type Voyages {}
Voyages is tables.Shared { name = "voyage" }

pub fn voyages() -> sql.Rows<Voyages> { Voyages.rows().read_only() }
pub fn voyages_to_edit(_: ClaimsStaff) -> sql.Writable<Voyages, sql.Everyone> { Voyages.rows() }

pub type Parcels {}
Parcels is tables.Shared { name = "parcel" }

pub fn parcels() -> sql.Rows<Parcels> { Parcels.rows().read_only() }
pub fn parcels_to_edit(_: ClaimsStaff) -> sql.Writable<Parcels, sql.Everyone> { Parcels.rows() }

pub type PortCalls {}
PortCalls is tables.Shared { name = "port_call" }

pub fn port_calls() -> sql.Rows<PortCalls> { PortCalls.rows().read_only() }

pub fn port_calls_to_edit(_: SignedIn<Text>) -> sql.Writable<PortCalls, sql.Everyone> {
  PortCalls.rows()
}

pub type Claims {}

Claims is tables.Shared {
  name = "claim"
  fixed = ["voyage_id", "receiver", "reference", "received_on", "claimed_liters"]
}

pub fn claims(_: ClaimsStaff) -> sql.Rows<Claims> { Claims.rows().read_only() }
pub fn claims_to_edit(_: ClaimsStaff) -> sql.Writable<Claims, sql.Everyone> { Claims.rows() }
