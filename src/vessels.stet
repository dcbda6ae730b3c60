// The company's tankers.
import error
import json { Json }
import server/db { Page, Tx }
import server/http { Created, SignedIn }
import server/verbs { Verbs }
import ./access { ClaimsStaff }
import ./api { Added, Named, Paging }
import ./rules/names { Name }

pub fn add_routes(edit router: http.Router<Text>) {
  router.change("POST /vessels", add_vessel)
  router.read("GET /vessels", list_vessels)
}

data NewVessel is Json { name: Name }

fn add_vessel(staff: ClaimsStaff, edit tx: Tx, new: NewVessel) -> Created<Added> {
  added = tx.execute_one<Added>("""
    insert into {access.vessels_to_edit(staff)} (name) values ({new.name})
    on conflict (name) do nothing returning *
    """)
  Created(added else fail error.conflict("a vessel already has that name", code: "name_taken"))
}

fn list_vessels(_: SignedIn<Text>, paging: Paging) -> Page<Named> {
  db.page<Named>(access.vessels(), "id", paging.page())
}

// For a transaction that has read her history, and mustn't commit after a change to it. A trigger
// has each closing, reopening or change of a mark read the row that this writes, and so does the
// check of terms that name her. So if the two overlap, each has read what the other writes, and the
// database has the later one start again.
pub fn hold_history(staff: ClaimsStaff, edit tx: Tx, id: Int) {
  tx.must_change("update {access.vessels_to_edit(staff)} set name = name where id = {id}")
}
