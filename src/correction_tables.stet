// The supplied correction tables. One can't be changed once it's added, since reports rest on it.
import error
import json { Json }
import sql { Row }
import server/db { Page, Tx }
import server/http { Created, SignedIn }
import server/verbs { Verbs }
import ./access { ClaimsStaff }
import ./api { Added, Named, Paging }
import ./rules/correction { Table }
import ./rules/names { Name }

pub fn add_routes(edit router: http.Router<Text>) {
  router.change("POST /tables", add_table)
  router.read("GET /tables", list_tables)
  router.query("GET /tables/:id", show_table)
}

data NewTable is Json { name: Name, entries: Table }
pub data StoredTable is Json, Row { id: Int, name: Text, entries: json.AsText<Table> }

pub fn find(edit tx: Tx, id: Int) -> StoredTable? {
  tx.find<StoredTable>(access.correction_tables(), id)
}

fn add_table(staff: ClaimsStaff, edit tx: Tx, new: NewTable) -> Created<Added> {
  added = tx.execute_one<Added>("""
    insert into {access.correction_tables_to_edit(staff)} (name, entries)
    values ({new.name}, {json.AsText(new.entries)})
    on conflict (name) do nothing returning *
    """)
  Created(added else fail error.conflict("a table already has that name", code: "name_taken"))
}

fn list_tables(_: SignedIn<Text>, paging: Paging) -> Page<Named> {
  db.page<Named>(access.correction_tables(), "id", paging.page())
}

fn show_table(_: SignedIn<Text>, edit tx: Tx, id: Int) -> StoredTable {
  error.found(find(edit tx, id))
}
