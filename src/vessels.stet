// The company's tankers.
import error
import json { Json }
import server/db { Tx }
import server/http { Created }
import server/verbs { Verbs }
import ./access { ClaimsStaff }
import ./api { Added }
import ./rules/names { Name }

pub fn add_routes(edit router: http.Router<Text>) { router.change("POST /vessels", add_vessel) }

data NewVessel is Json { name: Name }

fn add_vessel(staff: ClaimsStaff, edit tx: Tx, new: NewVessel) -> Created<Added> {
  added = tx.execute_one<Added>("""
    insert into {access.vessels_to_edit(staff)} (name) values ({new.name})
    on conflict (name) do nothing returning *
    """)
  Created(added else fail error.conflict("a vessel already has that name", code: "name_taken"))
}
