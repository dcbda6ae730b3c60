// Starts the real server for a scene, beside a database of its own, on a simulated network and
// clock. A file of scenes says `with main` to get these providers.
import keys { FakeKeys }
import sql
import server/db { Schema }
import server/scenarios
import server/test_db
import ./scenes/helpers/requests { admin_token }

with scenarios

// The test database accepts any client, so its password is empty.
with Keys, KeyChecks =
  FakeKeys.with_keys([("DATABASE_URL", "".bytes), ("ADMIN_TOKEN", admin_token.bytes)])

pub fn with_server(scene: fn()) { with_rows([], scene) }

// The database starts with what `inserts` add. That takes no requests, so a simulation has time for
// many orders.
pub fn with_rows(inserts: [Sql], scene: fn()) {
  test_db.run(main, database.Migrations.steps, inserts: inserts, scene)
}

// The same, but the rows are stored by an older build, and the server migrates them as it starts.
// That build's migrations end just before the first whose statement mentions `lacking`.
pub fn with_old_rows(lacking: Str, inserts: [Sql], scene: fn()) {
  // A step doesn't show its name, so it's found by its statement.
  steps = database.Migrations.steps
  first_new = steps.find_where(step => step.statement().with_placeholders().contains(lacking))
    else panic("no migration has {lacking}")
  test_db.run(main, steps[..first_new], inserts: inserts, scene)
}
