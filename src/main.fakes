// Runs the real server for a test, beside an empty database, on a simulated network and clock. The
// test's file has to say `with main`.
import keys { FakeKeys }
import sql
import server/db { Schema }
import server/scenarios
import server/test_db

with scenarios

pub const admin_token: Str = "the admin's token for tests"

// The test database accepts any client, so its password is empty.
with Keys, KeyChecks =
  FakeKeys.with_keys([("DATABASE_URL", "".bytes), ("ADMIN_TOKEN", admin_token.bytes)])

pub fn with_server(scene: fn()) { test_db.run(main, database.Migrations.steps, scene) }

pub fn with_rows(inserts: Sql, scene: fn()) {
  test_db.run(main, database.Migrations.steps, inserts: [inserts], scene)
}
