// A scene runs the real server beside a database of its own, on a simulated network and clock. A
// file of scenes says `with main`, and each of its tests starts the server by a function here.
import keys { FakeKeys }
import sql
import server/db { Schema }
import server/scenarios
import server/test_db

with scenarios

pub const admin_token: Str = "the admin's token for tests"

// The test database accepts any client, so its password is empty.
with Keys, KeyChecks =
  FakeKeys.with_keys([("DATABASE_URL", "".bytes), ("ADMIN_TOKEN", admin_token.bytes)])

pub fn with_server(scene: fn()) { test_db.run(main, database.Migrations.steps, scene) }

// A release is known by how many of the migrations it had.
pub table Release | migrations: Size {
  first           | 10
  before_stages   | 15
  before_card_use | 20
  current         | database.Migrations.steps.size
}

// Starts on a database in which that release has saved these rows. The server upgrades it.
pub fn with_rows_from(release: Release, rows: Sql, scene: fn()) {
  test_db.run(main, database.Migrations.steps[..release.migrations], inserts: [rows], scene)
}
