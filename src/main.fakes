// Runs the real server beside an empty database, on a simulated network and clock. A file of scenes
// says `with main` to get these providers.
import keys { FakeKeys }
import sql { Sql }
import server/db { Schema }
import server/scenarios
import server/test_db

with scenarios

pub const admin_token: Str = "the admin's token for tests"

// The test database accepts any client, so its password is empty.
with Keys, KeyChecks =
  FakeKeys.with_keys([("DATABASE_URL", "".bytes), ("ADMIN_TOKEN", admin_token.bytes)])

pub fn with_server(scene: fn()) { test_db.run(main, database.Migrations.steps, scene) }

// The server starts on the rows that `history` wrote just before one migration, and has to run the
// rest. A migration's name is private to the library, so `before` is a phrase from its statement.
pub fn with_old_data(history: Sql, before: Str, scene: fn()) {
  steps = database.Migrations.steps
  statements = steps.map(step => step.statement().with_placeholders())
  expect statements.count(text => text.contains(before)) == 1
  at = statements.find_where(text => text.contains(before)) else panic("one has the phrase")
  test_db.run(main, steps[..at], inserts: [history], scene)
}
