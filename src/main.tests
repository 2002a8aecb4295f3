// Starts the real server beside a database, on a simulated network and clock. The tests that use it
// are in src/scenes, with a file for each subject, and in src/comparison.tests.
import sql
import server/db { Schema }
import server/test_db

// The database begins with `migrations` and then `inserts`, and the server runs any later steps.
pub fn with_server(
  migrations: [db.Step] = database.Migrations.steps,
  inserts: [Sql] = [],
  settings: [Str] = [],
  scene: fn(),
) {
  test_db.run(main, migrations, settings: settings, inserts: inserts, scene)
}
