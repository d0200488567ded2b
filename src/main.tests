// The tests in scenes/ run the real server beside an empty database, on a simulated network and
// clock.
import sql
import server/db { Schema }
import server/test_db

// The database starts with `migrations` and then `inserts`, and main runs any later migrations.
pub fn with_server(
  migrations: [db.Step] = database.Migrations.steps,
  settings: [Str] = [],
  inserts: [Sql] = [],
  scene: fn(),
) {
  test_db.run(main, migrations, settings: settings, inserts: inserts, scene)
}
