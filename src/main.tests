// Runs the real server beside an empty database, on a simulated network and clock. The tests that
// do so are in src/scenes, with a file for each subject.
import sql
import server/test_db

pub fn with_server(scene: fn()) { test_db.run(main, database.Migrations.steps, scene) }

// Starts the server on a database that has these rows already.
pub fn with_rows(inserts: [Sql], scene: fn()) {
  test_db.run(main, database.Migrations.steps, inserts: inserts, scene)
}

// Starts it on a database that has these rows, and only the migrations of an older build.
pub fn after_upgrading(build: Size, inserts: [Sql], scene: fn()) {
  test_db.run(main, database.Migrations.steps[..build], inserts: inserts, scene)
}
