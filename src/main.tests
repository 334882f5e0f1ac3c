// Starts the real server beside a database, on a simulated network and clock. The tests that call
// it are in scenes/, with a file for each subject. They share scenes/api.tests and
// scenes/by_hand.tests.
import sql
import server/db { Schema }
import server/scenarios
import server/test_db

with main

// The database starts empty.
pub fn with_server(scene: fn()) { test_db.run(main, database.Migrations.steps, scene) }

// Starts the server on a database where an older build ran only so many of the migrations, and then
// stored these rows.
pub fn with_upgraded_server(steps_run: Size, rows: [Sql], scene: fn()) {
  test_db.run(main, database.Migrations.steps[..steps_run], inserts: rows, scene)
}
