// Starting the real server beside a database, on a simulated network and clock. The tests of what
// it then does are in scenes/, with a file for each subject.
import sql
import server/db { Schema }
import server/scenarios { run_command }
import server/test_db

with main

// The database starts empty.
pub fn with_server(scene: fn()) { test_db.run(main, database.Migrations.steps, scene) }

// Starts the server on a database where an older build ran only so many of the migrations, and then
// stored these rows.
pub fn with_upgraded_server(steps_run: Size, rows: [Sql], scene: fn()) {
  test_db.run(main, database.Migrations.steps[..steps_run], inserts: rows, scene)
}

test "the server doesn't start without an ADMIN_TOKEN of at least 16 bytes" {
  token: Str? = each(none, some("only 15 bytes.."))
  if token is some(short) {
    Keys.put("ADMIN_TOKEN", short.bytes)
  } else {
    _ = Keys.known.swap_remove("ADMIN_TOKEN")
  }

  test_db.run(main, database.Migrations.steps, autostart: false, () => {
    ended = run_command("")
    expect ended.exit_code == 2 and ended.stderr.contains("ADMIN_TOKEN")
  })
}
