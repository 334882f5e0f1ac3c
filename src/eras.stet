// A restore from backup winds back the versions' ids and the cache's counters, which are then used
// again for other data. So a report is also stored under an *era*, which no restore brings back.
// Anything that the service saved would be restored with the rest, so an era is made of what
// Postgres itself records.
import error
import server/db { Tx }
import ./access
import ./timetable { StationCode }

// Returns the era of a version's calls at a station, or fails with 503 if it's plain that a restore
// is under way. Its parts are:
// - When Postgres started, which changes if its files are restored.
// - The database's id, which changes if it's made again, as from a template.
// - The transaction that wrote the station's row, which changes if a dump is loaded.
// - Whether there are any calls, and the transactions that made their table's triggers. A dump
//   loads the calls before those, so a report that's read too soon isn't kept for afterward.
//
// The statement is unchecked since a table's rows from access.stet have no xmin.
pub fn current(edit tx: Tx, version_id: Int, station: StationCode) -> Text {
  era = tx.one<Text>(db.unchecked("""
    select concat_ws(
      '/',
      pg_postmaster_start_time(),
      (select oid from pg_database where datname = current_database()),
      (select xmin from station where code = {station}),
      (select count(*) > 0 from train_call where {access.is_at_station(version_id, station).untyped}),
      string_agg(xmin::text, ',' order by oid))
    from pg_trigger where tgrelid = 'train_call'::regclass having count(*) > 0
    """))
  era else fail error.unavailable(code: "restoring")
}
