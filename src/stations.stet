// Stations and their clearance windows, which all versions share.
import error
import json { Json }
import sql { Row }
import server/db { Page, Tx }
import server/http { SignedIn }
import server/owned
import server/verbs { Verbs }
import ./access
import ./stored_reports
import ./timetable { StationCode, Window }

pub fn add_routes(edit router: http.Router<Text>) {
  router.change("PUT /stations/:code", put_station)
  router.read("GET /stations", list_stations)
}

pub data Station is Json, Row { code: StationCode, clearance_seconds: Window }

fn list_stations(_: SignedIn<Text>, paging: owned.Wanted<1000>) -> Page<Station> {
  db.page<Station>(access.stations(), "code", paging.page())
}

data Clearance is Json { clearance_seconds: Window }

// Edits share this advisory lock before they share their stations' rows, and a change of window
// takes it alone. Postgres grants it in order, whereas a row's sharers go ahead of an update that's
// waiting, and could keep it waiting for ever.
const windows_lock: Sql = "hashtextextended(current_schema() || '.windows', 0)"

fn put_station(_: SignedIn<Text>, edit tx: Tx, code: StationCode, wanted: Clearance) {
  claim if succeeds {
    (change_window(_, _, _) returned true) == (stored_reports.discard_all(_) called)
  }

  tx.execute("select pg_advisory_xact_lock({windows_lock})")

  // A new station has no reports to discard.
  tx.execute("""
    insert into {access.writable_stations()} (code, clearance_seconds)
    values ({code}, {wanted.clearance_seconds}) on conflict (code) do nothing
    """)
  if change_window(edit tx, code, wanted.clearance_seconds) { stored_reports.discard_all(edit tx) }
}

// Returns false if the station had that window already.
fn change_window(edit tx: Tx, code: StationCode, window: Window) -> Bool {
  changed = tx.execute_one<Station>("""
    update {access.writable_stations()} set clearance_seconds = {window}
    where code = {code} and clearance_seconds <> {window} returning *
    """)
  changed is not none
}

pub fn find(edit tx: Tx, code: StationCode) -> Station {
  error.found(tx.one<Station>("select * from {access.stations()} where code = {code}"))
}

// Returns these stations, and keeps their windows from changing until the transaction ends.
pub fn lock(edit tx: Tx, codes: [StationCode]) -> List<Station> {
  claim if succeeds {
    every code in codes {
      any station in result { station.code == code }
    }
  }

  tx.execute("select pg_advisory_xact_lock_shared({windows_lock})")
  found = tx.all<Station>(
    "select * from {access.writable_stations()} where code = any({codes}) order by code for share"
  )
  if not codes.all(code => found.any(station => station.code == code)) {
    fail error.new(422, "A call is at a station that hasn't been added.", code: "unknown_station")
  }

  found
}
