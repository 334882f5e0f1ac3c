// Stations and their clearance windows, which all versions share.
import json { Json }
import server/db { Tx }
import server/http { SignedIn }
import server/verbs { Verbs }
import ./access
import ./timetable { StationCode, Window }

pub fn add_routes(edit router: http.Router<Text>) {
  router.change("PUT /stations/:code", put_station)
}

data Clearance is Json { clearance_seconds: Window }

fn put_station(_: SignedIn<Text>, edit tx: Tx, code: StationCode, wanted: Clearance) {
  tx.execute("""
    insert into {access.writable_stations()} (code, clearance_seconds)
    values ({code}, {wanted.clearance_seconds})
    on conflict (code) do update set clearance_seconds = excluded.clearance_seconds
    """)
}
