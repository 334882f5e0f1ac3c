// The routes that open a station's conflict report.
import server/db { Tx }
import server/http { SignedIn }
import server/verbs { Verbs }
import ./reports { Report }
import ./timetable { StationCode }
import ./versions

pub fn add_routes(edit router: http.Router<Text>) {
  router.query("GET /versions/:id/stations/:code/conflicts", show_report)
}

fn show_report(_: SignedIn<Text>, edit tx: Tx, id: Int, code: StationCode) -> Report {
  versions.check_exists(edit tx, id)
  reports.get(edit tx, id, code)
}
