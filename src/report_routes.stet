// The routes that open and download a station's conflict report.
import csv
import format { Flat }
import json { Json }
import server/db { Tx }
import server/http { SignedIn }
import server/sheets
import server/verbs { Verbs }
import ./counts { Counts }
import ./entries { Side }
import ./reports { Report }
import ./station_calls
import ./stored_reports
import ./timetable { StationCode }
import ./versions
import ./week { Day }

pub fn add_routes(edit router: http.Router<Text>) {
  // The largest report takes close to the usual limit on a request's CPU time.
  router.with(http.Options { cpu: 2s }, large => {
    large.query("GET /versions/:id/stations/:code/conflicts", show_report)
    large.query("GET /versions/:id/stations/:code/conflicts.csv", download_report)
  })
}

// An empty `?day=` is refused, like any other value that isn't a day.
data Wanted { day: Day? }
Wanted is http.Query { null_is_none = false }

fn find_report(edit tx: Tx, id: Int, code: StationCode, wanted: Wanted) -> Report {
  versions.check_exists(edit tx, id)
  report = stored_reports.get(edit tx, id, code)
  if wanted.day is some(day) { report.on_day(day) } else { report }
}

data CountedReport is Json { report: Flat<Report>, counts: Flat<Counts> }

fn show_report(
  _: SignedIn<Text>,
  edit tx: Tx,
  id: Int,
  code: StationCode,
  wanted: Wanted,
) -> CountedReport {
  CountedReport {
    report: Flat(find_report(edit tx, id, code, wanted)),
    counts: Flat(station_calls.count(edit tx, id, code, wanted.day)),
  }
}

const headings: List<Text> = [
  "station", "platform",
  "first_train", "first_position", "first_arrival", "first_departure",
  "second_train", "second_position", "second_arrival", "second_departure",
  "distance_seconds", "clearance_seconds",
  "first_days", "second_days",
]

fn download_report(
  _: SignedIn<Text>,
  edit tx: Tx,
  id: Int,
  code: StationCode,
  wanted: Wanted,
) -> http.Response {
  report = find_report(edit tx, id, code, wanted)

  // As :words, a platform such as 1E5 isn't taken for a number.
  var sheet = csv.Writer.for_people(',', [:words, :words])
  sheet.write_row(headings)
  for conflict in report.conflicts {
    sheet.write_cell(report.station)
    sheet.write_cell(conflict.first.platform)
    write_call(edit sheet, conflict.first)
    write_call(edit sheet, conflict.second)
    sheet.write_cell("{conflict.distance_seconds}")
    sheet.write_cell("{report.clearance_seconds}")
    write_days(edit sheet, conflict.first)
    write_days(edit sheet, conflict.second)
    sheet.end_row()
  }

  ending = if wanted.day is some(day) { "-{day}" } else { "" }
  sheets.download("conflicts-{code}-version-{id}{ending}.csv", sheet)
}

fn write_call(edit sheet: csv.Writer, call: Side) {
  sheet.write_cell("{call.train}")
  sheet.write_cell("{call.position}")
  sheet.write_cell("{call.arrival}")
  sheet.write_cell("{call.departure}")
}

fn write_days(edit sheet: csv.Writer, call: Side) {
  sheet.write_cell(call.days.map(day => "{day}").join(" "))
}
