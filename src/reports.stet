// A station's conflict report for one version.
import error
import json { Json }
import server/db { Tx }
import ./access
import ./conflicts { Conflict }
import ./stations
import ./timetable { StationCall, StationCode, Window }

// These bound a report's time and its size, which both grow with the square of the calls.
const max_station_calls = 5_000
const max_conflicts = 50_000

pub data Report is Json {
  version_id: Int,
  station: StationCode,
  clearance_seconds: Window,
  conflicts: List<Conflict>,
}

fn calls_at(edit tx: Tx, version_id: Int, station: StationCode) -> List<StationCall> {
  tx.all<StationCall>("""
    select train, position, platform, arrival, departure from {access.calls_in(version_id)}
    where station = {station} order by train, position
    """)
}

// A report with too many conflicts is refused, since one that was cut short could pass for whole.
fn all_conflicts(calls: [StationCall], window: Window) -> List<Conflict> {
  require conflicts.are_sorted(calls)
  claim if succeeds { conflicts.is_report(calls, window, result) }

  found = conflicts.find(calls, window, max_conflicts + 1)
  if found.size > max_conflicts {
    fail error.new(422, "There are over {max_conflicts} conflicts.", code: "too_many_conflicts")
  }

  found
}

pub fn get(edit tx: Tx, version_id: Int, station: StationCode) -> Report {
  window = stations.find(edit tx, station).clearance_seconds
  found = all_conflicts(calls_at(edit tx, version_id, station), window)
  Report { version_id, station, clearance_seconds: window, conflicts: found }
}

// Call this once an edit has been saved, for each station that it adds calls to.
pub fn check_quota(edit tx: Tx, version_id: Int, station: StationCode) {
  if calls_at(edit tx, version_id, station).size > max_station_calls {
    fail error.conflict(
      "A version may have at most {max_station_calls} calls at one station.",
      code: "station_full",
    )
  }
}
