// A station's conflict report for one version, and how it's computed afresh.
import error
import json { Json }
import server/db { Tx }
import ./conflicts { Conflict }
import ./entries { Entry }
import ./station_calls
import ./stations
import ./timetable { StationCall, StationCode, Window }
import ./week { Day }

// This bounds a report's size, which grows with the square of the calls.
pub const max_conflicts = 50_000

pub data Report is Json {
  version_id: Int,
  station: StationCode,
  clearance_seconds: Window,
  day: Day? = none,
  conflicts: List<Entry>,
}

// A day's report is taken from the whole week's, which is the only one that's stored.
pub fn Report.on_day(take self, day: Day) -> Report {
  Report { ..self, day, conflicts: entries.on_day(@conflicts, day) }
}

// A report with too many conflicts is refused, since one that was cut short could pass for whole.
pub fn all_conflicts(calls: [StationCall], window: Window) -> List<Conflict> {
  require conflicts.are_sorted(calls)
  claim if succeeds { conflicts.is_report(calls, window, result) }
  claim fails == (conflicts.find(calls, window, 50_001).size == 50_001)

  found = conflicts.find(calls, window, max_conflicts + 1)
  if found.size > max_conflicts {
    fail error.new(422, "There are over {max_conflicts} conflicts.", code: "too_many_conflicts")
  }

  found
}

// Returns the whole week's report.
pub fn compute(edit tx: Tx, version_id: Int, station: StationCode) -> Report {
  // It's the report of this version's calls at this station, under this station's window.
  claim if succeeds {
    any station_calls.load(_, version, code) returned calls {
      version == version_id
        and code == station
        and result.version_id == version_id
        and any all_conflicts(_, _) returned found {
          conflicts.is_report(calls, result.clearance_seconds, found)
            and result.conflicts == entries.of(found, result.clearance_seconds)
        }
    }
  }

  claim if succeeds {
    any stations.find(_, code) returned row {
      code == station
        and result.station == code
        and result.clearance_seconds == row.clearance_seconds
    }
  }

  window = stations.find(edit tx, station).clearance_seconds
  found = all_conflicts(station_calls.load(edit tx, version_id, station), window)
  Report { version_id, station, clearance_seconds: window, conflicts: entries.of(found, window) }
}
