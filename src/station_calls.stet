// A version's calls at one station: loading them, counting them, and how many there may be.
import error
import server/db { Tx }
import ./access
import ./counts { Counts }
import ./timetable { StationCall, StationCode }
import ./week { Day }

// This bounds the time that a report takes, which grows with the square of the calls.
const max_station_calls = 5_000

// Refuses an edit that has left a station with too many calls.
pub fn check_limit(calls: [StationCall]) {
  if calls.size > max_station_calls {
    fail error.conflict(
      "A version may have at most {max_station_calls} calls at one station.",
      code: "station_full",
    )
  }
}

pub fn load(edit tx: Tx, version_id: Int, station: StationCode) -> List<StationCall> {
  tx.all<StationCall>("""
    select train, position, platform, arrival, departure, days
    from {access.calls_at(version_id, station)} order by train, position
    """)
}

// The counts aren't stored with the report, since they change with edits that don't discard it.
pub fn count(edit tx: Tx, version_id: Int, station: StationCode, day: Day?) -> Counts {
  // They're of this version's calls at this station, as this transaction sees them.
  claim if succeeds {
    any load(_, version, code) returned calls {
      version == version_id and code == station and result == counts.of(calls, day)
    }
  }

  counts.of(load(edit tx, version_id, station), day)
}
