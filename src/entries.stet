// Conflicts as a report shows them, with the days on which they happen.
import json { Json }
import ./clock { Time }
import ./conflicts { Conflict }
import ./timetable { Platform, StationCall, TrainNumber, Window }
import ./week { Day }

pub data Entry is Json { first: Side, second: Side, distance_seconds: Int }

// One of a conflict's calls. Its `days` are those on which it arrives, for just the runs that
// conflict with the other call.
pub data Side {
  train: TrainNumber,
  position: Int,
  platform: Platform,
  arrival: Time,
  departure: Time,
  days: List<Day>,
}

fn Side.of(call: StationCall, other: StationCall, window: Window) -> Side {
  StationCall { train, position, platform, arrival, departure, .. } = call
  days = week.days_within(window, call.runs(), other.runs())
  Side { train, position, platform, arrival, departure, days }
}

pub fn of(found: [Conflict], window: Window) -> List<Entry> {
  found.map(conflict => Entry {
    first: Side.of(conflict.first, conflict.second, window),
    second: Side.of(conflict.second, conflict.first, window),
    distance_seconds: conflict.distance_seconds,
  })
}

// Keeps the conflicts that have this day in either call's days.
pub fn on_day(all: [Entry], day: Day) -> List<Entry> {
  all.filter(entry => entry.first.days.has(day) or entry.second.days.has(day))
}
