// Conflicts as a report shows them, with the days on which they happen.
import json { Json }
import ./clock { Time }
import ./conflicts { Conflict }
import ./timetable { Platform, StationCall, TrainNumber, Window }
import ./week { Day }

pub data Entry is Json { first: Side, second: Side, distance_seconds: Int }

// One of a conflict's calls. Its `days` are those on which it arrives, for just the runs that
// conflict with the other call.
pub data Side {
  train: TrainNumber,
  position: Int,
  platform: Platform,
  arrival: Time,
  departure: Time,
  days: List<Day>,
}

fn Side.of(call: StationCall, other: StationCall, window: Window) -> Side {
  StationCall { train, position, platform, arrival, departure, .. } = call
  days = week.days_within(window, call.runs(), other.runs())
  Side { train, position, platform, arrival, departure, days }
}

pub fn of(found: [Conflict], window: Window) -> List<Entry> {
  claim result.size == found.size
  claim every i in 0..found.size { shows(window, found[i], result[i]) }

  found.map(conflict => Entry {
    first: Side.of(conflict.first, conflict.second, window),
    second: Side.of(conflict.second, conflict.first, window),
    distance_seconds: conflict.distance_seconds,
  })
}

// Keeps the conflicts that have this day in either call's days.
pub fn on_day(all: [Entry], day: Day) -> List<Entry> {
  claim result == all.filter(entry => (entry.first.days + entry.second.days).has(day))

  all.filter(entry => entry.first.days.has(day) or entry.second.days.has(day))
}

// ## What an entry should be

spec fn shows(window: Window, conflict: Conflict, entry: Entry) -> Bool {
  shows_call(window, conflict.first, conflict.second, entry.first)
    and shows_call(window, conflict.second, conflict.first, entry.second)
    and entry.distance_seconds == conflict.distance_seconds
}

spec fn shows_call(window: Window, call: StationCall, other: StationCall, side: Side) -> Bool {
  (side.train, side.position, side.platform) == (call.train, call.position, call.platform)
    and (side.arrival, side.departure) == (call.arrival, call.departure)
    and week.are_days_within(window, conflicts.runs_of(call), conflicts.runs_of(other), side.days)
}

// The harm to rule out: the working group takes each day in turn, and a conflict is in none.
pub proof fn a_conflict_has_days(window: Window, a: StationCall, b: StationCall) {
  require week.distance(a.runs(), b.runs()) < window
  claim not Side.of(a, b, window).days.is_empty() and not Side.of(b, a, window).days.is_empty()

  week.distance_is_of_the_closest_seconds(a.runs(), b.runs())
}

// The harm to rule out: a day looks clear, though two calls hold one platform in a second of it.
pub proof fn sharing_a_platform_is_in_that_days_report(
  calls: [StationCall],
  window: Window,
  found: [Conflict],
  a: StationCall,
  b: StationCall,
  day: Day,
  second: week.Second,
) {
  require conflicts.is_report(calls, window, found)
  require calls.has(a), calls.has(b), a.is_before(b), a.platform == b.platform
  require week.holds(a.runs(), second), week.holds(b.runs(), second), second / 86_400 == day.number
  claim any entry in on_day(of(found, window), day) {
    shows_call(window, a, b, entry.first) and shows_call(window, b, a, entry.second)
  }

  week.distance_is_of_the_closest_seconds(a.runs(), b.runs())
}
