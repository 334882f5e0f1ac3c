// Conflicts as a report shows them, with the days on which they happen.
import json { Json }
import ./clock { Stay, Time }
import ./conflicts { Conflict }
import ./timetable { Platform, StationCall, TrainNumber, Window }
import ./week { Day }

pub data Entry is Json { first: Side, second: Side, distance_seconds: Int }

// One of a conflict's calls. Its `days` are those on which it arrives, for just the runs that
// conflict with the other call.
pub data Side {
  train: TrainNumber,
  position: Int,
  platform: Platform,
  arrival: Time,
  departure: Time,
  days: List<Day>,
}

fn Side.of(call: StationCall, other: StationCall, window: Window) -> Side {
  StationCall { train, position, platform, arrival, departure, .. } = call
  days = week.days_within(window, call.runs(), other.runs())
  Side { train, position, platform, arrival, departure, days }
}

pub fn of(found: [Conflict], window: Window) -> List<Entry> {
  claim result.size == found.size
  claim every i in 0..found.size { shows(window, found[i], result[i]) }

  found.map(conflict => Entry {
    first: Side.of(conflict.first, conflict.second, window),
    second: Side.of(conflict.second, conflict.first, window),
    distance_seconds: conflict.distance_seconds,
  })
}

// Returns true if one of these runs arrived the day before, and is still there as `day` begins.
fn Side.stands_into(self, day: Day) -> Bool {
  claim if result { holds(self, day.number * 86_400) }

  @departure.seconds < @arrival.seconds and @days.has(Day { number: (day.number + 6) % 7 })
}

fn Entry.is_on(self, day: Day) -> Bool {
  claim result == belongs_to(day, self)

  @first.days.has(day)
    or @second.days.has(day)
    or (@first.stands_into(day) and @second.stands_into(day))
}

// Keeps the conflicts that have this day in either call's days, or whose calls are both on the
// platform in some second of it.
pub fn on_day(all: [Entry], day: Day) -> List<Entry> {
  claim result == all.filter(entry => belongs_to(day, entry))

  all.filter(entry => entry.is_on(day))
}

// ## What a day's report should have

spec fn holds(side: Side, second: Int) -> Bool {
  stay = Stay { arrival: side.arrival, departure: side.departure }
  any number in 0..7 {
    side.days.has(Day { number }) and week.run_holds(stay, number, second)
  }
}

spec fn belongs_to(day: Day, entry: Entry) -> Bool {
  (entry.first.days + entry.second.days).has(day) or any second: week.Second {
    second / 86_400 == day.number and holds(entry.first, second) and holds(entry.second, second)
  }
}

// ## What an entry should be

spec fn shows(window: Window, conflict: Conflict, entry: Entry) -> Bool {
  shows_call(window, conflict.first, conflict.second, entry.first)
    and shows_call(window, conflict.second, conflict.first, entry.second)
    and entry.distance_seconds == conflict.distance_seconds
}

spec fn shows_call(window: Window, call: StationCall, other: StationCall, side: Side) -> Bool {
  (side.train, side.position, side.platform) == (call.train, call.position, call.platform)
    and (side.arrival, side.departure) == (call.arrival, call.departure)
    and week.are_days_within(window, conflicts.runs_of(call), conflicts.runs_of(other), side.days)
}

// The harm to rule out: the working group takes each day in turn, and a conflict is in none.
pub proof fn a_conflict_has_days(window: Window, a: StationCall, b: StationCall) {
  require week.distance(a.runs(), b.runs()) < window
  claim not Side.of(a, b, window).days.is_empty() and not Side.of(b, a, window).days.is_empty()

  week.distance_is_of_the_closest_seconds(a.runs(), b.runs())
}

// The harm to rule out: a day looks clear, though two calls hold one platform in a second of it.
// This follows their conflict from the week's report into that day's. That the search finds it at
// all is conflicts.sharing_a_platform_is_reported.
pub proof fn sharing_a_platform_is_in_that_days_report(
  calls: [StationCall],
  window: Window,
  found: [Conflict],
  a: StationCall,
  b: StationCall,
  day: Day,
  second: week.Second,
) {
  require conflicts.is_report(calls, window, found)
  require calls.has(a), calls.has(b), a.is_before(b), a.platform == b.platform
  require week.holds(a.runs(), second), week.holds(b.runs(), second), second / 86_400 == day.number
  claim any entry in on_day(of(found, window), day) {
    shows_call(window, a, b, entry.first) and shows_call(window, b, a, entry.second)
  }

  week.distance_is_of_the_closest_seconds(a.runs(), b.runs())
  spec i = found.find_where(conflict => conflict.first == a and conflict.second == b) else -1
  prove 0 <= i
  spec entry = of(found, window)[i]
  a_shared_second_is_shown(window, a, b, entry.first, second)
  a_shared_second_is_shown(window, b, a, entry.second, second)
  prove belongs_to(day, entry)
  prove on_day(of(found, window), day).has(entry)
}

// A run that's on the platform with the other call conflicts with it, so its day is shown.
proof fn a_shared_second_is_shown(
  window: Window,
  call: StationCall,
  other: StationCall,
  side: Side,
  second: week.Second,
) {
  require shows_call(window, call, other, side)
  require week.holds(call.runs(), second), week.holds(other.runs(), second)
  claim holds(side, second)
}
