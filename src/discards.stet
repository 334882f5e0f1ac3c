// Which edits discard a station's report, and the proof that the others leave it right.
import ./conflicts { Conflict }
import ./reports
import ./stations { Station }
import ./timetable { StationCall, StationCode, TrainNumber, WeeklyCall, Window }

// Returns true if an edit has to discard this station's report. `before` is all of the train's old
// calls, and `calls` is all of the station's after the edit.
pub fn is_due(
  station: Station,
  train: TrainNumber,
  before: [WeeklyCall],
  calls: [StationCall],
) -> Bool {
  conflicts.must_discard(
    station.clearance_seconds,
    others: calls.filter(call => call.train != train),
    before: timetable.as_station_calls(station.code, train, before),
    after: calls.filter(call => call.train == train),
  )
}

// ## What an edit does to a station's report

// The station had `old_calls` while the train had `before`. Then that train alone was edited, in
// any way, which left the station with `new_calls`.
spec fn is_edit_of(
  station: StationCode,
  train: TrainNumber,
  before: [WeeklyCall],
  old_calls: [StationCall],
  new_calls: [StationCall],
) -> Bool {
  every call: StationCall {
    old_calls.has(call)
      == if call.train == train {
        timetable.is_call_at(station, train, before, call)
      } else {
        new_calls.has(call)
      }
  }
}

spec fn is_near_a_call(window: Window, train: TrainNumber, calls: [StationCall]) -> Bool {
  any own in calls, other in calls {
    own.train == train and other != own and conflicts.distance_by_time_of_day(own, other) < window
  }
}

// An edit discards a report exactly when an old or a new call is within the window of another.
pub proof fn only_a_nearby_call_discards(
  station: Station,
  train: TrainNumber,
  before: [WeeklyCall],
  old_calls: [StationCall],
  new_calls: [StationCall],
) {
  require is_edit_of(station.code, train, before, old_calls, new_calls)

  spec window = station.clearance_seconds
  claim is_due(station, train, before, new_calls)
    == (is_near_a_call(window, train, old_calls) or is_near_a_call(window, train, new_calls))
}

// The harm to rule out: a planner reads a stored report that an edit has made wrong.
pub proof fn a_kept_report_is_still_right(
  station: Station,
  train: TrainNumber,
  before: [WeeklyCall],
  old_calls: [StationCall],
  new_calls: [StationCall],
  stored: List<Conflict>,
) {
  require conflicts.are_sorted(old_calls), conflicts.are_sorted(new_calls)
  require is_edit_of(station.code, train, before, old_calls, new_calls)
  require reports.all_conflicts(old_calls, station.clearance_seconds) returns found
    and found == stored
  require not is_due(station, train, before, new_calls)
  claim reports.all_conflicts(new_calls, station.clearance_seconds) == stored

  conflicts.a_kept_report_equals_a_fresh_one(
    station.clearance_seconds,
    reports.max_conflicts + 1,
    new_calls.filter(call => call.train != train),
    timetable.as_station_calls(station.code, train, before),
    new_calls.filter(call => call.train == train),
    old_calls,
    new_calls,
  )
}
