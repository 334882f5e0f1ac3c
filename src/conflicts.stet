// Which of a station's calls conflict.
import ./clock
import ./timetable { StationCall, Window }
import ./week

// `distance_seconds` is the least over all their runs, and 0 if two are on the platform at once.
pub data Conflict { first: StationCall, second: StationCall, distance_seconds: Int }

pub fn are_sorted(calls: [StationCall]) -> Bool {
  every i in 1..calls.size { calls[i - 1].is_before(calls[i]) }
}

// This goes by the time of day alone.
fn are_within(window: Window, a: StationCall, b: StationCall) -> Bool {
  clock.distance(a.stay(), b.stay()) < window
}

// The time of day is quicker to compare than the runs, and rules out most pairs.
fn are_in_conflict(window: Window, a: StationCall, b: StationCall) -> Bool {
  claim result == (a.platform == b.platform and distance_between(a, b) < window)

  a.platform == b.platform
    and are_within(window, a, b)
    and week.distance(a.runs(), b.runs()) < window
}

// Returns the conflicts among one station's calls, in a report's order. It stops when it has found
// `most` of them, which may not be the first in that order.
pub fn find(calls: [StationCall], window: Window, most: Size) -> List<Conflict> {
  require are_sorted(calls)
  claim result.size <= most
  claim every conflict in result { is_conflict_among(calls, window, conflict) }
  claim if result.size < most { has_every_conflict(calls, window, result) }
  claim is_in_order(result)

  // A train's number has up to nine digits. The sort is stable, so two trains' conflicts stay in
  // order of position.
  var found = find_call_by_call(calls, window, most)
  found.sort_by_int(conflict => conflict.first.train * 1_000_000_000 + conflict.second.train)
  found
}

fn find_call_by_call(calls: [StationCall], window: Window, most: Size) -> List<Conflict> {
  require are_sorted(calls)
  claim result.size <= most
  claim every conflict in result { is_conflict_among(calls, window, conflict) }
  claim if result.size < most { has_every_conflict(calls, window, result) }
  claim is_in_call_order(result)

  var found = List<Conflict>()
  for i, first in calls {
    invariant every earlier in found, k in i..calls.size { precedes(earlier.first, calls[k]) }

    for j in i + 1..calls.size {
      invariant is_in_call_order(found)
      invariant every earlier in found, k in j..calls.size {
        precedes(earlier.first, first)
          or (earlier.first == first and precedes(earlier.second, calls[k]))
      }

      second = calls[j]
      if are_in_conflict(window, first, second) {
        if found.size == most { return found }
        found.push(Conflict {
          first,
          second,
          distance_seconds: week.distance(first.runs(), second.runs()),
        })
      }
    }
  }

  found
}

spec fn is_in_call_order(report: [Conflict]) -> Bool {
  every j in 0..report.size, i in 0..j {
    precedes(report[i].first, report[j].first)
      or (report[i].first == report[j].first and precedes(report[i].second, report[j].second))
  }
}

// Returns true if an edit has to discard a station's report. `before` and `after` are the edited
// train's calls there, and `others` are those of every other train.
pub fn must_discard(
  window: Window,
  others: [StationCall],
  before: [StationCall],
  after: [StationCall],
) -> Bool {
  claim result == (has_neighbor(window, before, others) or has_neighbor(window, after, others))

  is_near_another(window, before, others) or is_near_another(window, after, others)
}

fn is_near_another(window: Window, own: [StationCall], others: [StationCall]) -> Bool {
  own.any(call => {
    others.any(other => are_within(window, call, other))
      or own.any(other => other != call and are_within(window, call, other))
  })
}

// ## What a report should be

spec fn precedes(a: StationCall, b: StationCall) -> Bool {
  a.train < b.train or (a.train == b.train and a.position < b.position)
}

pub spec fn runs_of(call: StationCall) -> week.Runs {
  week.Runs {
    stay: clock.Stay { arrival: call.arrival, departure: call.departure },
    days: call.days,
  }
}

spec fn distance_between(a: StationCall, b: StationCall) -> Int {
  week.distance(runs_of(a), runs_of(b))
}

// A pair is named one way round only, with the lower train number first.
spec fn should_report(window: Window, a: StationCall, b: StationCall) -> Bool {
  precedes(a, b) and a.platform == b.platform and distance_between(a, b) < window
}

spec fn is_conflict_among(calls: [StationCall], window: Window, conflict: Conflict) -> Bool {
  calls.has(conflict.first)
    and calls.has(conflict.second)
    and should_report(window, conflict.first, conflict.second)
    and conflict.distance_seconds == distance_between(conflict.first, conflict.second)
}

spec fn has_every_conflict(calls: [StationCall], window: Window, report: [Conflict]) -> Bool {
  every a in calls, b in calls {
    if should_report(window, a, b) {
      any conflict in report { conflict.first == a and conflict.second == b }
    }
  }
}

spec fn is_listed_before(x: Conflict, y: Conflict) -> Bool {
  if x.first.train != y.first.train { return x.first.train < y.first.train }
  if x.second.train != y.second.train { return x.second.train < y.second.train }
  if x.first.position != y.first.position { return x.first.position < y.first.position }
  x.second.position < y.second.position
}

// The order is strict, so no pair is there twice.
spec fn is_in_order(report: [Conflict]) -> Bool {
  every j in 0..report.size, i in 0..j { is_listed_before(report[i], report[j]) }
}

pub spec fn is_report(calls: [StationCall], window: Window, report: [Conflict]) -> Bool {
  (every conflict in report { is_conflict_among(calls, window, conflict) })
    and has_every_conflict(calls, window, report)
    and is_in_order(report)
}

// The harm to rule out: two trains are on one platform in the same second, and nobody is told.
// This is about the search itself: whatever its limit, it finds them or uses the limit up. It holds
// however `is_report` is worded. entries.sharing_a_platform_is_in_that_days_report never runs the
// search, but starts from a list that meets `is_report`.
pub proof fn sharing_a_platform_is_reported(
  calls: [StationCall],
  window: Window,
  most: Size,
  a: StationCall,
  b: StationCall,
  second: week.Second,
) {
  require are_sorted(calls)
  require calls.has(a), calls.has(b), a.train < b.train, a.platform == b.platform
  require week.holds(a.runs(), second), week.holds(b.runs(), second)
  claim find(calls, window, most).size == most
    or any conflict in find(calls, window, most) { conflict.first == a and conflict.second == b }

  week.distance_is_of_the_closest_seconds(a.runs(), b.runs())
}

spec fn is_between(a: Int, b: Int, conflict: Conflict) -> Bool {
  (conflict.first.train == a and conflict.second.train == b)
    or (conflict.first.train == b and conflict.second.train == a)
}

// The harm to rule out: the working group settles two trains, and misses a conflict of theirs
// that's further down the sheet.
pub proof fn two_trains_conflicts_are_together(
  calls: [StationCall],
  window: Window,
  most: Size,
  a: Int,
  b: Int,
) {
  require are_sorted(calls)

  spec report = find(calls, window, most)
  claim every k in 0..report.size, j in 0..k, i in 0..j {
    if is_between(a, b, report[i]) and is_between(a, b, report[k]) { is_between(a, b, report[j]) }
  }
}

// Shifting two trains by the same amount changes neither whether their calls are reported nor their
// distance.
pub proof fn a_shift_of_both_keeps_a_pair(
  window: Window,
  seconds: Int,
  a: StationCall,
  b: StationCall,
  new_a: StationCall,
  new_b: StationCall,
) {
  require is_shifted(seconds, a, new_a), is_shifted(seconds, b, new_b)
  claim should_report(window, new_a, new_b) == should_report(window, a, b)
  claim distance_between(new_a, new_b) == distance_between(a, b)

  week.moving_keeps_the_distance(runs_of(a), runs_of(b), runs_of(new_a), runs_of(new_b), seconds)
}

spec fn is_shifted(seconds: Int, was: StationCall, now: StationCall) -> Bool {
  (now.train, now.position, now.platform) == (was.train, was.position, was.platform)
    and week.is_moved_by(seconds, runs_of(was), runs_of(now))
}

// ## When a report may be kept

pub spec fn distance_by_time_of_day(a: StationCall, b: StationCall) -> Int {
  clock.distance(runs_of(a).stay, runs_of(b).stay)
}

// One of a train's calls is within the window of another call, on whatever platform and days.
spec fn has_neighbor(window: Window, own: [StationCall], others: [StationCall]) -> Bool {
  any call in own, other in own + others {
    (other != call or others.has(other)) and distance_by_time_of_day(call, other) < window
  }
}

spec fn is_made_of(calls: [StationCall], own: [StationCall], others: [StationCall]) -> Bool {
  (every call in calls { own.has(call) or others.has(call) })
    and (every call in own { calls.has(call) })
    and (every call in others { calls.has(call) })
}

// The harm to rule out: an edit keeps a report that's no longer the one that would be computed.
pub proof fn a_kept_report_equals_a_fresh_one(
  window: Window,
  most: Size,
  others: [StationCall],
  before: [StationCall],
  after: [StationCall],
  old_calls: [StationCall],
  new_calls: [StationCall],
) {
  require are_sorted(old_calls), is_made_of(old_calls, before, others)
  require are_sorted(new_calls), is_made_of(new_calls, after, others)
  require find(old_calls, window, most).size < most
  require not must_discard(window, others, before, after)
  claim find(new_calls, window, most) == find(old_calls, window, most)

  (stored, fresh) = (find(old_calls, window, most), find(new_calls, window, most))
  only_others_conflict(window, old_calls, before, others)
  only_others_conflict(window, new_calls, after, others)
  prove is_report(new_calls, window, stored)

  // So the fresh search finds only stored conflicts, and doesn't reach its limit either.
  subset_is_no_longer(fresh, stored)
  same_members_sorted(fresh, stored, (x, y) => is_listed_before(x, y))
}

proof fn only_others_conflict(
  window: Window,
  calls: [StationCall],
  own: [StationCall],
  others: [StationCall],
) {
  require is_made_of(calls, own, others), not has_neighbor(window, own, others)
  claim every a in calls, b in calls {
    if should_report(window, a, b) { others.has(a) and others.has(b) }
  } by {
    week.days_only_keep_calls_apart(runs_of(a), runs_of(b))
    prove distance_by_time_of_day(b, a) == distance_by_time_of_day(a, b)
  }
}

proof fn subset_is_no_longer(part: [Conflict], whole: [Conflict]) {
  require is_in_order(part), is_in_order(whole), every conflict in part { whole.has(conflict) }
  claim part.size <= whole.size

  if part.size > 0 and whole.size > 0 { subset_is_no_longer(part[1..], whole[1..]) }
}
