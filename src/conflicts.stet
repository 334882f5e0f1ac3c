// Which of a station's calls conflict.
import json { Json }
import ./clock
import ./timetable { StationCall, Window }

// `distance_seconds` is 0 if the two are on the platform at once.
pub data Conflict is Json { first: StationCall, second: StationCall, distance_seconds: Int }

pub fn are_sorted(calls: [StationCall]) -> Bool {
  every i in 1..calls.size { calls[i - 1].is_before(calls[i]) }
}

fn are_within(window: Window, a: StationCall, b: StationCall) -> Bool {
  clock.distance(a.stay(), b.stay()) < window
}

// Returns the conflicts among one station's calls, but stops when it has found `most` of them.
pub fn find(calls: [StationCall], window: Window, most: Size) -> List<Conflict> {
  require are_sorted(calls)
  claim result.size <= most
  claim every conflict in result { is_conflict_among(calls, window, conflict) }
  claim if result.size < most { has_every_conflict(calls, window, result) }
  claim is_in_order(result)

  var found = List<Conflict>()
  for i, first in calls {
    invariant is_in_order(found)
    invariant every earlier in found, k in i..calls.size { precedes(earlier.first, calls[k]) }

    for j in i + 1..calls.size {
      invariant is_in_order(found)
      invariant every earlier in found, k in j..calls.size {
        precedes(earlier.first, first)
          or (earlier.first == first and precedes(earlier.second, calls[k]))
      }

      invariant every earlier in found, k in i + 1..calls.size { precedes(earlier.first, calls[k]) }

      second = calls[j]
      if first.platform == second.platform and are_within(window, first, second) {
        if found.size == most { return found }
        found.push(Conflict {
          first,
          second,
          distance_seconds: clock.distance(first.stay(), second.stay()),
        })
      }
    }
  }

  found
}

// ## What a report should be

spec fn precedes(a: StationCall, b: StationCall) -> Bool {
  a.train < b.train or (a.train == b.train and a.position < b.position)
}

spec fn distance_between(a: StationCall, b: StationCall) -> Int {
  clock.distance(
    clock.Stay { arrival: a.arrival, departure: a.departure },
    clock.Stay { arrival: b.arrival, departure: b.departure },
  )
}

// A pair is named one way round only, with the lower train number first.
spec fn should_report(window: Window, a: StationCall, b: StationCall) -> Bool {
  precedes(a, b) and a.platform == b.platform and distance_between(a, b) < window
}

spec fn is_conflict_among(calls: [StationCall], window: Window, conflict: Conflict) -> Bool {
  calls.has(conflict.first)
    and calls.has(conflict.second)
    and should_report(window, conflict.first, conflict.second)
    and conflict.distance_seconds == distance_between(conflict.first, conflict.second)
}

spec fn has_every_conflict(calls: [StationCall], window: Window, report: [Conflict]) -> Bool {
  every a in calls, b in calls {
    if should_report(window, a, b) {
      any conflict in report { conflict.first == a and conflict.second == b }
    }
  }
}

spec fn is_listed_before(x: Conflict, y: Conflict) -> Bool {
  precedes(x.first, y.first) or (x.first == y.first and precedes(x.second, y.second))
}

// The order is strict, so no pair is there twice.
spec fn is_in_order(report: [Conflict]) -> Bool {
  every j in 0..report.size, i in 0..j { is_listed_before(report[i], report[j]) }
}

pub spec fn is_report(calls: [StationCall], window: Window, report: [Conflict]) -> Bool {
  (every conflict in report { is_conflict_among(calls, window, conflict) })
    and has_every_conflict(calls, window, report)
    and is_in_order(report)
}

// The harm to rule out: two trains are on one platform in the same second, and nobody is told.
pub proof fn sharing_a_platform_is_reported(
  calls: [StationCall],
  window: Window,
  most: Size,
  a: StationCall,
  b: StationCall,
  second: clock.Second,
) {
  require are_sorted(calls)
  require calls.has(a), calls.has(b), a.train < b.train, a.platform == b.platform
  require clock.holds(a.stay(), second), clock.holds(b.stay(), second)
  claim find(calls, window, most).size == most
    or any conflict in find(calls, window, most) { conflict.first == a and conflict.second == b }
}
