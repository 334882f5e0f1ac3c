import ./clock { Time }
import ./week { Day, Days, every_day }

fn call(train: Int, platform: Str, arrival: Str, departure: Str, position: Int = 1) -> StationCall {
  StationCall {
    train,
    position,
    platform,
    arrival: Time.read(arrival) else panic("not a time"),
    departure: Time.read(departure) else panic("not a time"),
    days: Days.of(every_day),
  }
}

// Each conflict's two trains, and their distance.
fn pairs(calls: [StationCall], window: Window, most: Size = 100) -> List<(Int, Int, Int)> {
  find(calls, window, most).map(found => {
    (Int(found.first.train), Int(found.second.train), found.distance_seconds)
  })
}

test "calls conflict across midnight, but not when they're exactly a window apart" {
  calls = [call(1, "4", "00:01:00", "00:03:00"), call(2, "4", "23:55:00", "23:58:00")]
  expect pairs(calls, 181) == [(1, 2, 180)]
  expect pairs(calls, 180) == []
}

test "calls on different platforms don't conflict" {
  calls = [call(1, "4", "10:00:00", "10:05:00"), call(2, "4A", "10:00:00", "10:05:00")]
  expect pairs(calls, 86_400) == [] and pairs([], 60) == []
}

test "a pair that's close both ways round the clock is there once" {
  calls = [call(1, "4", "00:00:00", "11:59:00"), call(2, "4", "12:00:00", "23:59:30")]
  expect pairs(calls, 120) == [(1, 2, 30)]
}

test "a long stay conflicts with every call during it, and not just the next" {
  calls = [
    call(9, "4", "03:00:00", "03:01:00"),
    call(10, "4", "22:00:00", "05:00:00"),
    call(100, "4", "23:00:00", "23:01:00"),
    call(101, "4", "03:00:00", "03:01:00"),
  ]
  expect pairs(calls, 60) == [(9, 10, 0), (9, 101, 0), (10, 100, 0), (10, 101, 0)]
  expect pairs(calls, 60, most: 2) == [(9, 10, 0), (9, 101, 0)]
}

test "two calls of one train can conflict" {
  calls = [call(7, "1", "10:00:00", "10:01:00"), call(7, "1", "10:02:00", "10:03:00", position: 3)]
  expect pairs(calls, 90) == [(7, 7, 60)]
}

fn StationCall.only_on(self, day: Str) -> StationCall {
  StationCall { ..self, days: Days.of([Day.read(day) else panic("not a day")]) }
}

test "pairs that never meet don't count towards the limit" {
  days: List<Str> = ["Mon", "Tue", "Wed", "Wed"]
  calls = List.filled_by(4, i => call(i, "4", "10:00:00", "10:01:00").only_on(days[i]))
  expect pairs(calls, 60, most: 1) == [(2, 3, 0)]
}

test "an edit discards a report if its old or its new call is near another, even over midnight" {
  others = [call(1, "4", "00:01:00", "00:03:00")]
  (near, far) = ([call(2, "4", "23:55:00", "23:58:00")], [call(2, "4", "23:55:00", "23:57:00")])
  expect must_discard(240, others, far, near) and must_discard(240, others, near, far)
  expect must_discard(240, others, [], near) and must_discard(240, others, near, [])
  expect not must_discard(240, others, far, far) and not must_discard(240, [], near, far)
}

test "the other call may be on another platform or day, or the train's own" {
  own = call(2, "4", "10:00:00", "10:01:00")
  expect must_discard(60, [call(1, "5", "10:00:00", "10:01:00")], [], [own])
  expect must_discard(
    60,
    [StationCall { ..own, train: 1 }.only_on("Mon")],
    [],
    [own.only_on("Thu")],
  )
  expect must_discard(60, [], [], [own, StationCall { ..own, position: 2 }])
}
