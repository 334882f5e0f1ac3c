import ./clock { Time }
import ./week { Days, every_day }

fn call_at(seconds: clock.Second) -> WeeklyCall {
  time = Time { seconds }
  call = Call { station: "YRK", platform: "4", arrival: time, departure: time }
  WeeklyCall { call, days: Days.of(every_day) }
}

test "calls are ordered by position, and not by their times or the order of loading" {
  var train = StoredTrain { row: TrainRow {} }
  for position in [10, 1, 11, 2, 9, 3, 8, 4, 7, 5, 6] {
    train.calls[position] = call_at(100 - position)
  }

  expect train.is_whole()
  expect train.calls_in_order() == List.filled_by(11, i => call_at(99 - i))
}

test "a train isn't whole if it has a gap, no calls, or calls but no row" {
  call = call_at(0)
  expect StoredTrain {}.is_whole()
  expect not StoredTrain {
    row: TrainRow {},
    calls: Map.of_pairs([(1, call), (3, call)]),
  }.is_whole()

  expect not StoredTrain { row: TrainRow {} }.is_whole()
  expect not StoredTrain { calls: Map.of_pairs([(1, call)]) }.is_whole()
}
