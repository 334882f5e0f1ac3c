import ./clock { Time }
import ./timetable { Call }
import ./week { Days, every_day }

const york = Station { code: "YRK", clearance_seconds: 60 }

fn call(station: StationCode, seconds: clock.Second) -> WeeklyCall {
  WeeklyCall {
    call: Call { station, platform: "4", arrival: Time { seconds }, departure: Time { seconds } },
    days: Days.of(every_day),
  }
}

fn at_york(train: TrainNumber, calls: [WeeklyCall]) -> List<StationCall> {
  timetable.as_station_calls("YRK", train, calls)
}

test "a train's old call counts only at its own station" {
  others = at_york(1, [call("YRK", 10)])
  expect is_due(york, 2, [call("KGX", 0), call("YRK", 86_390)], others)
  expect not is_due(york, 2, [call("KGX", 0), call("YRK", 5_000)], others)
}

test "a train's new call isn't near its own old one, which was never there with it" {
  expect not is_due(york, 2, [call("YRK", 10)], at_york(2, [call("YRK", 20)]))
}
