import ./week { Day }

// Takes a Saturday train's calls, such as "23:55:00 23:58:00", and returns the day of each.
fn arrival_days(stays: [Str]) -> Text {
  calls = stays.map(stay => {
    [arrival, departure] = stay.words().filter_map(time => Time.read(time)) else panic("not a stay")
    Call { station: "YRK", platform: "4", arrival, departure }
  })

  train = Schedule { days: Days.of([Day { number: 5 }]), calls }
  train.weekly_calls().map(weekly => "{weekly.days.list()[0]}").join(" ")
}

test "midnight passes during a stay, between two calls, or both" {
  expect arrival_days(["23:50:00 00:01:00", "00:10:00 00:12:00"]) == "Sat Sun"
  expect arrival_days(["23:50:00 23:59:59", "00:00:00 00:12:00"]) == "Sat Sun"
  expect arrival_days(["23:50:00 00:20:00", "00:10:00 00:12:00"]) == "Sat Mon"
}

test "a time that equals the one before it is on the same day" {
  expect arrival_days(["10:00:00 10:00:00", "10:00:00 10:01:00"]) == "Sat Sat"
}

test "a run that lasts over a week goes on round it" {
  expect arrival_days(List.filled(9, "10:00:00 10:00:01")) == "Sat Sun Mon Tue Wed Thu Fri Sat Sun"
}
