fn at(text: Str) -> Time { Time.read(text) else panic("not a time") }

fn stay(arrival: Str, departure: Str) -> Stay {
  Stay { arrival: at(arrival), departure: at(departure) }
}

test "every time of day reads back as it's written" {
  for seconds in 0..day { expect Time.read("{Time { seconds }}") == Time { seconds } }
  expect at("23:58:07").seconds == 86_287 and "{Time { seconds: 61 }}" == "00:01:01"
}

test "anything else isn't a time" {
  text = each("", "24:00:00", "12:60:00", "12:00:60", "12:00", "1:00:00", "+1:00:00", "12.00.00")
  expect Time.read(text) is none
}

test "a departure at 23:58 is three minutes from an arrival at 00:01" {
  (late, early) = (stay("23:55:00", "23:58:00"), stay("00:01:00", "00:04:00"))
  expect distance(late, early) == 180 and distance(early, late) == 180
}

test "a stay over midnight holds the night, and not the day" {
  night = stay("23:00:00", "01:00:00")
  expect distance(night, stay("00:10:00", "00:11:00")) == 0
  expect distance(night, stay("01:00:01", "22:00:00")) == 1
  expect distance(night, stay("12:00:00", "12:00:00")) == 11 * 3600
}

test "stays that touch, match or lie inside one another are 0 apart" {
  other = each(
    stay("10:30:00", "10:31:00"),
    stay("10:00:00", "10:30:00"),
    stay("10:10:00", "10:10:00"),
    stay("09:00:00", "11:00:00"),
  )
  expect distance(stay("10:00:00", "10:30:00"), other) == 0
}

test "a shift goes round the clock, either way and any number of times" {
  expect at("23:58:00").shifted(180) == at("00:01:00")
  expect at("00:01:00").shifted(-180 - 2 * day) == at("23:58:00")
  expect at("23:59:59").shifted(Int.max_value()) == at("15:30:06")
}
