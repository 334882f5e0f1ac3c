import ./clock { Time }

fn days(names: Str) -> Days {
  Days.of(names.words().map(name => Day.read(name) else panic("not a day")))
}

fn names(list: [Day]) -> Text { list.map(one => "{one}").join(" ") }

fn runs(arrival: Str, departure: Str, on: Str) -> Runs {
  stay = Stay {
    arrival: Time.read(arrival) else panic("not a time"),
    departure: Time.read(departure) else panic("not a time"),
  }

  Runs { stay, days: days(on) }
}

test "days are listed from Monday to Sunday, whatever order they came in" {
  expect names(every_day) == "Mon Tue Wed Thu Fri Sat Sun"
  expect names(days("Sun Fri Mon").list()) == "Mon Fri Sun"
}

test "anything else isn't a day" {
  expect Day.read(each("", "mon", "MON", "Monday", "Mon ", "Mo", "0")) is none
}

test "days read back as they're stored, and nothing else is taken for them" {
  for bits in 1..128 {
    digits = bits.to_radix(2, 7)
    expect Days.read(digits) is some(stored) and "{stored}" == digits
  }

  expect "{days("Mon Tue Sat")}" == "1100010"
  expect ["", "0000000", "111111", "11111111", "1111112"].all(text => Days.read(text) is none)
}

test "days move round the week, either way and any number of times" {
  expect days("Fri Sun").later(1) == days("Mon Sat")
  expect days("Mon Sat").later(-15) == days("Fri Sun")
  expect days("Mon").later(Int.min_value()) == days("Sun")
}

test "Sunday night is next to Monday morning, and nearly a day from Sunday morning" {
  late = runs("23:55:00", "23:58:00", "Sun")
  (monday, sunday) = (runs("00:01:00", "00:03:00", "Mon"), runs("00:01:00", "00:03:00", "Sun"))
  expect distance(late, monday) == 180 and distance(monday, late) == 180
  expect distance(late, sunday) == day - 480
}

test "a stay over midnight holds the morning after it arrives" {
  night = runs("22:00:00", "06:00:00", "Sat")
  expect distance(night, runs("05:00:00", "05:01:00", "Sun")) == 0
  expect distance(night, runs("05:00:00", "05:01:00", "Sat")) == 17 * 3600 - 60
}

test "a long stay is close to a call that arrives two days after it" {
  (long, later) = (runs("23:59:00", "23:58:00", "Sun"), runs("00:01:00", "00:01:00", "Tue"))
  expect distance(long, later) == 180
  expect names(days_within(181, long, later)) == "Sun" and days_within(180, long, later) == []
}

test "only the runs that are close to the other call are listed" {
  (a, b) = (runs("08:00:00", "08:01:00", "Mon Fri"), runs("07:00:00", "07:01:00", "Mon Tue Wed"))
  expect distance(a, b) == 3_540
  expect names(days_within(day, a, b)) == "Mon" and names(days_within(day, b, a)) == "Mon Tue"
}
