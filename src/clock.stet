// Times of day, and distances around the clock.

pub const day = 86_400

pub type Second = Int where 0 <= it < day

// A time of day, which is written as 23:58:00.
pub data Time { seconds: Second }

pub Time is Shown {
  fn text(self) -> Text {
    (hour, minute, second) = (@seconds / 3600, @seconds / 60 % 60, @seconds % 60)
    "{hour.zero_pad(2)}:{minute.zero_pad(2)}:{second.zero_pad(2)}"
  }
}

pub Time is FromText {
  misfit = "must be a time from 00:00:00 to 23:59:59"

  fn read(text: Str) -> Time? {
    bytes = text.bytes
    if bytes.size != 8 or bytes[2] != ':' or bytes[5] != ':' { return none }
    hour = try number_below(24, bytes[0..2])
    minute = try number_below(60, bytes[3..5])
    second = try number_below(60, bytes[6..8])
    Time { seconds: hour * 3600 + minute * 60 + second }
  }
}

fn number_below(limit: u8, digits: [u8]) -> Int? {
  number = try digits.to_u64()
  if number < limit { Int(number) } else { none }
}

// Returns the time that's `seconds` later, or earlier if that's negative.
pub fn Time.shifted(self, seconds: Int) -> Time {
  claim (result.seconds - @seconds - seconds) % day == 0
  claim never panics

  Time { seconds: (@seconds + seconds.floor_mod(day)) % day }
}

// The time that a call holds its platform, with both ends included. If the departure is the earlier
// time of day, the stay runs over midnight.
pub data Stay { arrival: Time, departure: Time }

pub fn Stay.shifted(self, seconds: Int) -> Stay {
  Stay { arrival: @arrival.shifted(seconds), departure: @departure.shifted(seconds) }
}

// Returns the seconds from `start` until the clock next shows `end`.
fn until(start: Time, end: Time) -> Second {
  if start.seconds <= end.seconds {
    end.seconds - start.seconds
  } else {
    end.seconds + day - start.seconds
  }
}

pub fn Stay.length(self) -> Second { until(@arrival, @departure) }

fn Stay.includes(self, time: Time) -> Bool { until(@arrival, time) <= @length() }

// Returns the seconds between one stay's end and the other's start, whichever way round the clock
// is shorter, or 0 if they overlap.
pub fn distance(a: Stay, b: Stay) -> Second {
  // It's the distance between the closest two seconds that the stays hold.
  claim every s: Second, t: Second {
    if holds(a, s) and holds(b, t) { result <= apart(s, t) }
  }

  claim any s: Second, t: Second { holds(a, s) and holds(b, t) and result == apart(s, t) }

  if a.includes(b.arrival) or b.includes(a.arrival) { return 0 }
  min(until(a.departure, b.arrival), until(b.departure, a.arrival))
}

pub spec fn holds(stay: Stay, second: Int) -> Bool {
  (first, last) = (stay.arrival.seconds, stay.departure.seconds)
  if first <= last { first <= second <= last } else { second >= first or second <= last }
}

pub spec fn apart(s: Int, t: Int) -> Int { min((s - t).abs(), day - (s - t).abs()) }
