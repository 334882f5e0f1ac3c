// Days of the week, and distances around the week.
import ./clock { Stay, day }

const week = 7 * day

// A time of the week, from the start of Monday.
pub type Second = Int where 0 <= it < week

// Monday is 0.
pub type DayNumber = Int where 0 <= it < 7

// A day of the week, which is written as Mon.
pub data Day { number: DayNumber }

const day_names: [Str] = ["Mon", "Tue", "Wed", "Thu", "Fri", "Sat", "Sun"]

pub Day is Shown {
  fn text(self) -> Text { day_names[@number] }
}

pub Day is FromText {
  misfit = "must be Mon, Tue, Wed, Thu, Fri, Sat or Sun"

  fn read(text: Str) -> Day? { Day { number: try day_names.find(text) } }
}

pub const every_day: List<Day> = List.filled_by(7, number => Day { number })

// One to seven days of the week.
pub data Days { flags: [Bool; 7] } where flags.has(true)

fn flags_where(is_set: pure fn(DayNumber) -> Bool) -> [Bool; 7] {
  claim every number in 0..7 { result[number] == is_set(number) }

  var flags = [false; 7]
  for number in 0..7 { flags[number] = is_set(number) }
  flags
}

// They're stored as a digit for each day from Monday, so 1111100 is the weekdays.
pub Days is Shown {
  fn text(self) -> Text {
    @flags.map(flag => if flag { "1" } else { "0" }).join("")
  }
}

pub Days is FromText {
  fn read(text: Str) -> Days? {
    digits = text.bytes
    if digits.size != 7 or not digits.all(digit => digit is '0' | '1') { return none }
    flags = flags_where(number => digits[number] == '1')
    if flags.has(true) { Days { flags } } else { none }
  }
}

pub fn Days.has(self, number: DayNumber) -> Bool { @flags[number] }

pub fn Days.of(days: [Day]) -> Days {
  require not days.is_empty()
  claim every number: DayNumber { result.has(number) == days.has(Day { number }) }

  Days { flags: flags_where(number => days.has(Day { number })) }
}

// Lists them from Monday to Sunday.
pub fn Days.list(self) -> List<Day> {
  claim every number: DayNumber { result.has(Day { number }) == @has(number) }
  claim is_from_monday(result)

  days_where(number => @has(number))
}

fn days_where(is_wanted: pure fn(DayNumber) -> Bool) -> List<Day> {
  claim every number: DayNumber { result.has(Day { number }) == is_wanted(number) }
  claim is_from_monday(result)

  var found = List<Day>()
  for number in 0..7 {
    if is_wanted(number) { found.push(Day { number }) }
  }

  found
}

// Returns each of these days, `count` days on. Sunday is followed by Monday.
pub fn Days.later(self, count: Int) -> Days {
  claim every number: DayNumber { result.has((number + count).floor_mod(7)) == @has(number) }

  Days { flags: flags_where(number => @has((number + 7 - count.floor_mod(7)) % 7)) }
}

// A stay that's made every week, once for each of the days on which it arrives.
pub data Runs { stay: Stay, days: Days }

// Moves every run round the week, so the days move whenever the arrival crosses midnight.
pub fn Runs.shifted(self, seconds: Int) -> Runs {
  claim is_moved_by(seconds, self, result)

  midnights = (@stay.arrival.seconds + seconds.floor_mod(week)) / day
  Runs { stay: @stay.shifted(seconds), days: @days.later(midnights) }
}

// Returns the seconds between two runs that arrive on these days, whichever way round the week is
// shorter, or 0 if they overlap.
fn between(a: Stay, a_day: DayNumber, b: Stay, b_day: DayNumber) -> Int {
  claim every s: Second, t: Second {
    if run_holds(a, a_day, s) and run_holds(b, b_day, t) { result <= apart(s, t) }
  }

  claim any s: Second, t: Second {
    run_holds(a, a_day, s) and run_holds(b, b_day, t) and result == apart(s, t)
  }

  proof ends_are_held(a, a_day)
  proof ends_are_held(b, b_day)
  ahead = ((b_day - a_day) * day + b.arrival.seconds - a.arrival.seconds).floor_mod(week)
  max(min(ahead - a.length(), week - ahead - b.length()), 0)
}

// Returns the seconds between the run of `a` that arrives on `a_day` and the nearest run of `b`.
fn to_nearest(a: Stay, a_day: DayNumber, b: Runs) -> Int {
  claim every b_day in 0..7 {
    if b.days.has(b_day) { result <= between(a, a_day, b.stay, b_day) }
  }

  claim any b_day in 0..7 {
    b.days.has(b_day) and result == between(a, a_day, b.stay, b_day)
  }

  var least = week
  for b_day in 0..7 {
    if b.days.has(b_day) { least = min(least, between(a, a_day, b.stay, b_day)) }
  }

  least
}

// Returns the least distance between any run of one and any run of the other.
pub fn distance(a: Runs, b: Runs) -> Int {
  claim every a_day in 0..7 {
    if a.days.has(a_day) { result <= to_nearest(a.stay, a_day, b) }
  }

  claim any a_day in 0..7 { a.days.has(a_day) and result == to_nearest(a.stay, a_day, b) }

  var least = week
  for a_day in 0..7 {
    if a.days.has(a_day) { least = min(least, to_nearest(a.stay, a_day, b)) }
  }

  least
}

// Lists the days on which `a` arrives, for just the runs that are closer than `limit` to `b`.
pub fn days_within(limit: Int, a: Runs, b: Runs) -> List<Day> {
  claim are_days_within(limit, a, b, result)

  days_where(a_day => a.days.has(a_day) and to_nearest(a.stay, a_day, b) < limit)
}

// ## What a distance should be

// The run that arrives on this day is on its platform in this second of the week.
pub spec fn run_holds(stay: Stay, number: Int, second: Int) -> Bool {
  (first, last) = (stay.arrival.seconds, stay.departure.seconds)
  start = number * day + first
  end = number * day + if first <= last { last } else { last + day }
  start <= second <= end or second + week <= end
}

pub spec fn holds(runs: Runs, second: Int) -> Bool {
  any number in 0..7 {
    runs.days.has(number) and run_holds(runs.stay, number, second)
  }
}

spec fn apart(s: Int, t: Int) -> Int { min((s - t).abs(), week - (s - t).abs()) }

// The distance is that of the closest two seconds of the week that the calls hold.
pub proof fn distance_is_of_the_closest_seconds(a: Runs, b: Runs) {
  claim every s: Second, t: Second {
    if holds(a, s) and holds(b, t) { distance(a, b) <= apart(s, t) }
  }

  claim any s: Second, t: Second {
    holds(a, s) and holds(b, t) and distance(a, b) == apart(s, t)
  }
}

proof fn ends_are_held(stay: Stay, number: DayNumber) {
  spec start = number * day + stay.arrival.seconds
  claim run_holds(stay, number, start) and run_holds(stay, number, (start + stay.length()) % week)
}

// The harm to rule out: a conflict is missed because it looked far off by the time of day.
pub proof fn days_only_keep_calls_apart(a: Runs, b: Runs) {
  claim distance(a, b) >= clock.distance(a.stay, b.stay)
}

// The harm to rule out: a timetable that was stored before trains had days gets another report.
pub proof fn daily_calls_go_by_the_time_of_day(a: Runs, b: Runs) {
  require every number in 0..7 { a.days.has(number) and b.days.has(number) }
  claim distance(a, b) == clock.distance(a.stay, b.stay)

  // The closest runs arrive on the same day, or a day apart.
  days_only_keep_calls_apart(a, b)
  prove clock.distance(a.stay, b.stay) == min(
    between(a.stay, 1, b.stay, 0),
    min(between(a.stay, 1, b.stay, 1), between(a.stay, 1, b.stay, 2)),
  )
}

// ## What a list of days should be

// The order is strict, so no day is there twice.
pub spec fn is_from_monday(days: [Day]) -> Bool {
  every j in 0..days.size, i in 0..j { days[i].number < days[j].number }
}

// At some time, the run of `a` that arrives on `a_day` is closer than `limit` to a run of `b`.
spec fn comes_within(limit: Int, a: Stay, a_day: Int, b: Runs) -> Bool {
  any s: Second, t: Second {
    run_holds(a, a_day, s) and holds(b, t) and apart(s, t) < limit
  }
}

pub spec fn are_days_within(limit: Int, a: Runs, b: Runs, days: [Day]) -> Bool {
  is_from_monday(days) and every number: DayNumber {
    days.has(Day { number }) == (a.days.has(number) and comes_within(limit, a.stay, number, b))
  }
}

// ## What a shift should be

// The day on which a run arrives once it has moved by `seconds`.
pub spec fn day_after(seconds: Int, stay: Stay, number: Int) -> Int {
  (number + (stay.arrival.seconds + seconds).floor_div(day)).floor_mod(7)
}

// Each run has moved by `seconds` round the week, and none is added, lost or made longer.
pub spec fn is_moved_by(seconds: Int, was: Runs, now: Runs) -> Bool {
  now.stay.arrival.seconds == (was.stay.arrival.seconds + seconds).floor_mod(day)
    and now.stay.length() == was.stay.length()
    and every number in 0..7 {
      now.days.has(day_after(seconds, was.stay, number)) == was.days.has(number)
    }
}

// Two calls are the same distance apart wherever in the week they're moved to together, so midnight
// makes no difference. That goes for clock.distance too, which is this distance for daily calls, as
// daily_calls_go_by_the_time_of_day proves.
pub proof fn moving_keeps_the_distance(a: Runs, b: Runs, new_a: Runs, new_b: Runs, seconds: Int) {
  require is_moved_by(seconds, a, new_a), is_moved_by(seconds, b, new_b)
  claim distance(new_a, new_b) == distance(a, b)

  moving_brings_no_further(a, b, new_a, new_b, seconds)
  moving_back(seconds, a, new_a)
  moving_back(seconds, b, new_b)

  // Nor can they be closer, or moving them back would take them further apart.
  moving_brings_no_further(new_a, new_b, a, b, -seconds)
}

proof fn moving_back(seconds: Int, was: Runs, now: Runs) {
  require is_moved_by(seconds, was, now)
  claim is_moved_by(-seconds, now, was)
}

proof fn moving_brings_no_further(a: Runs, b: Runs, new_a: Runs, new_b: Runs, seconds: Int) {
  require is_moved_by(seconds, a, new_a), is_moved_by(seconds, b, new_b)
  claim distance(new_a, new_b) <= distance(a, b)

  prove every a_day in 0..7, b_day in 0..7 {
    if a.days.has(a_day) and b.days.has(b_day) {
      distance(new_a, new_b) <= between(a.stay, a_day, b.stay, b_day)
    }
  } by {
    two_runs_move_together(a, a_day, b, b_day, new_a, new_b, seconds)
  }
}

proof fn two_runs_move_together(
  a: Runs,
  a_day: DayNumber,
  b: Runs,
  b_day: DayNumber,
  new_a: Runs,
  new_b: Runs,
  seconds: Int,
) {
  require is_moved_by(seconds, a, new_a), is_moved_by(seconds, b, new_b)

  spec new_a_day = day_after(seconds, a.stay, a_day)
  spec new_b_day = day_after(seconds, b.stay, b_day)
  claim between(new_a.stay, new_a_day, new_b.stay, new_b_day)
    == between(a.stay, a_day, b.stay, b_day)

  (a_start, b_start) = (a_day * day + a.stay.arrival.seconds, b_day * day + b.stay.arrival.seconds)
  new_a_start = new_a_day * day + new_a.stay.arrival.seconds
  new_b_start = new_b_day * day + new_b.stay.arrival.seconds
  prove (new_b_start - new_a_start).floor_mod(week) == (b_start - a_start).floor_mod(week)
}
