// Days of the week, and distances around the week.
import arrays
import ./clock { Stay, day }

const week = 7 * day

// A time of the week, from the start of Monday.
pub type Second = Int where 0 <= it < week

// Monday is 0.
pub type DayNumber = Int where 0 <= it < 7

// A day of the week, which is written as Mon.
pub data Day { number: DayNumber }

const day_names: [Str] = ["Mon", "Tue", "Wed", "Thu", "Fri", "Sat", "Sun"]

pub Day is Shown {
  fn text(self) -> Text { day_names[@number] }
}

pub Day is FromText {
  misfit = "must be Mon, Tue, Wed, Thu, Fri, Sat or Sun"

  fn read(text: Str) -> Day? { Day { number: try day_names.find(text) } }
}

pub const every_day: List<Day> = List.filled_by(7, number => Day { number })

// One to seven days of the week.
pub data Days { flags: [Bool; 7] } where flags.has(true)

// They're stored as a digit for each day from Monday, so 1111100 is the weekdays.
pub Days is Shown {
  fn text(self) -> Text {
    @flags.map(flag => if flag { "1" } else { "0" }).join("")
  }
}

pub Days is FromText {
  fn read(text: Str) -> Days? {
    digits = text.bytes
    if digits.size != 7 or not digits.all(digit => digit is '0' | '1') { return none }
    flags: [Bool; 7] = arrays.filled_by(number => digits[number] == '1')
    if flags.has(true) { Days { flags } } else { none }
  }
}

pub fn Days.has(self, number: DayNumber) -> Bool { @flags[number] }

pub fn Days.of(days: [Day]) -> Days {
  require not days.is_empty()
  claim every number: DayNumber { result.has(number) == days.has(Day { number }) }

  Days { flags: arrays.filled_by(number => days.has(Day { number })) }
}

// Lists them from Monday to Sunday.
pub fn Days.list(self) -> List<Day> { days_where(number => @has(number)) }

fn days_where(is_wanted: pure fn(DayNumber) -> Bool) -> List<Day> {
  var found = List<Day>()
  for number in 0..7 {
    if is_wanted(number) { found.push(Day { number }) }
  }

  found
}

// Returns each of these days, `count` days on. Sunday is followed by Monday.
pub fn Days.later(self, count: Int) -> Days {
  claim every number: DayNumber { result.has((number + count).floor_mod(7)) == @has(number) }

  Days { flags: arrays.filled_by(number => @has((number + 7 - count.floor_mod(7)) % 7)) }
}

// A stay that's made every week, once for each of the days on which it arrives.
pub data Runs { stay: Stay, days: Days }

// Moves every run round the week, so the days move whenever the arrival crosses midnight.
pub fn Runs.shifted(self, seconds: Int) -> Runs {
  midnights = (@stay.arrival.seconds + seconds.floor_mod(week)) / day
  Runs { stay: @stay.shifted(seconds), days: @days.later(midnights) }
}

// Returns the seconds between two runs that arrive on these days, whichever way round the week is
// shorter, or 0 if they overlap.
fn between(a: Stay, a_day: DayNumber, b: Stay, b_day: DayNumber) -> Int {
  ahead = ((b_day - a_day) * day + b.arrival.seconds - a.arrival.seconds).floor_mod(week)
  max(min(ahead - a.length(), week - ahead - b.length()), 0)
}

// Returns the seconds between the run of `a` that arrives on `a_day` and the nearest run of `b`.
fn to_nearest(a: Stay, a_day: DayNumber, b: Runs) -> Int {
  var least = week
  for b_day in 0..7 {
    if b.days.has(b_day) { least = min(least, between(a, a_day, b.stay, b_day)) }
  }

  least
}

// Returns the least distance between any run of one and any run of the other.
pub fn distance(a: Runs, b: Runs) -> Int {
  var least = week
  for a_day in 0..7 {
    if a.days.has(a_day) { least = min(least, to_nearest(a.stay, a_day, b)) }
  }

  least
}

// Lists the days on which `a` arrives, for just the runs that are closer than `limit` to `b`.
pub fn days_within(limit: Int, a: Runs, b: Runs) -> List<Day> {
  days_where(a_day => a.days.has(a_day) and to_nearest(a.stay, a_day, b) < limit)
}

// The run that arrives on this day is on its platform in this second of the week.
spec fn run_holds(stay: Stay, number: Int, second: Int) -> Bool {
  (first, last) = (stay.arrival.seconds, stay.departure.seconds)
  (start, end) =
    (number * day + first, number * day + if first <= last { last } else { last + day })
  start <= second <= end or second + week <= end
}

pub spec fn holds(runs: Runs, second: Int) -> Bool {
  any number in 0..7 {
    runs.days.has(number) and run_holds(runs.stay, number, second)
  }
}
