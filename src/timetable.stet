// What a timetable is made of, as plain values.
import json { Json }
import sql { Row }
import ./clock { Stay, Time }
import ./week { Days, Runs }

// Only capitals are allowed, so that one place can't go by two spellings.
fn is_code(text: Str) -> Bool {
  1 <= text.size <= 16 and text.bytes.all(byte => byte is 'A'..='Z' | '0'..='9')
}

pub type StationCode = Text where is_code(it), "must be 1 to 16 capital letters or digits"

// A clearance window, in seconds. One of 0 would hide two trains that are on a platform at once.
pub type Window = Int where 1 <= it <= 86_400

// 01 is refused, since it would be taken for another platform than 1.
fn is_platform(text: Str) -> Bool {
  is_code(text) and not (text.size > 1 and text[0] == '0' and text[1].is_digit())
}

pub type Platform = Text
  where is_platform(it), "must be 1 to 16 capital letters or digits, with no leading zero"

pub type TrainNumber = Int where 0 <= it <= 999_999_999

// A call as its train sees it.
pub data Call is Json, Row {
  station: StationCode,
  platform: Platform,
  arrival: Time,
  departure: Time,
}

fn Call.stay(self) -> Stay { Stay { arrival: @arrival, departure: @departure } }

fn Call.shifted(self, seconds: Int) -> Call {
  Call { ..self, arrival: @arrival.shifted(seconds), departure: @departure.shifted(seconds) }
}

// A train as a planner gives it. It makes a run for each of its `days`, on which its first call
// arrives.
pub data Schedule { days: Days, calls: List<Call> } where not calls.is_empty()

// Returns the train with every run moved round the week.
pub fn Schedule.shifted(self, seconds: Int) -> Schedule {
  claim result.calls.size == @calls.size
  claim every i in 0..@calls.size { is_moved_by(seconds, @calls[i], result.calls[i]) }

  first = Runs { stay: @calls[0].stay(), days: @days }
  Schedule { days: first.shifted(seconds).days, calls: @calls.map(call => call.shifted(seconds)) }
}

// Both times have moved by `seconds`, modulo one day, and nothing else has changed.
spec fn is_moved_by(seconds: Int, was: Call, now: Call) -> Bool {
  (now.arrival.seconds - was.arrival.seconds - seconds) % 86_400 == 0
    and (now.departure.seconds - was.departure.seconds - seconds) % 86_400 == 0
    and now == Call { ..was, arrival: now.arrival, departure: now.departure }
}

// The harm to rule out: a planner can't take a shift back.
pub proof fn a_shift_can_be_undone(train: Schedule, seconds: Int, back: Int) {
  require seconds + back == 0
  claim train.shifted(seconds).shifted(back) == train
}

// A call as it's stored, with the days on which it arrives. So a station's report doesn't have to
// load its trains' calls at other stations.
pub data WeeklyCall is Row { call: Call, days: Days }

// Midnight has passed whenever a time is earlier than the one before it.
fn midnights_between(call: Call, next: Call) -> Int {
  Int(call.departure.seconds < call.arrival.seconds)
    + Int(next.arrival.seconds < call.departure.seconds)
}

// Works out the days on which each call arrives.
pub fn Schedule.weekly_calls(self) -> List<WeeklyCall> {
  claim result.size == @calls.size and result[0].days == @days
  claim every i in 0..@calls.size { result[i].call == @calls[i] }
  claim every i in 1..@calls.size { follows(result[i - 1], result[i]) }

  var found: List<WeeklyCall> = [WeeklyCall { call: @calls[0], days: @days }]
  for i in 1..@calls.size {
    midnights = midnights_between(@calls[i - 1], @calls[i])
    found.push(WeeklyCall { call: @calls[i], days: found[i - 1].days.later(midnights) })
  }

  found
}

// The train gets to `next` at the first such time of day since it left `last`. This is how many
// days that is after the one on which it arrived there.
spec fn days_to(last: Call, next: Call) -> Int {
  left = last.arrival.seconds + (last.departure.seconds - last.arrival.seconds).floor_mod(86_400)
  (left + (next.arrival.seconds - left).floor_mod(86_400)) / 86_400
}

spec fn follows(last: WeeklyCall, next: WeeklyCall) -> Bool {
  every day in 0..7 {
    next.days.has((day + days_to(last.call, next.call)) % 7) == last.days.has(day)
  }
}

// Returns the train that has these calls, or none if there aren't any.
pub fn Schedule.of(calls: [WeeklyCall]) -> Schedule? {
  first = try calls.first()
  Schedule { days: first.days, calls: calls.map(weekly => weekly.call) }
}

// The harm to rule out: a train is shown with other days or calls than it was saved with.
pub proof fn a_train_comes_back_as_given(train: Schedule) {
  claim Schedule.of(train.weekly_calls()) == some(train)
}

pub spec fn WeeklyCall.runs(self) -> Runs { Runs { stay: @call.stay(), days: @days } }

// The harm to rule out: a shift leaves a later call on the wrong day.
pub proof fn a_shift_moves_every_call_round_the_week(train: Schedule, seconds: Int, i: Int) {
  require 0 <= i < train.calls.size

  spec was = train.weekly_calls()
  spec now = train.shifted(seconds).weekly_calls()
  claim week.is_moved_by(seconds, was[i].runs(), now[i].runs())

  if i > 0 {
    a_shift_moves_every_call_round_the_week(train, seconds, i - 1)
    the_next_call_moves_too(seconds, was[i - 1], was[i], now[i - 1], now[i])
  }
}

proof fn the_next_call_moves_too(
  seconds: Int,
  last: WeeklyCall,
  next: WeeklyCall,
  new_last: WeeklyCall,
  new_next: WeeklyCall,
) {
  require follows(last, next), follows(new_last, new_next)
  require is_moved_by(seconds, last.call, new_last.call),
    is_moved_by(seconds, next.call, new_next.call)
  require week.is_moved_by(seconds, last.runs(), new_last.runs())
  claim week.is_moved_by(seconds, next.runs(), new_next.runs())

  (gap, new_gap) = (days_to(last.call, next.call), days_to(new_last.call, new_next.call))
  prove (last.call.arrival.seconds + seconds).floor_div(86_400) + new_gap
    == gap + (next.call.arrival.seconds + seconds).floor_div(86_400)
  prove every day in 0..7 {
    new_next.days.has(week.day_after(seconds, next.call.stay(), day)) == next.days.has(day)
  } by {
    last_day = (day - gap).floor_mod(7)
    new_last_day = week.day_after(seconds, last.call.stay(), last_day)
    prove next.days.has(day) == last.days.has(last_day)
    prove new_last.days.has(new_last_day) == last.days.has(last_day)
  }
}

// A call as its station sees it. `position` is its place among its train's calls, from 1, and
// `days` are those on which it arrives.
pub data StationCall is Row {
  train: TrainNumber,
  position: Int,
  platform: Platform,
  arrival: Time,
  departure: Time,
  days: Days,
}

pub fn StationCall.stay(self) -> Stay { Stay { arrival: @arrival, departure: @departure } }
pub fn StationCall.runs(self) -> Runs { Runs { stay: @stay(), days: @days } }

// Calls are ordered by train number, and then by their place in the train.
pub fn StationCall.is_before(self, other: StationCall) -> Bool {
  @train < other.train or (@train == other.train and @position < other.position)
}

// Returns those of a train's calls that are at one station, as that station sees them.
pub fn as_station_calls(
  station: StationCode,
  train: TrainNumber,
  calls: [WeeklyCall],
) -> List<StationCall> {
  claim every call: StationCall { result.has(call) == is_call_at(station, train, calls, call) }

  var found = List<StationCall>()
  for index, weekly in calls {
    if weekly.call.station != station { continue }
    Call { platform, arrival, departure, .. } = weekly.call
    found.push(StationCall {
      train,
      position: index + 1,
      platform,
      arrival,
      departure,
      days: weekly.days,
    })
  }

  found
}

// `call` is the station's view of one of the train's `calls`.
pub spec fn is_call_at(
  station: StationCode,
  train: TrainNumber,
  calls: [WeeklyCall],
  call: StationCall,
) -> Bool {
  if call.train != train or not (1 <= call.position <= calls.size) { return false }
  WeeklyCall { call: own, days } = calls[call.position - 1]
  own.station == station
    and own.platform == call.platform
    and own.arrival == call.arrival
    and own.departure == call.departure
    and days == call.days
}
