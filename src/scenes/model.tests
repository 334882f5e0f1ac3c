// A plain model of the register, for against_model.tests to compare the server with. It's written
// from the spec, and shares no code with the server.

const day = 86_400
const week = 7 * day

pub const stations: [Str] = ["KGX", "YRK"]

// ## What a planner may do
// Most times are a whole minute near midnight, give or take a second, so that calls often meet and
// are often just inside or just outside a window.

pub type Nudge = Int where -1 <= it <= 1
pub type Minute = Int where -6 <= it <= 6
pub type Minutes = Int where 0 <= it <= 4
pub type Second = Int where 0 <= it < day

pub type Offset = near_midnight(Minute, Nudge) | on_the_minute(Minute) | anywhere(Second)
pub type Length = minutes(Minutes) | about(Minutes, Nudge) | nearly_a_day(Minutes) | of(Second)

pub fn Offset.seconds(self) -> Int {
  match self {
    :near_midnight(minute, nudge) => minute * 60 + nudge
    :on_the_minute(minute) => minute * 60
    :anywhere(second) => second
  }
}

// This is under a day.
fn Length.seconds(self) -> Int {
  match self {
    :minutes(minutes) => minutes * 60
    :about(minutes, nudge) => (minutes * 60 + nudge).abs()
    :nearly_a_day(minutes) => day - 1 - minutes * 60
    :of(seconds) => seconds
  }
}

pub fn Length.as_window(self) -> Int {
  if @seconds() == 0 { day } else { @seconds() }
}

pub type Station = Int where 0 <= it <= 1
pub type Number = Int where 8 <= it <= 10

// This picks one of the versions that there are by then.
pub type Pick = Int where 0 <= it <= 5

pub data NewCall { station: Station, is_platform_1: Bool, arrival: Offset, dwell: Length }
pub type NewCalls = List<NewCall> where 1 <= it.size <= 3

// Monday is 0.
pub type Day = Int where 0 <= it <= 6
pub type SomeDays = List<Day> where 1 <= it.size <= 7
pub type WholeDays = Int where -8 <= it <= 8

pub data NewTrain { calls: NewCalls, days: SomeDays? }

pub type Action =
  | put(Pick, Number, NewTrain)
  | shift(Pick, Number, Offset, WholeDays)
  | remove(Pick, Number)
  | set_window(Station, Length)
  | add_version(Pick?)
  | publish(Pick)
  | back_up
  | restore

// ## Calls

pub data Call { station: Text, platform: Int, arrival: Int, dwell: Int }

fn NewCall.call(self) -> Call {
  Call {
    station: stations[@station],
    platform: if @is_platform_1 { 1 } else { 2 },
    arrival: @arrival.seconds(),
    dwell: @dwell.seconds(),
  }
}

pub fn time_text(seconds: Int) -> Text {
  parts = [seconds.floor_mod(day) / 3600, seconds.floor_mod(3600) / 60, seconds.floor_mod(60)]
  parts.map(part => part.zero_pad(2)).join(":")
}

fn Call.arrives(self) -> Text { time_text(@arrival) }
fn Call.departs(self) -> Text { time_text(@arrival + @dwell) }

fn Call.json_members(self) -> Text {
  "\"platform\":\"{@platform}\",\"arrival\":\"{@arrives()}\",\"departure\":\"{@departs()}\""
}

pub fn calls_json(calls: [Call]) -> Text {
  "[{calls.map(call => "\{\"station\":\"{call.station}\",{call.json_members()}}").join(",")}]"
}

// By the time of day alone. This lays `b` out on yesterday, today and tomorrow, and measures along
// a straight line.
fn seconds_apart(a: Call, b: Call) -> Int {
  var least = day
  for days in -1..=1 {
    (a_start, b_start) = (a.arrival.floor_mod(day), b.arrival.floor_mod(day) + days * day)
    gap = max(b_start - (a_start + a.dwell), a_start - (b_start + b.dwell))
    least = min(least, max(gap, 0))
  }

  least
}

// ## Trains

pub const day_names: [Str] = ["Mon", "Tue", "Wed", "Thu", "Fri", "Sat", "Sun"]

pub fn days_json(days: [Int]) -> Text { "[{days.map(d => "\"{day_names[d]}\"").join(",")}]" }

// Lists the days of these times, which are seconds since a Monday began.
fn days_of(times: [Int]) -> List<Int> { times.map(time => time.floor_mod(week) / day).sorted() }

// `starts` has the time of each run's first arrival. A train that's been removed has neither.
pub data Train { starts: List<Int> = [], calls: List<Call> = [] }

// The days are in no order.
fn NewTrain.sent_days(self) -> List<Int> {
  drawn = @days else return [0, 1, 2, 3, 4, 5, 6]
  Set.of(drawn.map(d => Int(d))).keys()
}

pub fn NewTrain.json(self) -> Text {
  days = if @days is none { "" } else { ",\"days\":{days_json(@sent_days())}" }
  "\{\"calls\":{calls_json(@train().calls)}{days}}"
}

pub fn NewTrain.train(self) -> Train {
  calls = @calls.map(call => call.call())
  Train { starts: @sent_days().map(d => d * day + calls[0].arrival.floor_mod(day)), calls }
}

pub fn Train.days(self) -> List<Int> { days_of(@starts) }

pub fn Train.json(self) -> Text {
  "\{\"calls\":{calls_json(@calls)},\"days\":{days_json(@days())}}"
}

pub fn Train.shifted(self, seconds: Int) -> Train {
  Train {
    starts: @starts.map(start => start + seconds),
    calls: @calls.map(call => Call { ..call, arrival: call.arrival + seconds }),
  }
}

// When a call arrives on each of the train's runs. A clock is followed along the calls, and only
// goes forward.
fn Train.arrivals(self, index: Int) -> List<Int> {
  @starts.map(start => {
    var now = start
    for i in 0..index {
      now += @calls[i].dwell
      now += (@calls[i + 1].arrival - now).floor_mod(day)
    }

    now.floor_mod(week)
  })
}

// ## Versions and their reports

data Visit { train: Int, position: Int, call: Call, arrivals: List<Int> }

// The seconds from the run that arrives at `start` to the nearest run of `other`. The timetable
// repeats, so this lays those out on last week, this week and next.
fn Visit.gap(self, start: Int, other: Visit) -> Int {
  var least = week
  for arrival in other.arrivals {
    for other_start in [arrival - week, arrival, arrival + week] {
      gap = max(other_start - (start + @call.dwell), start - (other_start + other.call.dwell))
      least = min(least, max(gap, 0))
    }
  }

  least
}

fn Visit.distance(self, other: Visit) -> Int {
  @arrivals.map(start => @gap(start, other)).min() else panic("it has no runs")
}

fn Visit.days_near(self, other: Visit, window: Int) -> List<Int> {
  days_of(@arrivals.filter(start => @gap(start, other) < window))
}

// Some run of each is on its platform in the same second of this day. This lays the runs out on
// last week and this week, and cuts each pair down to the part of the day that both hold.
fn Visit.shares_a_second(self, other: Visit, on: Int) -> Bool {
  @arrivals.flat_map(start => [start - week, start]).any(start => {
    other.arrivals.flat_map(its => [its - week, its]).any(other_start => {
      max(on * day, max(start, other_start))
        <= min(on * day + day - 1, min(start + @call.dwell, other_start + other.call.dwell))
    })
  })
}

fn Visit.json(self, days: [Int]) -> Text {
  "\{\"train\":{@train},\"position\":{@position},{@call.json_members()},\"days\":{days_json(days)}}"
}

fn Visit.cells(self) -> Text { "{@train},{@position},{@call.arrives()},{@call.departs()}" }

pub data Version { is_published: Bool = false, trains: Map<Int, Train> = Map() }

fn Version.visits(self, station: Str) -> List<Visit> {
  var visits = List<Visit>()
  for train in @trains.keys().sorted() {
    for index, call in @trains[train].calls {
      if call.station != station { continue }
      arrivals = @trains[train].arrivals(index)
      visits.push(Visit { train, position: index + 1, call, arrivals })
    }
  }

  visits
}

// Every pair of the station's calls.
fn Version.pairs(self, station: Str) -> List<(Visit, Visit)> {
  visits = @visits(station)
  var pairs = List<(Visit, Visit)>()
  for i, a in visits {
    for b in visits[i + 1..] { pairs.push((a, b)) }
  }

  pairs
}

// Those that are within the window by the time of day, on whatever platforms and days.
fn Version.near_pairs(self, station: Str, window: Int) -> List<(Visit, Visit)> {
  @pairs(station).filter(((a, b)) => seconds_apart(a.call, b.call) < window)
}

fn Version.conflicts(self, station: Str, window: Int, on: Int?) -> List<(Visit, Visit)> {
  @pairs(station)
    .filter(((a, b)) => a.call.platform == b.call.platform and a.distance(b) < window)
    .filter(((a, b)) => {
      d = on else return true
      (a.days_near(b, window) + b.days_near(a, window)).has(d) or a.shares_a_second(b, d)
    })
    .sorted_by(((a, b)) => [a.train, b.train, a.position, b.position])
}

pub fn Version.report_json(self, id: Int, station: Str, window: Int, on: Int?) -> Text {
  conflicts = @conflicts(station, window, on).map(((a, b)) => {
    (first, second) = (a.json(a.days_near(b, window)), b.json(b.days_near(a, window)))
    "\{\"first\":{first},\"second\":{second},\"distance_seconds\":{a.distance(b)}}"
  })

  visits = @visits(station).filter(visit => days_of(visit.arrivals).has(on else return true))
  trains = @trains.keys().filter(train => visits.any(visit => visit.train == train))

  "\{\"version_id\":{id},\"station\":\"{station}\",\"clearance_seconds\":{window},"
    + (if on is some(d) { "\"day\":\"{day_names[d]}\"," } else { "" })
    + "\"conflicts\":[{conflicts.join(",")}],"
    + "\"call_count\":{visits.size},\"train_count\":{trains.size}}"
}

// The spreadsheet's lines, after its headings.
pub fn Version.report_lines(self, station: Str, window: Int, on: Int?) -> List<Text> {
  @conflicts(station, window, on).map(((a, b)) => {
    days = [a.days_near(b, window), b.days_near(a, window)].map(
      list => list.map(d => day_names[d]).join(" ")
    )
    "{station},{a.call.platform},{a.cells()},{b.cells()},{a.distance(b)},{window},{days.join(",")}"
  })
}

// Saves a train, or removes it if it has no calls. Returns the stations whose reports that has to
// discard.
pub fn Version.save(edit self, train: Int, new: Train, windows: [Int]) -> List<Text> {
  before = copy self
  if new.calls.is_empty() { _ = @trains.swap_remove(train) } else { @trains[train] = copy new }

  var discarded = List<Text>()
  for i, station in stations {
    pairs = before.near_pairs(station, windows[i]) + @near_pairs(station, windows[i])
    if pairs.any(((a, b)) => a.train == train or b.train == train) { discarded.push(station) }
  }

  discarded
}
