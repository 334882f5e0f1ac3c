// How many calls and trains a report covers.
import json { Json }
import ./timetable { StationCall, TrainNumber }
import ./week { Day }

pub data Counts is Json { call_count: Int, train_count: Int }

// Counts a station's calls and the trains that make them, for the week or for those that arrive on
// one day.
pub fn of(calls: [StationCall], day: Day?) -> Counts {
  claim result.call_count == calls.count(call => is_counted(call, day))
  claim any trains: Set<TrainNumber> {
    result.train_count == trains.size and are_the_trains(calls, day, trains)
  }

  counted = calls.filter(call => day is not some(wanted) or call.days.has(wanted.number))
  Counts { call_count: counted.size, train_count: Set.of(counted.map(call => call.train)).size }
}

// ## What the counts should be

spec fn is_counted(call: StationCall, day: Day?) -> Bool {
  if day is some(wanted) { call.days.list().has(wanted) } else { true }
}

spec fn are_the_trains(calls: [StationCall], day: Day?, trains: Set<TrainNumber>) -> Bool {
  every train: TrainNumber {
    trains.has(train) == any call in calls { call.train == train and is_counted(call, day) }
  }
}

pub proof fn daily_calls_count_on_every_day(calls: [StationCall], day: Day) {
  require every call in calls, number in 0..7 { call.days.has(number) }
  claim of(calls, day) == of(calls, none)
}

// The harm to rule out: a station where trains call looks as if none were entered, or the other way
// round.
pub proof fn only_no_calls_count_as_0(calls: [StationCall], day: Day) {
  spec is_unused = every call in calls { not call.days.has(day.number) }
  claim (of(calls, day).call_count == 0) == is_unused
  claim (of(calls, day).train_count == 0) == is_unused
  claim (of(calls, none).call_count == 0) == calls.is_empty()
  claim (of(calls, none).train_count == 0) == calls.is_empty()
}
