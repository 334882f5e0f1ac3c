// How many calls and trains a report covers.
import json { Json }
import ./timetable { StationCall }
import ./week { Day }

pub data Counts is Json { call_count: Int, train_count: Int }

// Counts a station's calls and the trains that make them, for the week or for those that arrive on
// one day.
pub fn of(calls: [StationCall], day: Day?) -> Counts {
  counted = calls.filter(call => day is not some(wanted) or call.days.has(wanted.number))
  Counts { call_count: counted.size, train_count: Set.of(counted.map(call => call.train)).size }
}
