// The one way to edit a train. It takes the locks that the rules depend on, always in this order:
// the version, the train, and then its stations.
import error
import json { Json }
import sql { Row }
import server/db { Db, Tx }
import server/db_group
import server/row_ids
import ./station_calls
import ./stations
import ./stored_reports
import ./timetable { Call, Schedule, StationCode, TrainNumber, WeeklyCall }
import ./versions
import ./week { Day }

data TrainRow is Row {}

// A train's rows in the database. The calls' keys are their positions in the train.
type StoredTrain { row: TrainRow? = none, calls: Map<Int, WeeklyCall> = Map() }

fn StoredTrain.tables(edit self, edit tables: db_group.Tables) {
  tables.row("train (version_id, number)", edit @row)
  tables.rows("train_call (version_id, train, position)", edit @calls)
}

fn StoredTrain.is_whole(self) -> Bool {
  (@row is none) == @calls.is_empty() and @calls.all((position, _) => 1 <= position <= @calls.size)
}

// The train has these calls and no others, at positions 1, 2 and so on.
spec fn StoredTrain.has_calls(self, calls: [WeeklyCall]) -> Bool {
  @calls.size == calls.size and every i in 0..calls.size { @calls.get(i + 1) == some(calls[i]) }
}

fn StoredTrain.with_calls(calls: [WeeklyCall]) -> StoredTrain {
  claim result.is_whole()
  claim result.has_calls(calls)

  var train = StoredTrain { row: if calls.is_empty() { none } else { TrainRow {} } }
  for index, call in calls { train.calls[index + 1] = call }
  train
}

fn StoredTrain.calls_in_order(self) -> List<WeeklyCall> {
  claim if @is_whole() { @has_calls(result) }

  entries = @calls.entry_list().sorted_by(entry => entry.key)
  spec positions = entries.map(entry => Int(entry.key))
  prove if @is_whole() {
    every i in 0..entries.size { positions[i] == i + 1 }
  } by {
    rising_positions_have_no_gap(positions)
  }

  entries.map(entry => entry.value)
}

proof fn rising_positions_have_no_gap(positions: [Int]) {
  require every j in 0..positions.size, i in 0..j { positions[i] < positions[j] }
  require every position in positions { 1 <= position <= positions.size }
  claim every i in 0..positions.size { positions[i] == i + 1 }

  if positions.size > 0 {
    rising_positions_have_no_gap(positions[..positions.size - 1])
  }
}

// The harm to rule out: saving a train and loading it loses, repeats or reorders a call.
pub proof fn calls_come_back_as_given(calls: [WeeklyCall]) {
  claim StoredTrain.with_calls(calls).calls_in_order() == calls
}

fn calls_of(train: Schedule?) -> List<WeeklyCall> { train?.weekly_calls() else [] }

// Makes the train what `change` makes of it, and returns the calls that it had. Every call's days
// are worked out afresh, since a time at one station can move the later calls a day on.
fn StoredTrain.change_calls(
  edit self,
  change: pure fn(Schedule?) -> Schedule? fails error.Error,
) -> List<WeeklyCall> {
  claim if succeeds and (old self).is_whole() { (old self).has_calls(result) }
  claim if succeeds {
    @is_whole() and @has_calls(calls_of(change(Schedule.of(result))))
  }

  before = @calls_in_order()
  self = StoredTrain.with_calls(calls_of(change(Schedule.of(before))))
  before
}

// The train as an edit left it, and the stations whose reports that discarded.
pub data Edited is Json { calls: List<Call>, days: List<Day>, discarded_reports: List<StationCode> }
pub Edited is row_ids.Searchable { skip calls, days, discarded_reports }

// Replaces a draft's train by what `change` makes of it. A train that doesn't exist is none, so
// this also adds and removes trains.
pub fn apply(
  edit tx: Tx,
  version_id: Int,
  number: TrainNumber,
  change: pure fn(Schedule?) -> Schedule? fails error.Error,
) -> Edited {
  // It saves this train and no other, and the reply has what was saved.
  claim never uses Db.write except [save, stations.lock, stored_reports.follow_edit]
  claim before save(_, version, train, _) { version == version_id and train == number }
  claim if succeeds {
    any save(_, _, _, _) returned saved {
      result.calls == saved.after.map(weekly => weekly.call)
        and result.days == if saved.after.is_empty() { [] } else { saved.after[0].days.list() }
    }
  }

  // The reports follow whatever was saved.
  claim if succeeds {
    after save(_, version, train, _) returned saved {
      any follow_at_stations(_, its_version, its_train, its_saved) returned _ {
        its_version == version and its_train == train and its_saved == saved
      }
    }
  }

  versions.lock_draft(edit tx, version_id)
  saved = save(edit tx, version_id, number, change)
  discarded_reports = follow_at_stations(edit tx, version_id, number, saved)
  train = Schedule.of(saved.after) else return Edited { calls: [], days: [], discarded_reports }
  Edited { calls: train.calls, days: train.days.list(), discarded_reports }
}

// A train's calls on each side of an edit.
data Saved { before: List<WeeklyCall>, after: List<WeeklyCall> }

fn save(
  edit tx: Tx,
  version_id: Int,
  number: TrainNumber,
  change: pure fn(Schedule?) -> Schedule? fails error.Error,
) -> Saved {
  // It passes on all of the calls that the train had, and all of those that were stored.
  claim if succeeds {
    any db_group.update<StoredTrain, List<WeeklyCall>>(_, _, _, _, _, _) returned (had, stored) {
      result.before == had and result.after == stored.calls_in_order()
    }
  }

  key = db_group.key(["{version_id}", "{number}"])
  (before, stored) = db_group.update(
    edit tx,
    key,
    StoredTrain {},
    StoredTrain.tables,
    StoredTrain.is_whole,
    train => train.change_calls(change),
  )

  Saved { before, after: stored.calls_in_order() }
}

// Holds each of the train's old and new stations to its limit of calls, and has its stored report
// follow the edit. Returns the stations whose reports were discarded.
fn follow_at_stations(
  edit tx: Tx,
  version_id: Int,
  number: TrainNumber,
  saved: Saved,
) -> List<StationCode> {
  // No station is left out, even one that the train has left.
  claim if succeeds {
    every weekly in saved.before + saved.after {
      any stored_reports.follow_edit(_, _, station, _, _, _) returned _ {
        station.code == weekly.call.station
      }
    }
  }

  claim before stored_reports.follow_edit(_, version, _, train, old_calls, _) {
    version == version_id and train == number and old_calls == saved.before
  }

  // Each station is judged by its own calls in this version.
  claim before stored_reports.follow_edit(_, _, station, _, _, calls) {
    any station_calls.load(_, version, code) returned loaded {
      version == version_id and code == station.code and loaded == calls
    }
  }

  codes = Set.of((saved.before + saved.after).map(weekly => weekly.call.station)).keys()
  var discarded = List<StationCode>()
  for station in stations.lock(edit tx, codes) {
    calls = station_calls.load(edit tx, version_id, station.code)
    station_calls.check_limit(calls)
    if stored_reports.follow_edit(edit tx, version_id, station, number, saved.before, calls) {
      discarded.push(station.code)
    }
  }

  discarded
}
