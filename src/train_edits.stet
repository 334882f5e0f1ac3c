// The one way to edit a train. It takes the locks that the rules depend on, always in this order:
// the version, the train, and then its stations.
import error
import json { Json }
import sql { Row }
import server/db { Tx }
import server/db_group
import server/row_ids
import ./reports
import ./stations
import ./timetable { Call, StationCode, TrainNumber }
import ./versions

data TrainRow is Row {}

// The calls' keys are their positions in the train.
type Train { row: TrainRow? = none, calls: Map<Int, Call> = Map() }

fn Train.tables(edit self, edit tables: db_group.Tables) {
  tables.row("train (version_id, number)", edit @row)
  tables.rows("train_call (version_id, train, position)", edit @calls)
}

fn Train.is_whole(self) -> Bool {
  (@row is none) == @calls.is_empty() and @calls.all((position, _) => 1 <= position <= @calls.size)
}

fn Train.with_calls(calls: [Call]) -> Train {
  claim result.is_whole()

  var train = Train { row: if calls.is_empty() { none } else { TrainRow {} } }
  for index, call in calls { train.calls[index + 1] = call }
  train
}

fn Train.calls_in_order(self) -> List<Call> {
  @calls.entry_list().sorted_by(entry => entry.key).map(entry => entry.value)
}

// The train as an edit left it, and the stations whose reports that discarded.
pub data Edited is Json { calls: List<Call>, discarded_reports: List<StationCode> }
pub Edited is row_ids.Searchable { skip calls, discarded_reports }

// Replaces a draft's train by what `change` makes of its calls. A train with no calls is one that
// doesn't exist, so this also adds and removes trains.
pub fn apply(
  edit tx: Tx,
  version_id: Int,
  number: TrainNumber,
  change: pure fn([Call]) -> List<Call> fails error.Error,
) -> Edited {
  versions.lock_draft(edit tx, version_id)

  key = db_group.key(["{version_id}", "{number}"])
  (before, saved) = db_group.update(edit tx, key, Train {}, Train.tables, Train.is_whole, train => {
    calls = train.calls_in_order()
    train = Train.with_calls(change(calls))
    calls
  })

  after = saved.calls_in_order()

  codes = Set.of((before + after).map(call => call.station)).keys()
  var discarded_reports = List<StationCode>()
  for station in stations.lock(edit tx, codes) {
    if reports.follow_edit(edit tx, version_id, station, number, before) {
      discarded_reports.push(station.code)
    }
  }

  Edited { calls: after, discarded_reports }
}
