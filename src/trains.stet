// The routes for a version's trains.
import error
import json { Json }
import sql { Row }
import server/db { Page, Tx }
import server/http { SignedIn }
import server/owned
import server/verbs { Verbs }
import ./access
import ./timetable { Call, Schedule, TrainNumber, WeeklyCall }
import ./train_edits { Edited }
import ./versions
import ./week { Day, Days, every_day }

pub fn add_routes(edit router: http.Router<Text>) {
  router.query("GET /versions/:id/trains", list_trains)
  router.query("GET /versions/:id/trains/:number", show_train)

  // An edit reads every call at its stations, which can take seconds of CPU time, though it lets
  // other requests run after each station. This is more than it can use in its 30 s, so it's only
  // ever that limit which ends it, with 503.
  router.with(http.Options { cpu: 60s }, edits => {
    edits.change("PUT /versions/:id/trains/:number", put_train)
    edits.change("DELETE /versions/:id/trains/:number", remove_train)
    edits.change("POST /versions/:id/trains/:number/shift", shift_train)
  })
}

data Listed is Json, Row { number: TrainNumber }

fn list_trains(
  _: SignedIn<Text>,
  edit tx: Tx,
  id: Int,
  paging: owned.Wanted<1000>,
) -> Page<Listed> {
  versions.check_exists(edit tx, id)
  tx.page<Listed>(access.trains_in(id), "number", paging.page())
}

const max_calls = 200

type Calls = List<Call> where 1 <= it.size <= max_calls, "must have 1 to 200 calls"

type DayList = List<Day>
  where not it.is_empty() and Set.of(it).size == it.size, "must have 1 to 7 days, with no repeats"

// A train as a request sends it, and as a reply shows it.
data TrainBody is Json { calls: Calls, days: DayList = every_day }

fn show_train(_: SignedIn<Text>, edit tx: Tx, id: Int, number: TrainNumber) -> TrainBody {
  calls = tx.all<WeeklyCall>(
    "select * from {access.calls_in(id)} where train = {number} order by position"
  )
  train = error.found(Schedule.of(calls))
  TrainBody { calls: train.calls, days: train.days.list() }
}

fn put_train(
  _: SignedIn<Text>,
  edit tx: Tx,
  id: Int,
  number: TrainNumber,
  new: TrainBody,
) -> Edited {
  train_edits.apply(edit tx, id, number, _ => Schedule {
    days: Days.of(new.days),
    calls: new.calls,
  })
}

fn remove_train(_: SignedIn<Text>, edit tx: Tx, id: Int, number: TrainNumber) -> Edited {
  train_edits.apply(edit tx, id, number, train => {
    if train is none { fail error.not_found() }
    none
  })
}

data Shift is Json { seconds: Int }

fn shift_train(
  _: SignedIn<Text>,
  edit tx: Tx,
  id: Int,
  number: TrainNumber,
  shift: Shift,
) -> Edited {
  train_edits.apply(edit tx, id, number, train => error.found(train).shifted(shift.seconds))
}
