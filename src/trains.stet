// The routes for a version's trains.
import error
import json { Json }
import sql { Row }
import server/db { Page, Tx }
import server/http { SignedIn }
import server/owned
import server/verbs { Verbs }
import ./access
import ./timetable { Call, TrainNumber }
import ./train_edits { Edited }
import ./versions

pub fn add_routes(edit router: http.Router<Text>) {
  router.query("GET /versions/:id/trains", list_trains)
  router.query("GET /versions/:id/trains/:number", show_train)
  router.change("PUT /versions/:id/trains/:number", put_train)
  router.change("DELETE /versions/:id/trains/:number", remove_train)
  router.change("POST /versions/:id/trains/:number/shift", shift_train)
}

data Listed is Json, Row { number: TrainNumber }

fn list_trains(
  _: SignedIn<Text>,
  edit tx: Tx,
  id: Int,
  paging: owned.Wanted<1000>,
) -> Page<Listed> {
  versions.check_exists(edit tx, id)
  tx.page<Listed>(access.trains_in(id), "number", paging.page())
}

const max_calls = 200

type Calls = List<Call> where 1 <= it.size <= max_calls, "must have 1 to 200 calls"
data Train is Json { calls: Calls }

fn show_train(_: SignedIn<Text>, edit tx: Tx, id: Int, number: TrainNumber) -> Train {
  calls =
    tx.all<Call>("select * from {access.calls_in(id)} where train = {number} order by position")
  if calls.is_empty() { fail error.not_found() }
  Train { calls }
}

fn put_train(_: SignedIn<Text>, edit tx: Tx, id: Int, number: TrainNumber, new: Train) -> Edited {
  train_edits.apply(edit tx, id, number, _ => new.calls)
}

fn remove_train(_: SignedIn<Text>, edit tx: Tx, id: Int, number: TrainNumber) -> Edited {
  train_edits.apply(edit tx, id, number, calls => {
    if calls.is_empty() { fail error.not_found() }
    []
  })
}

data Shift is Json { seconds: Int }

fn shift_train(
  _: SignedIn<Text>,
  edit tx: Tx,
  id: Int,
  number: TrainNumber,
  shift: Shift,
) -> Edited {
  train_edits.apply(edit tx, id, number, calls => {
    if calls.is_empty() { fail error.not_found() }
    timetable.shifted(calls, shift.seconds)
  })
}
