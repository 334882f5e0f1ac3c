// Edits that race with other requests, or fail halfway.
import tasks
import server/scenarios { wait }
import ../main
import ./api {
  conflicts_at, conflicts_in, counted, discarded, northbound, publish, put_station, put_train,
  report, southbound, train_json, with_draft,
}
import ./by_hand { add_train_on_another_server }

with main

// ## On one server
// Inside `simulate`, each run holds up a different message to or from the database.

test "two edits that only conflict with each other discard the report" {
  set_time_limit(5m)
  with_draft(ann => {
    expect conflicts_at(ann, "YRK") == []
    calls: List<Str> = ["YRK 4 23:55:00 23:58:00", "YRK 4 00:01:00 00:03:00"]
    simulate(only: [:slow], () => { _ = tasks.map_index(2, i => put_train(ann, i, [calls[i]])) })

    saved = ann.get("/versions/1/trains").int_at("items.size")
    expect conflicts_at(ann, "YRK") == if saved == 2 { ["0/1 with 1/1 (180)"] } else { [] }
  })
}

test "an edit isn't judged by a window that's widened before it's saved" {
  set_time_limit(5m)
  with_draft(ann => {
    _ = put_train(ann, 1, ["YRK 4 10:00:00 10:00:00"])
    simulate(only: [:slow], () => {
      _ = tasks.map_index(2, i => {
        if i == 0 { return put_train(ann, 2, ["YRK 4 10:05:00 10:05:00"]) }
        wait(100ms)
        _ = put_station(ann, "YRK", 600)
        report(ann, "YRK")
      })
    })

    is_saved = ann.get("/versions/1/trains/2").status() == 200
    is_wide = ann.get("/stations").int_at("items.2.clearance_seconds") == 600
    expect conflicts_at(ann, "YRK")
      == if is_saved and is_wide { ["1/1 with 2/1 (300)"] } else { [] }
  })
}

test "an edit that's under way doesn't land after the version is published" {
  set_time_limit(5m)
  with_draft(ann => {
    seen = simulate(only: [:slow], () => tasks.map_index(2, i => {
      if i == 0 { return put_train(ann, 1, southbound) }
      wait(100ms)
      published = publish(ann, 1)
      if published.end is :status(200) { ann.get("/versions/1/trains") } else { published }
    }))

    if seen[1].end is :status(200) { expect ann.get("/versions/1/trains").body == seen[1].body }
  })
}

// This leaves out the spreadsheet, since the less that a run does, the more faults are tried.
test "whatever fails during an edit, the train is whole and its reports follow it" {
  set_time_limit(10m)
  with_draft(ann => {
    for number in [1, 2] { _ = put_train(ann, number, southbound) }
    expect conflicts_in(report(ann, "YRK")) == ["1/1 with 2/1 (0)"]
    replies = simulate(() => tasks.map_index(2, i => {
      if i == 0 { put_train(ann, 2, northbound) } else { report(ann, "YRK") }
    }))

    wait(1m)
    train = ann.get("/versions/1/trains/2").body
    is_edited = train == train_json(northbound)
    expect is_edited or (train == train_json(southbound) and replies[0].end is not :status(200))
    expect conflicts_in(report(ann, "YRK")) == if is_edited { [] } else { ["1/1 with 2/1 (0)"] }
  })
}

// ## On two servers

test "an edit waits for another server's edit to its version, and is judged by what that saved" {
  with_draft(ann => {
    (_, reply) = tasks.all(
      () => add_train_on_another_server(1, lock: "select 1 from timetable_version for share"),
      () => {
        wait(1s)
        put_train(ann, 2, ["YRK 4 00:01:00 00:03:00"])
      },
    )

    expect discarded(reply) == ["YRK"]
  })
}

// The lock on the table stops the reader once it has the stored report, and before it has counted.
test "a report's counts and conflicts are of one moment, though an edit lands as it's read" {
  with_draft(ann => {
    _ = put_train(ann, 1, ["YRK 4 00:01:00 00:03:00"])
    before = report(ann, "YRK").body
    (_, during) = tasks.all(
      () => add_train_on_another_server(2, lock: "lock table train_call"),
      () => {
        wait(1s)
        report(ann, "YRK")
      },
    )

    expect during.body == before and counted(ann, "YRK") == (2, 2)
  })
}
