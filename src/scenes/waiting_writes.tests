// Writes that have to wait, and the planners who carry on meanwhile.
import sql
import tasks
import server/scenarios { Reply, TestClient, anonymous, wait }
import ../main
import ./api {
  add_planner, add_version, admin, all_trains, copy_version, northbound, put_station, put_train,
  report, shift, southbound, train_json, with_draft, with_token,
}
import ./by_hand { hold, keep_busy, write_by_hand }

with main

type Write = put | shift | remove | publish | copy_one | copy_many | window | token

// Sends the `i`th of many such writes. Each spells version 1 in its own way. A token is for the
// planner who was added after ann.
fn Write.send(self, client: TestClient, i: Int) -> Reply {
  version = "/versions/{"0".repeat(i)}1"
  match self {
    :put => client.put("{version}/trains/{i}", train_json(northbound))
    :shift => client.post("{version}/trains/{i}/shift", `{"seconds":60}`)
    :remove => client.delete("{version}/trains/{i}")
    :publish => client.post("{version}/publish", "")
    :copy_one => copy_version(client, 1)
    :copy_many => copy_version(client, i + 1)
    :window => put_station(client, "S{i}", 60)
    :token => admin().post("/accounts/3/token", "")
  }
}

// This is more than the server has connections to the database.
const crowd = 20

const lock_what_the_crowd_needs: Sql = """
  select 1 from timetable_version, station, account
  where timetable_version.id <= 20 and code like 'S%' and account.id = 3 for update
  """

test "however many writes wait for a lock, they all finish and other planners carry on" {
  write = each(Write.all)
  with_draft(ann => {
    _ = add_planner("cy")
    for i in 0..crowd {
      _ = put_station(ann, "S{i}", 240)
      _ = put_train(ann, i, southbound)
      _ = add_version(ann, "Another")
    }

    (bo, unlocked) = (add_planner("bo"), crowd + 1)
    _ = tasks.all(
      () => hold(lock_what_the_crowd_needs, 10s),
      () => {
        wait(1s)
        expect tasks.map_index(crowd, i => write.send(ann, i).status()).all(status => status < 300)
      },
      () => {
        wait(3s)
        asked = Clock.now()
        expect report(bo, "YRK", unlocked).status() == 200
        expect add_version(bo, "June") > unlocked

        // An edit may have to wait for a change of window.
        if write != :window {
          expect put_train(bo, 1, southbound, unlocked).status() == 200
        }

        expect Clock.now() - asked < 1s
      },
    )
  })
}

// README.md gives this limit. The write at the front of each queue holds one of the 14 connections.
test "reports only wait once a change of window and the edits behind it hold every connection" {
  versions = each(8, 12, 13, 14)
  with_draft(ann => {
    drafts = List.filled_by(versions, _ => add_version(ann, "Another"))
    _ = tasks.all(
      () => hold("select 1 from station for share", 10s),
      () => {
        wait(1s)
        expect put_station(ann, "YRK", 60).status() == 204
      },
      () => {
        wait(2s)
        statuses = tasks.map(drafts, draft => put_train(ann, 1, southbound, draft).status())
        expect statuses.all(status => status == 200)
      },
      () => {
        wait(3s)
        asked = Clock.now()
        expect report(ann, "PBO").status() == 200
        expect (Clock.now() - asked < 1s) == (1 + versions < 14)
      },
    )
  })
}

test "a write that waits for 30 s is refused and isn't saved, unless it's a copy that has begun" {
  with_draft(ann => {
    (_, edits, copies) = tasks.all(
      () => keep_busy(50s),
      () => {
        wait(1s)
        tasks.map_index(5, i => put_train(ann, i, southbound).status())
      },
      () => {
        wait(1s)
        tasks.map_index(5, _ => copy_version(ann, 1).status())
      },
    )

    expect edits == [503, 503, 503, 503, 503] and copies.sorted() == [201, 201, 201, 201, 503]
    expect all_trains(ann, 1) == [] and ann.get("/versions").int_at("items.size") == 5
    expect put_train(ann, 1, southbound).status() == 200
  })
}

test "a write that's refused, or whose body is slow to come, doesn't hold up a version's edits" {
  kind = each("stranger", "no route", "too large", "hung up", "slow body", "stranger's slow body")
  with_draft(ann => {
    (path, body) = ("/versions/1/trains/1", train_json(southbound))
    _ = tasks.all(
      () => hold("lock table account", 1s),
      () => {
        wait(100ms)
        expect match kind {
          "stranger" => with_token("eve", "a token that nobody has").put(path, body).status() == 401
          "no route" => ann.put("/versions/1/buses/1", body).status() == 404
          "too large" => ann.put(path, body + " ".repeat(65_536)).status() == 413
          "hung up" => ann.with_timeout(100ms).put(path, body).end is not :status(_)
          "slow body" => ann.with_slow_body(10s).put(path, body).status() == 200
          else => anonymous().with_slow_body(10s).put(path, body).status() == 401
        }
      },
      () => {
        wait(500ms)
        asked = Clock.now()
        expect put_train(admin(), 2, northbound).status() == 200 and Clock.now() - asked < 1s
      },
    )
  })
}

// With this, an edit to train N stops as it commits, while the test holds lock N.
const pause_in_edit: [Sql] = [
  """
    create function pause() returns trigger language plpgsql
    as $$ begin perform pg_advisory_xact_lock(old.train); return null; end $$
    """,
  """
    create constraint trigger pause after update or delete on train_call
    initially deferred for each row execute function pause()
    """,
]

// Otherwise a stream of edits could keep it waiting for ever.
test "a write that's waiting for an edit isn't overtaken by a later edit, in any version" {
  (write, later_version) = (each(Write.all), each(1, 2))
  with_draft(ann => {
    _ = add_planner("cy")
    _ = put_station(ann, "S0", 240)
    for number in 0..3 { _ = put_train(ann, number, ["S0 4 10:00:00 10:01:00"]) }
    _ = copy_version(ann, 1)
    for statement in pause_in_edit { expect write_by_hand(statement) }

    _ = tasks.all(
      () => hold("select pg_advisory_xact_lock(1)", 5s),
      () => hold("select pg_advisory_xact_lock(2)", 20s),
      () => {
        wait(1s)
        expect shift(ann, 1, 60).status() == 200
      },
      () => {
        wait(2s)
        asked = Clock.now()
        expect write.send(ann, 0).status() < 300 and Clock.now() - asked < 5s
      },
      () => {
        wait(3s)
        is_published = write == :publish and later_version == 1
        expect shift(ann, 2, 60, later_version).status() == if is_published { 409 } else { 200 }
      },
    )
  })
}
