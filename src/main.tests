// These tests run the real server beside an empty database, on a simulated network and clock.
import csv
import sql
import tasks
import server/db { Schema }
import server/scenarios { Reply, TestClient, anonymous, wait }
import server/test_db
import ./scenes/api {
  add_planner, add_version, admin, all_trains, copy_version, discarded, download, northbound,
  publish, put_station, put_train, report, shift, southbound, train_json, with_draft, with_token,
}
import ./scenes/by_hand { hold, keep_busy, write_by_hand }
import ./model

with main

pub fn with_server(scene: fn()) { test_db.run(main, database.Migrations.steps, scene) }

// Starts the server on a database where an older build ran only so many of the migrations, and then
// stored these rows.
pub fn with_upgraded_server(steps_run: Size, rows: [Sql], scene: fn()) {
  test_db.run(main, database.Migrations.steps[..steps_run], inserts: rows, scene)
}

// ## Writes that have to wait

type Write = put | shift | remove | publish | copy_one | copy_many | window | token

// Sends the `i`th of many such writes. Each spells version 1 in its own way. A token is for the
// planner who was added after ann.
fn Write.send(self, client: TestClient, i: Int) -> Reply {
  version = "/versions/{"0".repeat(i)}1"
  match self {
    :put => client.put("{version}/trains/{i}", train_json(northbound))
    :shift => client.post("{version}/trains/{i}/shift", `{"seconds":60}`)
    :remove => client.delete("{version}/trains/{i}")
    :publish => client.post("{version}/publish", "")
    :copy_one => copy_version(client, 1)
    :copy_many => copy_version(client, i + 1)
    :window => put_station(client, "S{i}", 60)
    :token => admin().post("/accounts/3/token", "")
  }
}

// This is more than the server has connections to the database.
const crowd = 20

const lock_what_the_crowd_needs: Sql = """
  select 1 from timetable_version, station, account
  where timetable_version.id <= 20 and code like 'S%' and account.id = 3 for update
  """

test "however many writes wait for a lock, they all finish and other planners carry on" {
  write = each(Write.all)
  with_draft(ann => {
    _ = add_planner("cy")
    for i in 0..crowd {
      _ = put_station(ann, "S{i}", 240)
      _ = put_train(ann, i, southbound)
      _ = add_version(ann, "Another")
    }

    (bo, unlocked) = (add_planner("bo"), crowd + 1)
    _ = tasks.all(
      () => hold(lock_what_the_crowd_needs, 10s),
      () => {
        wait(1s)
        expect tasks.map_index(crowd, i => write.send(ann, i).status()).all(status => status < 300)
      },
      () => {
        wait(3s)
        asked = Clock.now()
        expect report(bo, "YRK", unlocked).status() == 200
        expect add_version(bo, "June") > unlocked

        // An edit may have to wait for a change of window.
        if write != :window {
          expect put_train(bo, 1, southbound, unlocked).status() == 200
        }

        expect Clock.now() - asked < 1s
      },
    )
  })
}

test "a write that waits for 30 s is refused and isn't saved, unless it's a copy that has begun" {
  with_draft(ann => {
    (_, edits, copies) = tasks.all(
      () => keep_busy(50s),
      () => {
        wait(1s)
        tasks.map_index(5, i => put_train(ann, i, southbound).status())
      },
      () => {
        wait(1s)
        tasks.map_index(5, _ => copy_version(ann, 1).status())
      },
    )

    expect edits == [503, 503, 503, 503, 503] and copies.sorted() == [201, 201, 201, 201, 503]
    expect all_trains(ann, 1) == [] and ann.get("/versions").int_at("items.size") == 5
    expect put_train(ann, 1, southbound).status() == 200
  })
}

fn put_on_platform(client: TestClient, number: Int, platform: Int) -> Reply {
  put_train(client, number, ["YRK {platform} 10:00:00 10:01:00"])
}

fn platform_of(client: TestClient, number: Int) -> Text {
  client.get("/versions/1/trains/{number}").text_at("calls.0.platform")
}

test "the later of two waiting saves is kept, though the saves before them timed out" {
  with_draft(ann => {
    // Each is the second at which it's sent, the train and its platform.
    saves = [(8, 1, 4), (9, 2, 4), (20, 3, 4), (22, 9000, 1), (27, 9000, 2)]
    (_, statuses) = tasks.all(
      () => keep_busy(45s),
      () => tasks.map(saves, ((second, number, platform)) => {
        wait(1s * second)
        put_on_platform(ann, number, platform).status()
      }),
    )

    expect statuses == [503, 503, 200, 200, 200]
    expect ann.get("/versions/1/trains").json_at("items") == `[{"number":3},{"number":9000}]`
    expect platform_of(ann, 9000) == "2"
  })
}

test "a save whose token is slow to be looked up doesn't replace a later one" {
  path = each("/versions/1/trains/1", "/versions/01/trains/1", "/versions/%31/trains/1")
  with_draft(ann => {
    _ = tasks.all(
      () => hold("lock table account", 3s),
      () => {
        wait(1s)
        expect put_on_platform(ann, 1, 1).status() == 200
      },
      () => {
        wait(2s)
        expect admin().put(path, train_json(["YRK 2 10:00:00 10:01:00"])).status() == 200
      },
    )

    expect platform_of(ann, 1) == "2"
  })
}

test "a write that's refused, or whose body is slow to come, doesn't hold up a version's edits" {
  kind = each("stranger", "no route", "too large", "hung up", "slow body", "stranger's slow body")
  with_draft(ann => {
    (path, body) = ("/versions/1/trains/1", train_json(southbound))
    _ = tasks.all(
      () => hold("lock table account", 1s),
      () => {
        wait(100ms)
        expect match kind {
          "stranger" => with_token("eve", "a token that nobody has").put(path, body).status() == 401
          "no route" => ann.put("/versions/1/buses/1", body).status() == 404
          "too large" => ann.put(path, body + " ".repeat(65_536)).status() == 413
          "hung up" => ann.with_timeout(100ms).put(path, body).end is not :status(_)
          "slow body" => ann.with_slow_body(10s).put(path, body).status() == 200
          else => anonymous().with_slow_body(10s).put(path, body).status() == 401
        }
      },
      () => {
        wait(500ms)
        asked = Clock.now()
        expect put_train(admin(), 2, northbound).status() == 200 and Clock.now() - asked < 1s
      },
    )
  })
}

// With this, the table `landed` lists the platform of each call that's saved, in order.
const record_saves: [Sql] = [
  "create table landed (id serial, platform text)",
  """
    create function record() returns trigger language plpgsql
    as $$ begin insert into landed (platform) values (new.platform); return null; end $$
    """,
  """
    create trigger record after insert or update on train_call
    for each row execute function record()
    """,
]

type Gap = Int where 1 <= it <= 5
type BusySeconds = Int where 25 <= it <= 55
type SignInSeconds = Int where 0 <= it <= 12

// It's sent `gap` seconds after the one before.
data TimedSave { gap: Gap, is_by_admin: Bool }

test "a version's saves land in the order that they arrived, and only a wait of 30 s is refused" (
  saves: [TimedSave; 12],
  busy: BusySeconds,
  slow_sign_in: SignInSeconds,
) {
  set_time_limit(5m)
  with_draft(ann => {
    for statement in record_saves { expect write_by_hand(statement) }

    // The half second keeps a save's last moment apart from the end of the wait.
    sent_at = List.filled_by(saves.size, i => 1s * saves[..i + 1].sum(save => save.gap) - 500ms)
    (_, _, statuses) = tasks.all(
      () => keep_busy(1s * busy),
      () => hold("lock table account", 1s * slow_sign_in),
      () => tasks.map_index(saves.size, i => {
        wait(sent_at[i])
        put_on_platform(if saves[i].is_by_admin { admin() } else { copy ann }, 1, i).status()
      }),
    )

    expect statuses == sent_at.map(sent => if sent + 30s < 1s * busy { 503 } else { 200 })
    saved = List.filled_by(saves.size, i => i).filter(i => statuses[i] == 200)
    landed = test_db.rows("select platform from landed order by id")
    expect landed.filter_map(row => row[0]?.to_int()) == saved
  })
}

// With this, an edit to train N stops as it commits, while the test holds lock N.
const pause_in_edit: [Sql] = [
  """
    create function pause() returns trigger language plpgsql
    as $$ begin perform pg_advisory_xact_lock(old.train); return null; end $$
    """,
  """
    create constraint trigger pause after update or delete on train_call
    initially deferred for each row execute function pause()
    """,
]

// Otherwise a stream of edits could keep it waiting for ever.
test "a write that's waiting for an edit isn't overtaken by a later edit, in any version" {
  (write, later_version) = (each(Write.all), each(1, 2))
  with_draft(ann => {
    _ = add_planner("cy")
    _ = put_station(ann, "S0", 240)
    for number in 0..3 { _ = put_train(ann, number, ["S0 4 10:00:00 10:01:00"]) }
    _ = copy_version(ann, 1)
    for statement in pause_in_edit { expect write_by_hand(statement) }

    _ = tasks.all(
      () => hold("select pg_advisory_xact_lock(1)", 5s),
      () => hold("select pg_advisory_xact_lock(2)", 20s),
      () => {
        wait(1s)
        expect shift(ann, 1, 60).status() == 200
      },
      () => {
        wait(2s)
        asked = Clock.now()
        expect write.send(ann, 0).status() < 300 and Clock.now() - asked < 5s
      },
      () => {
        wait(3s)
        is_published = write == :publish and later_version == 1
        expect shift(ann, 2, 60, later_version).status() == if is_published { 409 } else { 200 }
      },
    )
  })
}

// ## The server against a model

// What the server should have. A version's id is its place in the list, from 1.
type Expected {
  versions: List<model.Version> = [model.Version {}],
  windows: List<Int> = [240, 240],
  backup: (List<model.Version>, List<Int>)? = none,
}

// These copy the rows out and back, since a scene can't run pg_dump. test/restores.py does.
const back_up_rows: Sql = """
  do $$ declare name text; begin
    foreach name in array '\{st_cache_version,station,timetable_version,train,train_call}'::text[] loop
      execute format('drop table if exists old_%1$s; create table old_%1$s as table %1$s', name);
    end loop;
  end $$
  """

const restore_rows: Sql = """
  do $$ declare
    names text[] = '\{st_cache_version,station,timetable_version,train,train_call}';
    name text;
  begin
    set constraints all immediate;
    foreach name in array names loop execute format('alter table %s disable trigger user', name); end loop;
    execute 'truncate ' || array_to_string(names, ',');
    foreach name in array names loop execute format('insert into %1$s table old_%1$s', name); end loop;
    foreach name in array names loop execute format('alter table %s enable trigger user', name); end loop;
    perform setval('timetable_version_id_seq', max(id)) from timetable_version;
  end $$
  """

fn Expected.id(self, pick: model.Pick) -> Int { pick % @versions.size + 1 }

// Checks the reply to an edit that should leave `train`, which is none if it needs a train that
// isn't there.
fn Expected.check_edit(edit self, reply: Reply, id: Int, number: Int, train: model.Train?) {
  edit version = @versions[id - 1]
  if version.is_published {
    expect reply.status() == 409
  } else if train is some(wanted) {
    expect reply.status() == 200 and reply.json_at("calls") == model.calls_json(wanted.calls)
    expect reply.json_at("days") == model.days_json(wanted.days())
    expect discarded(reply) == version.save(number, wanted, @windows)
  } else {
    expect reply.status() == 404
  }
}

fn Expected.act(edit self, client: TestClient, action: model.Action) {
  match action {
    :put(pick, number, new) => {
      id = @id(pick)
      @check_edit(client.put("/versions/{id}/trains/{number}", new.json()), id, number, new.train())
    }
    :shift(pick, number, offset, days) => {
      (id, seconds) = (@id(pick), offset.seconds() + days * 86_400)
      moved = @versions[id - 1].trains.get(number).map(train => train.shifted(seconds))
      @check_edit(shift(client, number, seconds, id), id, number, moved)
    }
    :remove(pick, number) => {
      id = @id(pick)
      left = @versions[id - 1].trains.get(number).map(_ => model.Train {})
      @check_edit(client.delete("/versions/{id}/trains/{number}"), id, number, left)
    }
    :set_window(station, length) => {
      @windows[station] = length.as_window()
      expect put_station(client, model.stations[station], @windows[station]).status() == 204
    }
    :add_version(none) => {
      @versions.push(model.Version {})
      expect add_version(client, "Empty") == @versions.size
    }
    :add_version(some(pick)) => {
      id = @id(pick)
      @versions.push(model.Version { trains: @versions[id - 1].trains })
      expect copy_version(client, id).int_at("id") == @versions.size
    }
    :publish(pick) => {
      id = @id(pick)
      @versions[id - 1].is_published = true
      expect publish(client, id).status() == 200
    }
    :back_up => {
      @backup = (@versions, @windows)
      expect write_by_hand(back_up_rows)
    }
    :restore => {
      (@versions, @windows) = @backup else panic("there's no backup")
      expect write_by_hand(restore_rows)
    }
  }
}

// Reading each report also stores it, for the next action to keep or discard. It's read for the
// whole week, and for `day`.
fn Expected.compare(self, client: TestClient, day: Int) {
  for index, version in @versions {
    id = index + 1
    expect all_trains(client, id)
      == version.trains.keys().sorted().map(number => { (number, version.trains[number].json()) })

    for i, code in model.stations {
      for on in [none, some(day)] {
        query = if on is none { "" } else { "?day={model.day_names[day]}" }
        expect report(client, code, id, query).body
          == version.report_json(id, code, @windows[i], on)
        rows = csv.rows(download(client, code, id, query).body, ',')
        expect rows[1..].map(cells => cells.join(","))
          == version.report_lines(code, @windows[i], on)
      }
    }
  }
}

type Actions = List<model.Action> where 8 <= it.size <= 18

test "after any edits and restores, the trains, reports and discards are those of a plain model" (
  trains: [model.NewTrain; 3],
  actions: Actions,
) {
  set_time_limit(10m)
  with_draft(ann => {
    // It starts with two drafts that have trains, so that few edits are refused.
    var expected = Expected {}
    for i, train in trains { expected.act(ann, :put(0, 8 + i, train)) }
    expected.act(ann, :add_version(some(0)))
    expected.act(ann, :back_up)
    expected.compare(ann, day: 6)

    for step, action in actions {
      expected.act(ann, action)
      expected.compare(ann, day: step % 7)
    }
  })
}
