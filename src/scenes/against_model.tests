// The server is compared with a plain model, over generated actions.
import csv
import sql
import server/scenarios { Reply, TestClient }
import ../main
import ./api {
  add_version, all_trains, copy_version, discarded, download, publish, put_station, report, shift,
  with_draft,
}
import ./by_hand { write_by_hand }
import ./model

with main

// What the server should have. A version's id is its place in the list, from 1.
type Expected {
  versions: List<model.Version> = [model.Version {}],
  windows: List<Int> = [240, 240],
  backup: (List<model.Version>, List<Int>)? = none,
}

// These copy the rows out and back, since a scene can't run pg_dump. test/restores.py does.
const back_up_rows: Sql = """
  do $$ declare name text; begin
    foreach name in array '\{st_cache_version,station,timetable_version,train,train_call}'::text[] loop
      execute format('drop table if exists old_%1$s; create table old_%1$s as table %1$s', name);
    end loop;
  end $$
  """

const restore_rows: Sql = """
  do $$ declare
    names text[] = '\{st_cache_version,station,timetable_version,train,train_call}';
    name text;
  begin
    set constraints all immediate;
    foreach name in array names loop execute format('alter table %s disable trigger user', name); end loop;
    execute 'truncate ' || array_to_string(names, ',');
    foreach name in array names loop execute format('insert into %1$s table old_%1$s', name); end loop;
    foreach name in array names loop execute format('alter table %s enable trigger user', name); end loop;
    perform setval('timetable_version_id_seq', max(id)) from timetable_version;
  end $$
  """

fn Expected.id(self, pick: model.Pick) -> Int { pick % @versions.size + 1 }

// Checks the reply to an edit that should leave `train`, which is none if it needs a train that
// isn't there.
fn Expected.check_edit(edit self, reply: Reply, id: Int, number: Int, train: model.Train?) {
  edit version = @versions[id - 1]
  if version.is_published {
    expect reply.status() == 409
  } else if train is some(wanted) {
    expect reply.status() == 200 and reply.json_at("calls") == model.calls_json(wanted.calls)
    expect reply.json_at("days") == model.days_json(wanted.days())
    expect discarded(reply) == version.save(number, wanted, @windows)
  } else {
    expect reply.status() == 404
  }
}

fn Expected.act(edit self, client: TestClient, action: model.Action) {
  match action {
    :put(pick, number, new) => {
      id = @id(pick)
      @check_edit(client.put("/versions/{id}/trains/{number}", new.json()), id, number, new.train())
    }
    :shift(pick, number, offset, days) => {
      (id, seconds) = (@id(pick), offset.seconds() + days * 86_400)
      moved = @versions[id - 1].trains.get(number).map(train => train.shifted(seconds))
      @check_edit(shift(client, number, seconds, id), id, number, moved)
    }
    :remove(pick, number) => {
      id = @id(pick)
      left = @versions[id - 1].trains.get(number).map(_ => model.Train {})
      @check_edit(client.delete("/versions/{id}/trains/{number}"), id, number, left)
    }
    :set_window(station, length) => {
      @windows[station] = length.as_window()
      expect put_station(client, model.stations[station], @windows[station]).status() == 204
    }
    :add_version(none) => {
      @versions.push(model.Version {})
      expect add_version(client, "Empty") == @versions.size
    }
    :add_version(some(pick)) => {
      id = @id(pick)
      @versions.push(model.Version { trains: @versions[id - 1].trains })
      expect copy_version(client, id).int_at("id") == @versions.size
    }
    :publish(pick) => {
      id = @id(pick)
      @versions[id - 1].is_published = true
      expect publish(client, id).status() == 200
    }
    :back_up => {
      @backup = (@versions, @windows)
      expect write_by_hand(back_up_rows)
    }
    :restore => {
      (@versions, @windows) = @backup else panic("there's no backup")
      expect write_by_hand(restore_rows)
    }
  }
}

// Reading each report also stores it, for the next action to keep or discard. It's read for the
// whole week, and for `day`.
fn Expected.compare(self, client: TestClient, day: Int) {
  for index, version in @versions {
    id = index + 1
    expect all_trains(client, id)
      == version.trains.keys().sorted().map(number => { (number, version.trains[number].json()) })

    for i, code in model.stations {
      for on in [none, some(day)] {
        query = if on is none { "" } else { "?day={model.day_names[day]}" }
        expect report(client, code, id, query).body
          == version.report_json(id, code, @windows[i], on)
        rows = csv.rows(download(client, code, id, query).body, ',')
        expect rows[1..].map(cells => cells.join(","))
          == version.report_lines(code, @windows[i], on)
      }
    }
  }
}

type Actions = List<model.Action> where 8 <= it.size <= 18

test "after any edits and restores, the trains, reports and discards are those of a plain model" (
  trains: [model.NewTrain; 3],
  actions: Actions,
) {
  set_time_limit(10m)
  with_draft(ann => {
    // It starts with two drafts that have trains, so that few edits are refused.
    var expected = Expected {}
    for i, train in trains { expected.act(ann, :put(0, 8 + i, train)) }
    expected.act(ann, :add_version(some(0)))
    expected.act(ann, :back_up)
    expected.compare(ann, day: 6)

    for step, action in actions {
      expected.act(ann, action)
      expected.compare(ann, day: step % 7)
    }
  })
}
