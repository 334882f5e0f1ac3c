// Copying a version, alone and while it's being edited.
import sql
import tasks
import server/scenarios { wait }
import ../main
import ./api {
  add_planner, add_version, all_trains, conflicts_at, copy_version, northbound, publish, put_train,
  report, shift, southbound, train_json, with_draft,
}
import ./by_hand { hold, write_by_hand }

with main

test "a copy of a published version is a draft with its own trains and reports" {
  with_draft(ann => {
    for number in [1, 2] { _ = put_train(ann, number, northbound) }
    _ = publish(ann, 1)
    expect report(ann, "YRK", version: 2).status() == 404

    draft = copy_version(ann, 1, "June")
    expect draft.int_at("id") == 2 and draft.text_at("status") == "draft"
    expect ann.get("/versions/2/trains/1").body == train_json(northbound)
    expect conflicts_at(ann, "YRK", version: 2) == ["1/3 with 2/3 (0)"]

    expect put_train(ann, 2, southbound, version: 2).status() == 200
    expect conflicts_at(ann, "YRK", version: 2) == []
    expect conflicts_at(ann, "YRK") == ["1/3 with 2/3 (0)"]

    // 3 is the id that the copy itself would get.
    expect copy_version(ann, 3, "July").status() == 404
    expect ann.get("/versions").int_at("items.size") == 2
  })
}

test "a train that stands overnight holds the next morning, in a copy too, which keeps its days" {
  with_draft(ann => {
    overnight: [Str] = ["YRK 4 22:00:00 06:00:00"]
    _ = put_train(ann, 1, overnight, days: "Sat")
    _ = put_train(ann, 2, ["YRK 4 05:00:00 05:01:00"], days: "Sun")
    _ = put_train(ann, 3, ["YRK 4 05:00:00 05:01:00"], days: "Sat")
    expect copy_version(ann, 1).int_at("id") == 2
    for version in [1, 2] {
      expect conflicts_at(ann, "YRK", version) == ["1/1 [Sat] with 2/1 [Sun] (0)"]
    }

    _ = publish(ann, 2)
    expect put_train(ann, 1, overnight, version: 2, days: "Fri").status() == 409
    expect ann.get("/versions/2/trains/1").body == train_json(overnight, "Sat")
    expect all_trains(ann, 2) == all_trains(ann, 1)
    expect conflicts_at(ann, "YRK", version: 2) == ["1/1 [Sat] with 2/1 [Sun] (0)"]
  })
}

test "a copy that's retried is made once, and its key can't be used for another" {
  with_draft(ann => {
    retrying = ann.with_header("idempotency-key", "k")
    (first, again) = (copy_version(retrying, 1, "June"), copy_version(retrying, 1, "June"))
    expect first.status() == 201 and again.status() == 201 and again.body == first.body
    expect copy_version(retrying, 1, "July").status() == 409
    expect ann.get("/versions").int_at("items.size") == 2
  })
}

test "a copy has all or none of an edit that's under way" {
  set_time_limit(5m)
  with_draft(ann => {
    _ = put_train(ann, 1, northbound)
    replies = simulate(only: [:slow], () => tasks.map_index(2, i => {
      if i == 0 { return put_train(ann, 1, southbound) }
      wait(100ms)
      copy_version(ann, 1)
    }))

    wait(1m)
    if ann.get("/versions").int_at("items.size") == 2 {
      copied = all_trains(ann, 2)
      expect copied == [(1, train_json(northbound))] or copied == all_trains(ann, 1)
    } else {
      expect replies[1].end is not :status(201)
    }
  })
}

// A copy's two statements go in one message, so no slow message can come between them. With this,
// version 2 stops after its trains are written and before their calls, while the test holds a lock.
const pause_in_copy: [Sql] = [
  """
    create function pause() returns trigger language plpgsql
    as $$ begin perform pg_advisory_xact_lock(7); return null; end $$
    """,
  """
    create trigger pause after insert on train
    for each row when (new.version_id = 2) execute function pause()
    """,
]

fn hold_the_pause(time: Duration) { hold("select pg_advisory_xact_lock(7)", time) }

test "an edit waits for a copy that's half done, and the copy has none of it" {
  kind = each("add", "replace", "shift", "remove")
  with_draft(ann => {
    for number in [1, 2] { _ = put_train(ann, number, northbound) }
    before = all_trains(ann, 1)
    for statement in pause_in_copy { expect write_by_hand(statement) }

    started = Clock.now()
    _ = tasks.map_index(3, i => {
      if i == 0 {
        hold_the_pause(2s)
      } else if i == 1 {
        wait(500ms)
        expect copy_version(ann, 1).int_at("id") == 2
      } else {
        wait(1s)
        reply = match kind {
          "add" => put_train(ann, 3, southbound)
          "replace" => put_train(ann, 2, southbound)
          "shift" => shift(ann, 2, 60)
          else => ann.delete("/versions/1/trains/2")
        }

        expect reply.status() == 200 and Clock.now() - started >= 2s
      }
    })

    expect all_trains(ann, 2) == before and all_trains(ann, 1) != before
  })
}

test "edits that wait for a copy don't hold up another version's reports" {
  with_draft(ann => {
    bo = add_planner("bo")
    _ = put_train(ann, 1, northbound)
    for statement in pause_in_copy { expect write_by_hand(statement) }

    _ = tasks.map_index(23, i => {
      if i == 0 {
        hold_the_pause(10s)
      } else if i == 1 {
        wait(500ms)
        expect copy_version(ann, 1).int_at("id") == 2
      } else if i == 2 {
        wait(1s)
        june = add_version(bo, "June")
        wait(2s)
        asked = Clock.now()
        expect report(bo, "YRK", june).status() == 200 and Clock.now() - asked < 1s
      } else {
        wait(2s)
        expect put_train(ann, i, southbound).status() == 200
      }
    })
  })
}
