// A version's saves take effect in the order that they arrived.
import sql
import tasks
import server/scenarios { Reply, TestClient, wait }
import server/test_db
import ../main
import ./api { admin, put_train, train_json, with_draft }
import ./by_hand { hold, keep_busy, write_by_hand }

with main

fn put_on_platform(client: TestClient, number: Int, platform: Int) -> Reply {
  put_train(client, number, ["YRK {platform} 10:00:00 10:01:00"])
}

fn platform_of(client: TestClient, number: Int) -> Text {
  client.get("/versions/1/trains/{number}").text_at("calls.0.platform")
}

test "the later of two waiting saves is kept, though the saves before them timed out" {
  with_draft(ann => {
    // Each is the second at which it's sent, the train and its platform.
    saves = [(8, 1, 4), (9, 2, 4), (20, 3, 4), (22, 9000, 1), (27, 9000, 2)]
    (_, statuses) = tasks.all(
      () => keep_busy(45s),
      () => tasks.map(saves, ((second, number, platform)) => {
        wait(1s * second)
        put_on_platform(ann, number, platform).status()
      }),
    )

    expect statuses == [503, 503, 200, 200, 200]
    expect ann.get("/versions/1/trains").json_at("items") == `[{"number":3},{"number":9000}]`
    expect platform_of(ann, 9000) == "2"
  })
}

test "a save whose token is slow to be looked up doesn't replace a later one" {
  path = each("/versions/1/trains/1", "/versions/01/trains/1", "/versions/%31/trains/1")
  with_draft(ann => {
    _ = tasks.all(
      () => hold("lock table account", 3s),
      () => {
        wait(1s)
        expect put_on_platform(ann, 1, 1).status() == 200
      },
      () => {
        wait(2s)
        expect admin().put(path, train_json(["YRK 2 10:00:00 10:01:00"])).status() == 200
      },
    )

    expect platform_of(ann, 1) == "2"
  })
}

// With this, the table `landed` lists the platform of each call that's saved, in order.
const record_saves: [Sql] = [
  "create table landed (id serial, platform text)",
  """
    create function record() returns trigger language plpgsql
    as $$ begin insert into landed (platform) values (new.platform); return null; end $$
    """,
  """
    create trigger record after insert or update on train_call
    for each row execute function record()
    """,
]

type Gap = Int where 1 <= it <= 5
type BusySeconds = Int where 25 <= it <= 55
type SignInSeconds = Int where 0 <= it <= 12

// It's sent `gap` seconds after the one before.
data TimedSave { gap: Gap, is_by_admin: Bool }

test "a version's saves land in the order that they arrived, and only a wait of 30 s is refused" (
  saves: [TimedSave; 12],
  busy: BusySeconds,
  slow_sign_in: SignInSeconds,
) {
  set_time_limit(5m)
  with_draft(ann => {
    for statement in record_saves { expect write_by_hand(statement) }

    // The half second keeps a save's last moment apart from the end of the wait.
    sent_at = List.filled_by(saves.size, i => 1s * saves[..i + 1].sum(save => save.gap) - 500ms)
    (_, _, statuses) = tasks.all(
      () => keep_busy(1s * busy),
      () => hold("lock table account", 1s * slow_sign_in),
      () => tasks.map_index(saves.size, i => {
        wait(sent_at[i])
        put_on_platform(if saves[i].is_by_admin { admin() } else { copy ann }, 1, i).status()
      }),
    )

    expect statuses == sent_at.map(sent => if sent + 30s < 1s * busy { 503 } else { 200 })
    saved = List.filled_by(saves.size, i => i).filter(i => statuses[i] == 200)
    landed = test_db.rows("select platform from landed order by id")
    expect landed.filter_map(row => row[0]?.to_int()) == saved
  })
}
