// When a stored report is discarded, and when it's kept.
import ../main
import ./api {
  add_planner, add_version, admin, conflicts_at, copy_version, discarded, publish, put_station,
  put_train, report, shift, with_draft,
}
import ./by_hand { write_by_hand }

with main

test "a report follows a train that's shifted past midnight, moved away and removed" {
  with_draft(ann => {
    _ = put_train(ann, 1, ["YRK 4 00:01:00 00:03:00"])
    expect discarded(put_train(ann, 2, ["KGX 1 21:00:00 21:00:00", "YRK 4 23:45:00 23:48:00"]))
      == []
    expect conflicts_at(ann, "YRK") == []

    expect discarded(shift(ann, 2, 600)) == ["YRK"]
    expect conflicts_at(ann, "YRK") == ["1/1 with 2/2 (180)"]
    expect discarded(shift(ann, 2, 600)) == ["YRK"]
    expect conflicts_at(ann, "YRK") == ["1/1 with 2/2 (120)"]

    // Only its old call is at YRK.
    expect discarded(put_train(ann, 2, ["PBO 4 00:01:00 00:03:00"])) == ["YRK"]
    expect conflicts_at(ann, "YRK") == [] and conflicts_at(ann, "PBO") == []

    expect discarded(put_train(ann, 1, ["PBO 4 00:02:00 00:02:00"])) == ["PBO"]
    expect conflicts_at(ann, "PBO") == ["1/1 with 2/1 (0)"]
    expect discarded(ann.delete("/versions/1/trains/2")) == ["PBO"]
    expect conflicts_at(ann, "PBO") == []
  })
}

test "a shift by 0 seconds discards the report, which is then as it was" {
  with_draft(ann => {
    _ = put_train(ann, 1, ["YRK 4 08:00:00 08:02:00"])
    _ = put_train(ann, 2, ["YRK 4 08:03:00 08:04:00"])
    expect conflicts_at(ann, "YRK") == ["1/1 with 2/1 (60)"]
    before = report(ann, "YRK").body

    shifted = shift(ann, 2, 0)
    expect shifted.status() == 200 and discarded(shifted) == ["YRK"]
    expect report(ann, "YRK").body == before
  })
}

test "a report is kept through edits that are far away, at another station or in another version" {
  with_draft(ann => {
    june = add_version(ann, "June")
    for number in [1, 2] { _ = put_train(ann, number, ["YRK 4 10:00:00 10:01:00"]) }
    expect conflicts_at(ann, "YRK") == ["1/1 with 2/1 (0)"]

    // This goes behind the server's back, so that a stored report can be told from a fresh one.
    expect write_by_hand("update train_call set platform = '5' where train = 2")

    expect put_train(ann, 3, ["YRK 4 10:05:00 10:06:00"]).status() == 200
    for number in [4, 5] {
      expect put_train(ann, number, ["KGX 4 10:00:00 10:01:00"]).status() == 200
      expect put_train(ann, number, ["YRK 4 10:00:00 10:01:00"], june).status() == 200
    }

    expect put_station(ann, "YRK", 240).status() == 204
    expect conflicts_at(ann, "YRK") == ["1/1 with 2/1 (0)"]

    expect discarded(shift(ann, 3, -1)) == ["YRK"]
    expect conflicts_at(ann, "YRK") == ["1/1 with 3/1 (239)"]
  })
}

test "a report is kept through every write that isn't an edit or a change of window" {
  write = each("account", "token", "station", "version", "copy", "publish", "refused edit")
  with_draft(ann => {
    _ = add_planner("cy")
    for number in [1, 2] { _ = put_train(ann, number, ["YRK 4 10:00:00 10:01:00"]) }
    expect conflicts_at(ann, "YRK") == ["1/1 with 2/1 (0)"]
    expect write_by_hand("update train_call set platform = '5' where train = 2")

    expect match write {
      "account" => admin().post("/accounts", `{"name":"bo","role":"planner"}`).status() == 201
      "token" => admin().post("/accounts/3/token", "").status() == 201
      "station" => put_station(ann, "EDB", 60).status() == 204
      "version" => add_version(ann, "June") == 2
      "copy" => copy_version(ann, 1).status() == 201
      "publish" => publish(ann, 1).status() == 200
      else => put_train(ann, 1, ["EDB 4 10:00:00 10:01:00"]).status() == 422
    }

    expect conflicts_at(ann, "YRK") == ["1/1 with 2/1 (0)"]
  })
}

test "a report follows its window, even back to one that it was stored under" {
  with_draft(ann => {
    _ = put_train(ann, 1, ["YRK 4 10:00:00 10:01:00"])
    expect conflicts_at(ann, "YRK") == []

    _ = put_station(ann, "YRK", 60)
    expect discarded(put_train(ann, 2, ["YRK 4 10:03:00 10:04:00"])) == []
    expect conflicts_at(ann, "YRK") == [] and report(ann, "YRK").int_at("clearance_seconds") == 60

    _ = put_station(ann, "YRK", 240)
    expect conflicts_at(ann, "YRK") == ["1/1 with 2/1 (120)"]
  })
}
