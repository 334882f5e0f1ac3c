// Adding and publishing versions, and how a published one is kept as it is.
import json
import sql
import ../main { with_server }
import ./api {
  add_planner, add_version, all_trains, conflicts_at, copy_version, northbound, publish, put_train,
  shift, southbound, train_json, with_draft,
}
import ./by_hand { write_by_hand }

with main

test "a version is a draft until it's published, and every planner sees it" {
  with_server(() => {
    (ann, bo) = (add_planner("ann"), add_planner("bo"))
    (may, june) = (add_version(ann, "May"), add_version(ann, "June"))
    expect publish(bo, may).text_at("status") == "published"
    expect bo.get("/versions/{may}").text_at("status") == "published"
    expect bo.get("/versions/{june}").text_at("status") == "draft"
    expect bo.get("/versions").text_at("items.1.name") == "June"

    expect bo.get("/versions/99").status() == 404
    expect publish(bo, 99).status() == 404
    expect bo.post("/versions", `{"name":""}`).status() == 400
  })
}

test "a version's name may have 200 characters, however many bytes they take" {
  with_draft(ann => {
    for (length, status) in [(200, 201), (201, 400)] {
      body = json.object().text("name", "é".repeat(length)).finish()
      expect ann.post("/versions", body).status() == status
    }
  })
}

test "a published train can't be shifted, though its copy can" {
  with_draft(ann => {
    for number in [1, 2] { _ = put_train(ann, number, northbound) }
    _ = publish(ann, 1)
    for seconds in [3_600, 0] {
      refusal = shift(ann, 1, seconds)
      expect refusal.status() == 409 and refusal.text_at("code") == "published"
    }

    expect copy_version(ann, 1, "June").int_at("id") == 2
    expect shift(ann, 1, 3_600, version: 2).text_at("calls.0.arrival") == "23:00:00"
    expect ann.get("/versions/1/trains/1").body == train_json(northbound)
    expect conflicts_at(ann, "YRK") == ["1/3 with 2/3 (0)"]
    expect conflicts_at(ann, "YRK", version: 2) == []
  })
}

// Version 1's train 1 has calls, and its train 2 has none, so no foreign key refuses these.
const writes_to_version_1: [Sql] = [
  "insert into train values (1, 3)",
  "insert into train_call values (1, 1, 3, 'PBO', '1', '09:00', '09:00')",
  "update train_call set platform = '9' where version_id = 1",
  "update train_call set days = '1000000' where version_id = 1",
  "delete from train_call where version_id = 1 and position = 2",
  "delete from train where version_id = 1 and number = 2",
]

test "the database takes a write to a draft's trains, but not to a published version's" {
  (statement, is_published) = (each(writes_to_version_1), each(false, true))
  with_draft(ann => {
    _ = put_train(ann, 1, southbound)
    expect write_by_hand("insert into train values (1, 2)")
    if is_published { _ = publish(ann, 1) }
    expect write_by_hand(statement) == not is_published
  })
}

test "the database won't unpublish a version, or move a train or a call into or out of one" {
  with_draft(ann => {
    june = add_version(ann, "June")
    for version in [1, june] { _ = put_train(ann, 1, southbound, version) }
    expect write_by_hand("insert into train values (1, 2), (2, 3)")
    _ = publish(ann, 1)

    expect not write_by_hand("update timetable_version set status = 'draft' where id = 1")
    expect not write_by_hand("update train set number = 4 where number = 2")
    expect not write_by_hand("update train set version_id = 2 where number = 2")
    expect not write_by_hand("update train set version_id = 1 where number = 3")
    expect not write_by_hand("update train_call set version_id = 1, train = 2 where version_id = 2")
    expect not write_by_hand("update train_call set version_id = 2, train = 3 where version_id = 1")

    expect publish(ann, 1).text_at("status") == "published"
    expect ann.get("/versions/1/trains/1").body == train_json(southbound)
  })
}

// Each way to take a row from one of the tables. Version 1 has a train, and version 2 has none.
const ways_to_remove: [Sql] = [
  "delete from train_call",
  "with calls as (delete from train_call) delete from train",
  "delete from timetable_version where id = 2",
  "update timetable_version set id = 9 where id = 2",
  """
    with gone as (delete from timetable_version returning *)
    insert into timetable_version select id, name, 'draft' from gone
    """,
  """
    with moved as (update timetable_version set id = 9 where id = 1 returning *)
    insert into timetable_version select 1, name, 'draft' from moved
    """,
  "truncate train_call",
  "truncate train cascade",
  "truncate timetable_version cascade",
  "truncate station cascade",
]

test "whatever is deleted, renumbered or truncated, published versions stay as they were" {
  statement = each(ways_to_remove)
  with_draft(ann => {
    _ = put_train(ann, 1, southbound)
    for version in [1, add_version(ann, "June")] { _ = publish(ann, version) }
    before = (ann.get("/versions").body, all_trains(ann, 1))

    expect not write_by_hand(statement)
    expect (ann.get("/versions").body, all_trains(ann, 1)) == before
    expect shift(ann, 1, 60).status() == 409
  })
}
