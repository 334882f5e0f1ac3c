// Starting on a database that an older build left.
import sql
import ../main { with_upgraded_server }
import ./api {
  add_planner, admin, all_trains, conflicts_at, copy_version, put_train, train_json, with_token,
}

with main

// The migrations that had run before admin_has_no_stored_token, while account 1 could be given a
// token, and what was stored then.
const steps_before_admin_token_rule = 17

const tokens_before_admin_token_rule: [Sql] = [
  "update account set token_hash = sha256('an older token of account 1') where id = 1",
  """
    insert into account (name, role, token_hash) values
    ('ann', 'planner', sha256('an older token of ann')),
    ('sam', 'staff', sha256('an older token of sam'))
    """,
]

test "a token that an older build gave account 1 has ended, and other accounts keep theirs" {
  with_upgraded_server(steps_before_admin_token_rule, tokens_before_admin_token_rule, () => {
    expect with_token("leak", "an older token of account 1").get("/stations").status() == 401
    expect with_token("ann", "an older token of ann").get("/stations").status() == 200
    expect with_token("sam", "an older token of sam").get("/stations").status() == 200
    expect admin().get("/stations").status() == 200
  })
}

// The migrations that had run before trains had days, and README.md's trains as they were stored.
const steps_before_days = 18

const trains_before_days: [Sql] = [
  "insert into station values ('YRK', 240)",
  "insert into timetable_version (name, status) values ('May 2027', 'draft')",
  "insert into train values (1, 101), (1, 205)",
  """
    insert into train_call values
    (1, 101, 1, 'YRK', '4', '23:55', '23:58'), (1, 205, 1, 'YRK', '4', '00:01', '00:03')
    """,
  "update timetable_version set status = 'published'",
]

test "trains that an older build published run daily, and can be given days in a copy" {
  with_upgraded_server(steps_before_days, trains_before_days, () => {
    ann = add_planner("ann")
    late: [Str] = ["YRK 4 23:55:00 23:58:00"]
    early: [Str] = ["YRK 4 00:01:00 00:03:00"]
    expect all_trains(ann, 1) == [(101, train_json(late)), (205, train_json(early))]
    expect conflicts_at(ann, "YRK") == ["101/1 with 205/1 (180)"]

    expect copy_version(ann, 1).int_at("id") == 2
    expect put_train(ann, 101, late, version: 2, days: "Fri").status() == 200
    expect conflicts_at(ann, "YRK", version: 2) == ["101/1 [Fri] with 205/1 [Sat] (180)"]
  })
}
