// Accounts, signing in, and who may use each route.
import json
import sql
import server/access_test { Customer }
import server/scenarios { anonymous, start }
import ../main { admin_token, with_server }
import ./api {
  add_account, add_planner, add_version, admin, download, northbound, publish, put_station,
  put_train, report, shift, southbound, with_draft, with_token,
}
import ./by_hand { write_by_hand }

with main

// ## Accounts

test "an account has a name of up to 100 characters, and one of the two roles" {
  with_server(() => {
    for (length, role, status) in [
      (100, "planner", 201),
      (101, "planner", 400),
      (3, "driver", 400),
    ] {
      body = json.object().text("name", "é".repeat(length)).text("role", role).finish()
      expect admin().post("/accounts", body).status() == status
    }
  })
}

// ## Tokens

test "only staff hand out tokens, and a new token ends the last one" {
  with_server(() => {
    ann = add_planner("ann")
    expect put_station(ann, "YRK", 180).status() == 204
    expect put_station(anonymous(), "YRK", 180).status() == 401
    expect ann.post("/accounts/2/token", "").status() == 403
    expect admin().post("/accounts/2/token", "").status() == 201
    expect put_station(ann, "YRK", 180).status() == 401
  })
}

test "there's no token for an account that doesn't exist" {
  with_server(() => {
    expect admin().post("/accounts/99/token", "").status() == 404
  })
}

test "staff who ask for a token for account 1 are told to change ADMIN_TOKEN" {
  path = each("/accounts/1/token", "/accounts/01/token")
  with_server(() => {
    (ann, sam) = (add_planner("ann"), add_account("sam", "staff"))
    for staff in [admin(), copy sam] {
      refusal = staff.post(path, "")
      expect refusal.status() == 409 and refusal.contains("change the ADMIN_TOKEN setting")
    }

    expect ann.post(path, "").status() == 403
    for client in [admin(), ann, sam] { expect client.get("/stations").status() == 200 }
  })
}

// Each way that a route, or an older build that's still serving, could give account 1 a token.
const ways_to_give_a_token: [Sql] = [
  "update account set token_hash = sha256('a second token') where id = 1",
  "update account set token_hash = sha256('a second token'), name = 'bo', role = 'planner'",
  """
    insert into account values (1, 'admin', 'staff', sha256('a second token'))
    on conflict (id) do update set token_hash = excluded.token_hash
    """,
  """
    with gone as (delete from account returning *)
    insert into account select id, name, role, sha256('a second token') from gone
    """,
  """
    with moved as (update account set id = 9 returning *)
    insert into account select 1, name, role, sha256('a second token') from moved
    """,
]

test "whatever is stored for account 1, only the present ADMIN_TOKEN signs in as it" {
  statement = each(ways_to_give_a_token)
  with_server(() => {
    later_token = "the admin's token after a leak"
    tokens: List<Str> = [admin_token, later_token, "a second token"]
    _ = write_by_hand(statement)
    expect tokens.map(token => with_token("any", token).get("/stations").status())
      == [200, 401, 401]

    Keys.put("ADMIN_TOKEN", later_token.bytes)
    start([])
    expect tokens.map(token => with_token("any", token).get("/stations").status())
      == [401, 200, 401]
  })
}

// ## Routes

fn set_up_planner(name: Str) -> Customer {
  planner = add_planner(name)
  _ = put_station(planner, "YRK", 240)
  version = add_version(planner, name)
  for number in [1, 2] {
    _ = put_train(planner, number, ["YRK 4 10:00:00 10:01:00"], version)
  }

  _ = report(planner, "YRK", version)
  Customer { people: [planner], staff: [admin()], staff_only: ["/accounts/*"] }
}

// This finds each route by itself, including any that are added later.
test "planners share the timetables, and only staff manage accounts" {
  set_time_limit(5m)
  access_test.run(with_server, set_up_planner, [:shared("/stations/*"), :shared("/versions/*")])
}

// The test above lets a shared route be public.
test "a stranger can't read or change anything" {
  with_draft(ann => {
    _ = put_train(ann, 1, southbound)
    (train, conflicts) = ("/versions/1/trains/1", "/versions/1/stations/YRK/conflicts")
    for path in ["/stations", "/versions", "/versions/1", "/versions/1/trains", train, conflicts] {
      expect anonymous().get(path).status() == 401
    }

    expect download(anonymous(), "YRK").status() == 401
    expect put_train(anonymous(), 1, northbound).status() == 401
    expect shift(anonymous(), 1, 60).status() == 401
    expect anonymous().delete(train).status() == 401
    expect anonymous().post("/versions", `{"name":"June"}`).status() == 401
    expect publish(anonymous(), 1).status() == 401
  })
}
