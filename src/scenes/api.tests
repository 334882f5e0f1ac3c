// What the scenes share, to call the server as its users do.
import csv
import json
import server/scenarios { Reply, TestClient, as_user }
import ../main { admin_token, with_server }

// ## Callers

pub fn with_token(name: Str, token: Str) -> TestClient {
  as_user(name).with_header("authorization", "Bearer {token}")
}

pub fn admin() -> TestClient { with_token("admin", admin_token) }

pub fn add_account(name: Str, role: Str) -> TestClient {
  body = json.object().text("name", name).text("role", role).finish()
  id = admin().post("/accounts", body).int_at("id")
  with_token(name, admin().post("/accounts/{id}/token", "").text_at("token"))
}

pub fn add_planner(name: Str) -> TestClient { add_account(name, "planner") }

// ## Stations and versions

pub fn put_station(client: TestClient, code: Str, window: Int) -> Reply {
  client.put("/stations/{code}", json.object().int("clearance_seconds", window).finish())
}

pub fn add_version(client: TestClient, name: Str) -> Int {
  client.post("/versions", json.object().text("name", name).finish()).int_at("id")
}

pub fn copy_version(client: TestClient, source: Int, name: Str = "Copy") -> Reply {
  client.post("/versions", json.object().text("name", name).int("copy_of", source).finish())
}

pub fn publish(client: TestClient, version: Int) -> Reply {
  client.post("/versions/{version}/publish", "")
}

// Starts with draft 1, and the stations KGX, PBO and YRK, whose windows are four minutes.
pub fn with_draft(scene: fn(TestClient)) {
  with_server(() => {
    ann = add_planner("ann")
    for code in ["KGX", "PBO", "YRK"] { expect put_station(ann, code, 240).status() == 204 }
    expect add_version(ann, "May") == 1
    scene(ann)
  })
}

// ## Trains

pub const all_week: Str = "Mon Tue Wed Thu Fri Sat Sun"

pub const weekdays: Str = "Mon Tue Wed Thu Fri"

pub const northbound: [Str] = [
  "KGX 0 22:00:00 22:00:00",
  "PBO 4A 22:50:10 22:52:20",
  "YRK 10 23:59:00 00:02:00",
]

pub const southbound: [Str] = ["YRK 3 06:00:00 06:01:00", "KGX 1 08:00:00 08:00:00"]

// Takes days such as "Fri Sun".
pub fn days_json(days: Str) -> Text { json.encode(days.words().map(day => copy day)) }

// Takes calls such as "YRK 4 23:55:00 23:58:00".
pub fn calls_json(calls: [Str]) -> Text {
  items = calls.map(call => {
    [station, platform, arrival, departure] = call.split(' ').list() else panic("not a call")
    json.object()
      .text("station", station)
      .text("platform", platform)
      .text("arrival", arrival)
      .text("departure", departure)
      .finish()
  })

  "[{items.join(",")}]"
}

pub fn train_json(calls: [Str], days: Str = all_week) -> Text {
  "\{\"calls\":{calls_json(calls)},\"days\":{days_json(days)}}"
}

// Without `days`, the request leaves them out.
pub fn put_train(
  client: TestClient,
  number: Int,
  calls: [Str],
  version: Int = 1,
  days: Str? = none,
) -> Reply {
  body = if days is some(given) {
    train_json(calls, given)
  } else {
    "\{\"calls\":{calls_json(calls)}}"
  }

  client.put("/versions/{version}/trains/{number}", body)
}

pub fn shift(client: TestClient, number: Int, seconds: Int, version: Int = 1) -> Reply {
  client.post(
    "/versions/{version}/trains/{number}/shift",
    json.object().int("seconds", seconds).finish(),
  )
}

// The stations whose reports an edit discarded.
pub fn discarded(reply: Reply) -> List<Text> {
  json.decode<List<Text>>(reply.json_at("discarded_reports"))
}

// Checks an edit's reply, and that train 1 is then shown in the same way.
pub fn expect_train_1(client: TestClient, edited: Reply, days: Str, calls: [Str]) {
  expect edited.json_at("days") == days_json(days) and edited.json_at("calls") == calls_json(calls)
  expect client.get("/versions/1/trains/1").body == train_json(calls, days)
}

// Each train that the version lists, with its calls.
pub fn all_trains(client: TestClient, version: Int) -> List<(Int, Text)> {
  listed = client.get("/versions/{version}/trains")
  List.filled_by(listed.int_at("items.size"), i => {
    number = listed.int_at("items.{i}.number")
    (number, client.get("/versions/{version}/trains/{number}").body)
  })
}

// ## Reports

pub fn report(client: TestClient, code: Str, version: Int = 1, query: Str = "") -> Reply {
  client.get("/versions/{version}/stations/{code}/conflicts{query}")
}

pub fn download(client: TestClient, code: Str, version: Int = 1, query: Str = "") -> Reply {
  client.get("/versions/{version}/stations/{code}/conflicts.csv{query}")
}

fn call_text(train: Str, position: Str, days: Str) -> Text {
  if days == all_week { "{train}/{position}" } else { "{train}/{position} [{days}]" }
}

// Returns a JSON report's conflicts. Each is written as in "1/2 [Sat] with 5/1 [Sat Sun] (60)",
// which gives each call's train, position and days, and then their distance. Days are left out
// where they're all seven.
pub fn conflicts_in(reply: Reply) -> List<Text> {
  List.filled_by(reply.int_at("conflicts.size"), i => {
    calls = ["conflicts.{i}.first", "conflicts.{i}.second"].map(call => {
      days = json.decode<List<Text>>(reply.json_at("{call}.days")).join(" ")
      call_text("{reply.int_at("{call}.train")}", "{reply.int_at("{call}.position")}", days)
    })

    "{calls.join(" with ")} ({reply.int_at("conflicts.{i}.distance_seconds")})"
  })
}

// Asks for a report and returns its conflicts, after checking that its spreadsheet has the same.
pub fn conflicts_at(
  client: TestClient,
  code: Str,
  version: Int = 1,
  query: Str = "",
) -> List<Text> {
  in_json = conflicts_in(report(client, code, version, query))
  rows = csv.rows(download(client, code, version, query).body, ',')
  expect in_json == rows[1..].map(row => {
    "{call_text(row[2], row[3], row[12])} with {call_text(row[6], row[7], row[13])} ({row[10]})"
  })

  in_json
}

// The report's calls, and its trains.
pub fn counted(client: TestClient, code: Str, version: Int = 1, query: Str = "") -> (Int, Int) {
  reply = report(client, code, version, query)
  (reply.int_at("call_count"), reply.int_at("train_count"))
}
