// These tests run the real server beside an empty database, on a simulated network and clock.
import json
import keys { FakeKeys }
import server/db { Schema }
import server/scenarios { Reply, TestClient, anonymous, as_user }
import server/test_db

with scenarios

const admin_token: Str = "the admin's token for tests"

// The test database accepts any client, so its password is empty.
with Keys, KeyChecks =
  FakeKeys.with_keys([("DATABASE_URL", "".bytes), ("ADMIN_TOKEN", admin_token.bytes)])

fn with_server(scene: fn()) { test_db.run(main, database.Migrations.steps, scene) }

fn with_token(name: Str, token: Str) -> TestClient {
  as_user(name).with_header("authorization", "Bearer {token}")
}

fn admin() -> TestClient { with_token("admin", admin_token) }

fn add_planner(name: Str) -> TestClient {
  body = json.object().text("name", name).text("role", "planner").finish()
  id = admin().post("/accounts", body).int_at("id")
  with_token(name, admin().post("/accounts/{id}/token", "").text_at("token"))
}

// ## Accounts and stations

fn put_station(client: TestClient, code: Str, window: Int) -> Reply {
  client.put("/stations/{code}", json.object().int("clearance_seconds", window).finish())
}

test "only staff hand out tokens, and a new token ends the last one" {
  with_server(() => {
    ann = add_planner("ann")
    expect put_station(ann, "YRK", 180).status() == 204
    expect put_station(anonymous(), "YRK", 180).status() == 401
    expect ann.post("/accounts/2/token", "").status() == 403
    expect admin().post("/accounts/2/token", "").status() == 201
    expect put_station(ann, "YRK", 180).status() == 401
  })
}

test "a station keeps the last valid window that it was given" {
  with_server(() => {
    ann = add_planner("ann")
    for window in [1, 86_400, 240] { expect put_station(ann, "YRK", window).status() == 204 }
    for window in [-1, 0, 86_401] { expect put_station(ann, "YRK", window).status() == 400 }
    expect put_station(ann, "yrk", 60).status() == 404
    expect ann.get("/stations").json_at("items") == `[{"code":"YRK","clearance_seconds":240}]`
  })
}

// ## Versions

fn add_version(client: TestClient, name: Str) -> Int {
  client.post("/versions", json.object().text("name", name).finish()).int_at("id")
}

test "a version is a draft until it's published, and every planner sees it" {
  with_server(() => {
    (ann, bo) = (add_planner("ann"), add_planner("bo"))
    (may, june) = (add_version(ann, "May"), add_version(ann, "June"))
    expect bo.post("/versions/{may}/publish", "").text_at("status") == "published"
    expect bo.get("/versions/{may}").text_at("status") == "published"
    expect bo.get("/versions/{june}").text_at("status") == "draft"
    expect bo.get("/versions").text_at("items.1.name") == "June"

    expect bo.get("/versions/99").status() == 404
    expect bo.post("/versions/99/publish", "").status() == 404
    expect bo.post("/versions", `{"name":""}`).status() == 400
  })
}
