// Adding stations, and giving them windows.
import ../main { with_server }
import ./api { add_planner, put_station }

with main

test "a station keeps the last valid window that it was given" {
  with_server(() => {
    ann = add_planner("ann")
    for window in [1, 86_400, 240] { expect put_station(ann, "YRK", window).status() == 204 }
    for window in [-1, 0, 86_401] { expect put_station(ann, "YRK", window).status() == 400 }
    expect put_station(ann, "yrk", 60).status() == 404
    expect ann.get("/stations").json_at("items") == `[{"code":"YRK","clearance_seconds":240}]`
  })
}
