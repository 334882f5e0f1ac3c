// Saving, shifting and removing trains, and the days on which they run.
import tasks
import server/scenarios { kill, start }
import ../main
import ./api {
  add_planner, add_version, all_week, calls_json, conflicts_at, expect_train_1, northbound, publish,
  put_train, shift, southbound, train_json, with_draft,
}
import ./model { time_text }

with main

// ## Calls

test "a train is saved, replaced and removed as a whole, in its own version alone" {
  with_draft(ann => {
    june = add_version(ann, "June")
    for (version, number) in [(1, 10), (1, 9), (june, 10)] {
      expect put_train(ann, number, northbound, version).status() == 200
    }

    expect put_train(ann, 10, southbound).status() == 200
    kill()
    start([])
    expect ann.get("/versions/1/trains/10").body == train_json(southbound)
    expect ann.get("/versions/1/trains").json_at("items") == `[{"number":9},{"number":10}]`

    expect ann.delete("/versions/1/trains/10").status() == 200
    expect ann.delete("/versions/1/trains/10").status() == 404
    expect ann.get("/versions/1/trains/10").status() == 404
    expect ann.get("/versions/1/trains").json_at("items") == `[{"number":9}]`
    expect ann.get("/versions/1/trains/9").body == train_json(northbound)
    expect ann.get("/versions/{june}/trains/10").body == train_json(northbound)
  })
}

test "an edit that's refused leaves the train as it was" {
  with_draft(ann => {
    _ = put_train(ann, 1, northbound)
    for bad in ["YRK 01 10:00:00 10:01:00", "YRK 4a 10:00:00 10:01:00", "YRK 1 24:00:00 00:01:00"] {
      expect put_train(ann, 1, [southbound[0], bad]).status() == 400
    }

    expect put_train(ann, 1, []).status() == 400
    expect put_train(ann, 1, List.filled(201, southbound[0])).status() == 400
    expect put_train(ann, 1, [southbound[0], "EDB 1 10:00:00 10:01:00"]).status() == 422
    expect put_train(ann, 1, southbound, version: 99).status() == 404
    expect ann.get("/versions/99/trains").status() == 404

    _ = publish(ann, 1)
    expect put_train(ann, 1, southbound).text_at("code") == "published"
    expect put_train(ann, 2, southbound).status() == 409
    expect ann.delete("/versions/1/trains/1").status() == 409
    expect ann.get("/versions/1/trains/1").body == train_json(northbound)
  })
}

test "a train's number is from 0 to 999999999" {
  with_draft(ann => {
    for (number, status) in [(0, 200), (999_999_999, 200), (1_000_000_000, 404), (-1, 404)] {
      expect put_train(ann, number, ["YRK 4 08:00:00 08:02:00"]).status() == status
    }

    expect conflicts_at(ann, "YRK") == ["0/1 with 999999999/1 (0)"]
  })
}

test "a platform has 1 to 16 characters, and may begin with 0 unless a digit follows" {
  with_draft(ann => {
    longest = "P".repeat(16)
    saves: List<(Text, Int)> = [
      ("0A", 200),
      (longest, 200),
      ("00", 400),
      ("{longest}P", 400),
      ("", 400),
    ]
    for (platform, status) in saves {
      expect put_train(ann, 1, ["YRK {platform} 08:00:00 08:02:00"]).status() == status
    }

    expect ann.get("/versions/1/trains/1").body == train_json(["YRK {longest} 08:00:00 08:02:00"])
  })
}

test "trains are listed by number, a page at a time" {
  with_draft(ann => {
    for number in [100, 9, 10] { _ = put_train(ann, number, ["YRK 4 08:00:00 08:02:00"]) }
    first = ann.get("/versions/1/trains?limit=2")
    expect first.json_at("items") == `[{"number":9},{"number":10}]`

    last = ann.get("/versions/1/trains?limit=2&after={first.text_at("next")}")
    expect last.body == `{"items":[{"number":100}]}`
  })
}

test "when two planners save one train at once, their calls aren't mixed" {
  with_draft(ann => {
    (planners, wanted) = ([ann, add_planner("bo")], [copy northbound, copy southbound])
    statuses = tasks.map_index(2, i => put_train(planners[i], 1, wanted[i]).status())
    expect statuses == [200, 200]
    expect wanted.any(calls => ann.get("/versions/1/trains/1").body == train_json(calls))
  })
}

test "a shift moves all of a train's calls, past midnight and back" {
  with_draft(ann => {
    _ = put_train(ann, 1, northbound)
    expect shift(ann, 1, 70 * 60).status() == 200
    expect ann.get("/versions/1/trains/1").body == train_json([
      "KGX 0 23:10:00 23:10:00",
      "PBO 4A 00:00:10 00:02:20",
      "YRK 10 01:09:00 01:12:00",
    ])

    expect shift(ann, 1, -70 * 60).status() == 200
    expect ann.get("/versions/1/trains/1").body == train_json(northbound)
    expect shift(ann, 2, 60).status() == 404
  })
}

// The calls are seven minutes apart from `start`, and each is at a platform of its own.
fn long_train(size: Size, start: Int) -> List<Text> {
  List.filled_by(size, i => {
    arrival = start + i * 420
    "{["YRK", "KGX", "PBO"][i % 3]} {size - i} {time_text(arrival)} {time_text(arrival + i)}"
  })
}

test "a long train keeps its calls in order as it's shifted, cut short and extended" {
  with_draft(ann => {
    for size in [12, 200, 9, 101] {
      calls = long_train(size, start: 82_000)
      expect put_train(ann, 1, calls.map(call => call[..])).status() == 200

      moved = long_train(size, start: 82_000 + 3_601)
      expect shift(ann, 1, 3_601).json_at("calls") == calls_json(moved.map(call => call[..]))
      expect ann.get("/versions/1/trains/1").body == train_json(moved.map(call => call[..]))
    }
  })
}

test "shifts that are made at once all count" {
  with_draft(ann => {
    _ = put_train(ann, 1, southbound)
    expect tasks.map_index(5, _ => shift(ann, 1, 60).status()).all(status => status == 200)
    expect ann.get("/versions/1/trains/1").text_at("calls.0.arrival") == "06:05:00"
  })
}

// This runs many times, and loses a different reply inside `simulate` each time.
test "a retry doesn't shift a train twice, even if a reply is lost" {
  with_draft(ann => {
    _ = put_train(ann, 1, southbound)
    retrying = ann.with_header("idempotency-key", "k")
    _ = simulate(only: [:lost_reply], () => shift(retrying, 1, 60))
    expect shift(retrying, 1, 60).status() == 200
    expect ann.get("/versions/1/trains/1").text_at("calls.0.arrival") == "06:01:00"
  })
}

// ## Days

test "a train's days are listed from Monday, and are all seven if a save leaves them out" {
  with_draft(ann => {
    expect_train_1(ann, put_train(ann, 1, northbound, days: "Sun Fri"), "Fri Sun", northbound)
    expect_train_1(ann, put_train(ann, 1, northbound), all_week, northbound)
  })
}

test "days that are empty, repeated or misspelled change nothing, and a removed train has none" {
  with_draft(ann => {
    _ = put_train(ann, 1, northbound, days: "Mon")
    for bad in [`[]`, `["Mon","Mon"]`, `["Monday"]`, `["Tue","mon"]`, `[0]`, `"Mon"`, `null`] {
      body = "\{\"calls\":{calls_json(southbound)},\"days\":{bad}}"
      expect ann.put("/versions/1/trains/1", body).status() == 400
      expect ann.get("/versions/1/trains/1").body == train_json(northbound, "Mon")
    }

    expect ann.delete("/versions/1/trains/1").body
      == `{"calls":[],"days":[],"discarded_reports":[]}`
  })
}

test "a shift moves the days when the first arrival crosses midnight, and only then" {
  with_draft(ann => {
    _ = put_train(ann, 1, ["KGX 0 23:00:00 23:59:00", "YRK 4 23:59:30 23:59:40"], days: "Mon Sun")
    late: [Str] = ["KGX 0 23:59:59 00:58:59", "YRK 4 00:59:29 00:59:39"]
    early: [Str] = ["KGX 0 00:00:00 00:59:00", "YRK 4 00:59:30 00:59:40"]
    expect_train_1(ann, shift(ann, 1, 3_599), "Mon Sun", late)
    expect_train_1(ann, shift(ann, 1, 1), "Mon Tue", early)
    expect_train_1(ann, shift(ann, 1, -1), "Mon Sun", late)
    expect_train_1(ann, shift(ann, 1, -15 * 86_400), "Sat Sun", late)

    // Together these are one second back.
    _ = shift(ann, 1, Int.max_value())
    _ = shift(ann, 1, Int.min_value())
    expect_train_1(ann, shift(ann, 1, 2), "Mon Sun", early)
  })
}
