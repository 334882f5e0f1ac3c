// Reports on trains that don't run daily, and the report for one day.
import server/scenarios { TestClient }
import ../main
import ./api {
  all_week, conflicts_at, counted, days_json, discarded, download, expect_train_1, put_station,
  put_train, report, shift, weekdays, with_draft,
}

with main

test "a weekday train conflicts with another only on the days that they share" {
  with_draft(ann => {
    _ = put_train(ann, 1, ["YRK 4 08:00:00 08:02:00"], days: weekdays)
    expect conflicts_at(ann, "YRK") == []
    calls: [Str] = ["YRK 4 08:03:00 08:04:00"]
    expect discarded(put_train(ann, 2, calls, days: "Sun")) == ["YRK"]
    expect conflicts_at(ann, "YRK") == []

    edited = put_train(ann, 2, calls, days: "Sun Fri")
    expect edited.json_at("days") == `["Fri","Sun"]` and discarded(edited) == ["YRK"]
    expect conflicts_at(ann, "YRK") == ["1/1 [Fri] with 2/1 [Fri] (60)"]

    expect put_train(ann, 2, calls).json_at("days") == days_json(all_week)
    expect conflicts_at(ann, "YRK") == ["1/1 [{weekdays}] with 2/1 [{weekdays}] (60)"]
  })
}

test "Sunday night conflicts with Monday morning, in the report for either day" {
  with_draft(ann => {
    _ = put_train(ann, 1, ["YRK 4 23:55:00 23:58:00"], days: "Sun")
    expect conflicts_at(ann, "YRK") == []
    for (number, days) in [(2, "Mon"), (3, "Sun")] {
      _ = put_train(ann, number, ["YRK 4 00:01:00 00:03:00"], days: days)
      expect conflicts_at(ann, "YRK") == ["1/1 [Sun] with 2/1 [Mon] (180)"]
    }

    for query in ["?day=Sun", "?day=Mon"] {
      expect conflicts_at(ann, "YRK", query: query) == ["1/1 [Sun] with 2/1 [Mon] (180)"]
    }

    expect conflicts_at(ann, "YRK", query: "?day=Tue") == []
  })
}

test "a day's report has its conflicts unchanged and in order, and follows a change of days" {
  with_draft(ann => {
    calls: [Str] = ["YRK 4 10:00:00 10:01:00"]
    for (number, days) in [(1, "Fri Sat"), (2, "Fri"), (3, "Fri Sat"), (4, "Sat")] {
      _ = put_train(ann, number, calls, days: days)
    }

    on_saturday: List<Text> = [
      "1/1 [Fri Sat] with 3/1 [Fri Sat] (0)",
      "1/1 [Sat] with 4/1 [Sat] (0)",
      "3/1 [Sat] with 4/1 [Sat] (0)",
    ]
    expect conflicts_at(ann, "YRK", query: "?day=Sat") == on_saturday
    expect conflicts_at(ann, "YRK").size == 5

    _ = put_train(ann, 4, calls, days: "Sun")
    expect conflicts_at(ann, "YRK", query: "?day=Sat") == on_saturday[..1]
  })
}

// Checks that the report for each of `days` has just this conflict, and that other days have none.
fn expect_only_on(client: TestClient, days: Str, conflict: Text) {
  expect conflicts_at(client, "YRK") == [copy conflict]
  for day in all_week.words() {
    wanted: List<Text> = if days.contains(day) { [copy conflict] } else { [] }
    expect conflicts_at(client, "YRK", query: "?day={day}") == wanted
  }
}

test "two trains that stand overnight together are in the next day's report, which counts neither" {
  with_draft(ann => {
    _ = put_train(ann, 1, ["YRK 4 22:00:00 06:00:00"], days: "Sat")
    _ = put_train(ann, 2, ["YRK 4 23:00:00 05:00:00"], days: "Sat")
    expect_only_on(ann, "Sat Sun", "1/1 [Sat] with 2/1 [Sat] (0)")
    expect counted(ann, "YRK", query: "?day=Sat") == (2, 2)
    expect counted(ann, "YRK", query: "?day=Sun") == (0, 0)

    for number in [1, 2] { _ = shift(ann, number, 86_400) }
    expect_only_on(ann, "Sun Mon", "1/1 [Sun] with 2/1 [Sun] (0)")
  })
}

test "one second on the platform together puts a conflict in the next day's report" {
  with_draft(ann => {
    _ = put_train(ann, 1, ["YRK 4 22:00:00 06:00:00"], days: "Sat")
    _ = put_train(ann, 2, ["YRK 4 23:00:00 23:59:59"], days: "Sat")
    expect_only_on(ann, "Sat", "1/1 [Sat] with 2/1 [Sat] (0)")
    _ = put_train(ann, 2, ["YRK 4 23:00:00 00:00:00"], days: "Sat")
    expect_only_on(ann, "Sat Sun", "1/1 [Sat] with 2/1 [Sat] (0)")
  })
}

test "a night that only one of two trains stands through isn't in the next day's report" {
  with_draft(ann => {
    _ = put_train(ann, 1, ["YRK 4 22:00:00 06:00:00"], days: "Mon Sat")
    _ = put_train(ann, 2, ["YRK 4 23:00:00 05:00:00"], days: "Wed Sat")
    expect_only_on(ann, "Sat Sun", "1/1 [Sat] with 2/1 [Sat] (0)")
  })
}

test "a day's report is named for it, and anything but one day is refused" {
  with_draft(ann => {
    expect report(ann, "YRK", query: "?day=Sat").body
      == `{"version_id":1,"station":"YRK","clearance_seconds":240,"day":"Sat","conflicts":[],`
        + `"call_count":0,"train_count":0}`
    sheet = download(ann, "YRK", query: "?day=Sat")
    expect sheet.header("content-disposition").contains("conflicts-YRK-version-1-Sat.csv")

    for query in [
      "?day=sun", "?day=Sunday", "?day=6", "?day=", "?day", "?day=Sat,Sun", "?day=Sat&day=Sun",
    ] {
      expect report(ann, "YRK", query: query).status() == 400
      expect download(ann, "YRK", query: query).status() == 400
    }
  })
}

test "a parameter that the report doesn't have is ignored, so ?days= gives the week's" {
  with_draft(ann => {
    _ = put_train(ann, 1, ["YRK 4 08:00:00 08:02:00"], days: "Mon")
    _ = put_train(ann, 2, ["YRK 4 08:03:00 08:04:00"], days: "Mon")
    expect conflicts_at(ann, "YRK", query: "?day=Sat") == []
    expect conflicts_at(ann, "YRK", query: "?days=Sat") == ["1/1 [Mon] with 2/1 [Mon] (60)"]

    misspelled = report(ann, "YRK", query: "?days=Sat").body
    expect misspelled == report(ann, "YRK").body and not misspelled.contains(`"day":`)
  })
}

test "a time at another station can move a call to another day" {
  with_draft(ann => {
    _ = put_station(ann, "DON", 240)
    _ = put_train(ann, 1, ["DON 4 23:40:00 23:42:00", "YRK 4 00:10:00 00:12:00"], days: "Fri")
    expect conflicts_at(ann, "YRK") == []
    _ = put_train(ann, 2, ["YRK 4 00:13:00 00:14:00"], days: "Sat")
    expect conflicts_at(ann, "YRK") == ["1/2 [Sat] with 2/1 [Sat] (60)"]

    edited = put_train(ann, 1, ["DON 4 00:01:00 00:02:00", "YRK 4 00:10:00 00:12:00"], days: "Fri")
    expect discarded(edited) == ["YRK"]
    expect conflicts_at(ann, "YRK") == []
  })
}

test "a report follows a train that's shifted round the week" {
  with_draft(ann => {
    late: [Str] = ["YRK 4 23:50:00 23:52:00"]
    early: [Str] = ["YRK 4 00:10:00 00:12:00"]
    _ = put_train(ann, 1, late, days: "Fri Sun")
    _ = put_train(ann, 2, ["YRK 4 00:13:00 00:14:00"], days: "Mon")
    expect conflicts_at(ann, "YRK") == []

    expect_train_1(ann, shift(ann, 1, 1_200), "Mon Sat", early)
    expect conflicts_at(ann, "YRK") == ["1/1 [Mon] with 2/1 [Mon] (60)"]
    expect_train_1(ann, shift(ann, 1, 86_400), "Tue Sun", early)
    expect conflicts_at(ann, "YRK") == []
    expect_train_1(ann, shift(ann, 1, -87_600), "Fri Sun", late)
    expect conflicts_at(ann, "YRK") == []
  })
}

test "a pair's distance is the least over its runs, and its days are of every run that conflicts" {
  with_draft(ann => {
    _ = put_station(ann, "YRK", 86_400)
    _ = put_train(ann, 1, ["YRK 4 08:00:00 08:01:00"], days: "Mon")
    _ = put_train(ann, 2, ["YRK 4 07:00:00 07:01:00"], days: "Tue")
    expect conflicts_at(ann, "YRK") == ["1/1 [Mon] with 2/1 [Tue] (82740)"]
    _ = put_train(ann, 2, ["YRK 4 07:00:00 07:01:00"], days: "Mon Tue")
    expect conflicts_at(ann, "YRK") == ["1/1 [Mon] with 2/1 [Mon Tue] (3540)"]
  })
}

test "two calls of one train conflict on different runs, but a call never does with itself" {
  with_draft(ann => {
    round_trip: [Str] = [
      "YRK 4 08:00:00 08:01:00",
      "KGX 1 20:00:00 20:00:00",
      "YRK 4 07:58:00 07:59:00",
    ]
    _ = put_train(ann, 1, round_trip, days: "Mon Wed")
    _ = put_train(ann, 2, ["YRK 5 12:00:00 11:59:59"])
    expect conflicts_at(ann, "YRK") == []
    _ = put_train(ann, 1, round_trip, days: "Mon Sun")
    expect conflicts_at(ann, "YRK") == ["1/1 [Mon] with 1/3 [Mon] (60)"]
  })
}
