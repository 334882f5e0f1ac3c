// A report's counts of calls and trains.
import csv
import ../main
import ./api {
  conflicts_at, copy_version, counted, discarded, download, publish, put_station, put_train, shift,
  weekdays, with_draft,
}

with main

test "a report counts 0 and 0 if no train calls" {
  with_draft(ann => {
    for query in ["", "?day=Mon"] {
      expect counted(ann, "YRK", query: query) == (0, 0)
      expect conflicts_at(ann, "YRK", query: query) == []
    }
  })
}

test "a report counts its own station's calls, on every platform, and so does a published copy's" {
  with_draft(ann => {
    _ = put_station(ann, "DON", 240)
    _ = put_train(ann, 1, ["YRK 4 08:00:00 08:02:00"])
    _ = put_train(ann, 2, ["YRK 4 08:03:00 08:04:00"])
    _ = put_train(ann, 3, ["YRK 5 12:00:00 12:01:00"])
    _ = put_train(ann, 4, ["DON 4 08:00:00 08:02:00"])
    for query in ["", "?day=Wed"] {
      expect counted(ann, "YRK", query: query) == (3, 3)
      expect conflicts_at(ann, "YRK", query: query) == ["1/1 with 2/1 (60)"]
    }

    expect counted(ann, "DON") == (1, 1)

    expect copy_version(ann, 1).int_at("id") == 2
    expect publish(ann, 2).status() == 200
    expect counted(ann, "YRK", version: 2) == (3, 3)
    expect csv.rows(download(ann, "YRK", version: 2).body, ',').map(row => row.size) == [14, 14]

    _ = ann.delete("/versions/1/trains/3")
    expect counted(ann, "YRK") == (2, 2) and counted(ann, "YRK", version: 2) == (3, 3)
  })
}

test "a call counts once however many days it runs, and so does a train that calls twice" {
  with_draft(ann => {
    _ = put_station(ann, "DON", 240)
    calls: [Str] = ["YRK 4 08:00:00 08:02:00", "DON 4 09:00:00 09:02:00", "YRK 4 10:00:00 10:02:00"]
    _ = put_train(ann, 1, calls, days: weekdays)
    expect conflicts_at(ann, "YRK") == [] and counted(ann, "YRK") == (2, 1)
    expect counted(ann, "YRK", query: "?day=Tue") == (2, 1)
    expect counted(ann, "YRK", query: "?day=Sat") == (0, 0)
  })
}

test "a call counts on the day that it arrives, which may not be the day that its train set out" {
  with_draft(ann => {
    _ = put_station(ann, "DON", 240)
    calls: [Str] = ["YRK 4 23:00:00 23:02:00", "DON 4 23:40:00 23:42:00", "YRK 4 00:10:00 00:12:00"]
    _ = put_train(ann, 1, calls, days: "Fri")
    expect counted(ann, "YRK") == (2, 1)
    for query in ["?day=Fri", "?day=Sat"] { expect counted(ann, "YRK", query: query) == (1, 1) }
    expect counted(ann, "YRK", query: "?day=Sun") == (0, 0)
  })
}

test "a train that stands overnight isn't counted for the next day, though its conflict is there" {
  with_draft(ann => {
    _ = put_train(ann, 1, ["YRK 4 22:00:00 06:00:00"], days: "Sun")
    _ = put_train(ann, 2, ["YRK 4 05:00:00 05:01:00"], days: "Mon")
    for (query, wanted) in [("", (2, 2)), ("?day=Sun", (1, 1)), ("?day=Mon", (1, 1))] {
      expect counted(ann, "YRK", query: query) == wanted
      expect conflicts_at(ann, "YRK", query: query) == ["1/1 [Sun] with 2/1 [Mon] (0)"]
    }
  })
}

test "the counts follow edits that discard no report" {
  with_draft(ann => {
    (sunday, york) = ("?day=Sun", "YRK 4 00:10:00 00:12:00")
    expect counted(ann, "YRK", query: sunday) == (0, 0)
    expect discarded(put_train(ann, 1, ["KGX 1 00:01:00 00:02:00", york], days: "Sun")) == []
    expect counted(ann, "YRK", query: sunday) == (1, 1)

    // Only a time at another station changes, and then only the days.
    late: [Str] = ["KGX 1 23:00:00 23:02:00", york]
    expect discarded(put_train(ann, 1, late, days: "Sun")) == []
    expect counted(ann, "YRK", query: sunday) == (0, 0)
    expect discarded(put_train(ann, 1, late, days: "Sat")) == []
    expect counted(ann, "YRK", query: sunday) == (1, 1)

    expect discarded(shift(ann, 1, -601)) == []
    expect counted(ann, "YRK", query: sunday) == (0, 0) and counted(ann, "YRK") == (1, 1)
    expect discarded(ann.delete("/versions/1/trains/1")) == []
    expect counted(ann, "YRK") == (0, 0)
  })
}
