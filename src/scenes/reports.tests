// A report's conflicts and their order, as JSON and as a spreadsheet.
import csv
import ../main
import ./api {
  add_version, all_week, conflicts_at, download, publish, put_train, report, shift, with_draft,
}

with main

test "a report shows both calls of a conflict across midnight" {
  with_draft(ann => {
    _ = put_train(ann, 10, ["KGX 1 22:00:00 22:00:00", "YRK 4 23:55:00 23:58:00"])
    _ = put_train(ann, 9, ["YRK 4 00:01:00 00:03:00"])
    expect report(ann, "YRK").body
      == `{"version_id":1,"station":"YRK","clearance_seconds":240,"conflicts":[{`
        + `"first":{"train":9,"position":1,"platform":"4","arrival":"00:01:00","departure":"00:03:00",`
        + `"days":["Mon","Tue","Wed","Thu","Fri","Sat","Sun"]},`
        + `"second":{"train":10,"position":2,"platform":"4","arrival":"23:55:00","departure":"23:58:00",`
        + `"days":["Mon","Tue","Wed","Thu","Fri","Sat","Sun"]},`
        + `"distance_seconds":180}],"call_count":2,"train_count":2}`
  })
}

test "a report has its own station's and version's pairs, in order of train number" {
  with_draft(ann => {
    june = add_version(ann, "June")
    for number in [100, 9, 10] { _ = put_train(ann, number, ["YRK 4 10:00:00 10:01:00"]) }
    _ = put_train(ann, 1, ["YRK 5 10:00:00 10:01:00", "KGX 4 10:00:00 10:01:00"])
    _ = put_train(ann, 2, ["YRK 4 10:00:00 10:01:00"], june)

    expect conflicts_at(ann, "YRK")
      == ["9/1 with 10/1 (0)", "9/1 with 100/1 (0)", "10/1 with 100/1 (0)"]
    expect conflicts_at(ann, "KGX") == [] and conflicts_at(ann, "PBO") == []
    expect conflicts_at(ann, "YRK", june) == []
    expect report(ann, "EDB").status() == 404 and report(ann, "YRK", 99).status() == 404
  })
}

test "a report downloads as a spreadsheet, with a row for each conflict" {
  with_draft(ann => {
    _ = put_train(ann, 10, ["YRK 1E5 12:00:00 12:00:30", "YRK 4 23:55:00 23:58:00"])
    _ = put_train(ann, 9, ["YRK 4 00:01:00 00:03:00", "YRK 1E5 11:59:00 12:01:00"])

    sheet = download(ann, "YRK")
    expect sheet.header("content-type") == "text/csv; charset=utf-8"
    expect sheet.header("content-disposition").contains("conflicts-YRK-version-1.csv")
    expect sheet.body.starts_with("\u{feff}")
    expect csv.rows(sheet.body, ',').map(cells => cells.join(",")) == [
      "station,platform,first_train,first_position,first_arrival,first_departure,"
        + "second_train,second_position,second_arrival,second_departure,"
        + "distance_seconds,clearance_seconds,first_days,second_days",
      "YRK,4,9,1,00:01:00,00:03:00,10,2,23:55:00,23:58:00,180,240,{all_week},{all_week}",
      "YRK,'1E5,9,2,11:59:00,12:01:00,10,1,12:00:00,12:00:30,0,240,{all_week},{all_week}",
    ]

    expect download(ann, "KGX").body.lines().size == 1
    expect download(ann, "EDB").status() == 404
  })
}

test "a train that calls twice has its conflicts in order of the other train, published or not" {
  with_draft(ann => {
    _ = put_train(ann, 1, ["YRK 4 08:00:00 08:02:00", "YRK 4 10:00:00 10:02:00"])
    _ = put_train(ann, 9, ["YRK 4 08:04:00 08:05:00"])
    _ = put_train(ann, 5, ["YRK 4 10:03:00 10:04:00"])
    expect conflicts_at(ann, "YRK") == ["1/2 with 5/1 (60)", "1/1 with 9/1 (120)"]

    expect shift(ann, 5, 60).status() == 200
    expect publish(ann, 1).status() == 200
    expect conflicts_at(ann, "YRK") == ["1/2 with 5/1 (120)", "1/1 with 9/1 (120)"]
  })
}

test "two trains' conflicts are together, in order of position and not of time" {
  with_draft(ann => {
    _ = put_train(ann, 2, ["YRK 4 23:57:00 23:58:00", "YRK 4 06:00:00 06:01:00"])
    _ = put_train(ann, 10, ["YRK 4 06:02:00 06:03:00", "YRK 4 00:01:00 00:02:00"])
    _ = put_train(ann, 9, ["YRK 4 05:56:00 05:57:00"])
    expect conflicts_at(ann, "YRK")
      == ["2/2 with 9/1 (180)", "2/1 with 10/2 (180)", "2/2 with 10/1 (60)"]
  })
}

test "a train's conflicts with itself come before those with a higher train" {
  with_draft(ann => {
    shuttle: [Str] = [
      "YRK 4 09:00:00 09:01:00",
      "YRK 4 12:00:00 12:01:00",
      "YRK 4 12:03:00 12:04:00",
    ]
    _ = put_train(ann, 7, shuttle)
    _ = put_train(ann, 8, ["YRK 4 09:00:00 09:02:00"])
    expect conflicts_at(ann, "YRK") == ["7/2 with 7/3 (120)", "7/1 with 8/1 (0)"]
  })
}
