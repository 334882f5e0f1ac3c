#!/usr/bin/env python3
"""Runs two copies of the built server on one database, with the largest inputs that they allow."""
from harness import DAYS, STATIONS, call, counts, new_version, running, send, set_window
from harness import sql, version_of_long_trains


def the_largest_report():
    """5,000 calls are spread round the clock on one platform, 17 or 18 seconds apart."""
    station, platform = "S" * 16, "P" * 16
    set_window(station, 180)  # So each call conflicts with the next ten.
    version = new_version()
    for train in range(25):
        calls = [call(station, platform, (train * 200 + i) * 86400 // 5000) for i in range(200)]
        send("PUT", f"{version}/trains/{999_999_999 - train}", {"calls": calls})

    one_more = {"calls": [call(station, "1", 0)]}
    assert send("PUT", f"{version}/trains/1", one_more, expect=409)["code"] == "station_full"
    send("GET", f"{version}/trains/1", expect=404)

    report = f"{version}/stations/{station}/conflicts"
    fresh = send("GET", report)
    assert len(fresh["conflicts"]) == 50_000 and counts(fresh) == (5000, 25)
    assert send("GET", report) == fresh
    order = [
        (c["first"]["train"], c["second"]["train"], c["first"]["position"], c["second"]["position"])
        for c in fresh["conflicts"]
    ]
    assert order == sorted(set(order))
    rows = [line.split(b",") for line in send("GET", f"{report}.csv", server=1).splitlines()]
    assert [tuple(int(row[i]) for i in (2, 6, 3, 7)) for row in rows[1:]] == order
    assert all(c["first"]["days"] == c["second"]["days"] == DAYS for c in fresh["conflicts"])
    assert send("GET", f"{report}?day=Sat") == {**fresh, "day": "Sat"}

    set_window(station, 191)
    for path in (report, f"{report}.csv"):
        assert send("GET", path, expect=422)["code"] == "too_many_conflicts"


def the_largest_report_of_weekly_trains():
    """5,000 calls are spread round the week, so most that are close by the clock never meet."""
    set_window("DON", 1211)  # So each call conflicts with the next ten.
    version = new_version()
    times = [i * 7 * 86400 // 5000 for i in range(5000)]
    for train in range(25):
        own = times[train * 200 :][:200]
        body = {"calls": [call("DON", "1", at) for at in own], "days": [DAYS[own[0] // 86400]]}
        send("PUT", f"{version}/trains/{train}", body)

    def index(side):
        i = side["train"] * 200 + side["position"] - 1
        assert side["days"] == [DAYS[times[i] // 86400]], side
        return i

    report = f"{version}/stations/DON/conflicts"
    found = send("GET", report)["conflicts"]
    pairs = sorted((index(c["first"]), index(c["second"])) for c in found)
    wanted = [tuple(sorted((i, (i + step) % 5000))) for i in range(5000) for step in range(1, 11)]
    assert pairs == sorted(wanted)
    on_sunday = [c for c in found if "Sun" in c["first"]["days"] + c["second"]["days"]]
    sunday = send("GET", f"{report}?day=Sun", server=1)
    assert sunday["conflicts"] == on_sunday
    arrivals = [i for i in range(5000) if times[i] >= 6 * 86400]
    assert counts(sunday) == (len(arrivals), len({i // 200 for i in arrivals}))

    # The limit counts the whole week's pairs, though one day has only a seventh of them.
    set_window("DON", 1331)
    for path in (report, f"{report}?day=Sun", f"{report}.csv?day=Sun"):
        assert send("GET", path, expect=422)["code"] == "too_many_conflicts"


def expect_full_station_with_one_conflict(version):
    report = send("GET", f"{version}/stations/S199/conflicts")
    assert len(report["conflicts"]) == 1 and counts(report) == (5000, 5000)


def the_largest_edit():
    """A train of 200 calls, each at a full station, in a version of a million calls.

    Returns that version, which then has one conflict at each station.
    """
    version = version_of_long_trains(4999)
    sql("analyze train, train_call")

    train = f"{version}/trains/5000"
    calls = [call(station, "1", -60) for station in STATIONS]
    assert send("PUT", train, {"calls": calls})["discarded_reports"] == []
    assert send("POST", f"{train}/shift", {"seconds": 70})["discarded_reports"] == sorted(STATIONS)
    return version


if __name__ == "__main__":
    with running(servers=2):
        the_largest_report()
        the_largest_report_of_weekly_trains()
        expect_full_station_with_one_conflict(the_largest_edit())
