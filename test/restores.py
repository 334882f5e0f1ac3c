#!/usr/bin/env python3
"""Restores the database from a backup, while two servers that have stored reports keep running."""
import os
import subprocess

from harness import counts, id_of, new_version, running, send, set_window

DATABASE = os.environ["DATABASE_URL"]


def back_up():
    return subprocess.check_output(["pg_dump", "--format=custom", DATABASE])


def restore(backup):
    subprocess.run(["pg_restore", "--clean", "--dbname", DATABASE], input=backup, check=True)


def put_train(version, number, arrival, departure):
    call = {"station": "YRK", "platform": "4", "arrival": arrival, "departure": departure}
    send("PUT", f"{version}/trains/{number}", {"calls": [call]})


def reports(version, station="YRK"):
    """The report from each server."""
    return [send("GET", f"{version}/stations/{station}/conflicts", server=i) for i in (0, 1)]


def distances(report):
    return [conflict["distance_seconds"] for conflict in report["conflicts"]]


def draft_with_a_conflict():
    set_window("YRK", 240)
    draft = new_version()
    put_train(draft, 1, "08:00:00", "08:02:00")
    put_train(draft, 2, "08:03:00", "08:04:00")
    return draft


def a_copy_gets_the_id_of_a_lost_version():
    draft = draft_with_a_conflict()
    backup = back_up()
    lost = new_version()
    assert [distances(report) for report in reports(lost)] == [[], []]

    restore(backup)
    copy = new_version(copy_of=id_of(draft))
    assert copy == lost
    for server, report in enumerate(reports(copy)):
        assert distances(report) == [60] and counts(report) == (2, 2), report
        sheet = send("GET", f"{copy}/stations/YRK/conflicts.csv", server=server)
        assert len(sheet.splitlines()) == 2, sheet


def a_lost_station_is_added_again():
    draft = new_version()
    backup = back_up()
    set_window("DON", 60)
    assert [report["clearance_seconds"] for report in reports(draft, "DON")] == [60, 60]

    restore(backup)
    set_window("DON", 240)
    assert [report["clearance_seconds"] for report in reports(draft, "DON")] == [240, 240]


with running(servers=2):
    a_copy_gets_the_id_of_a_lost_version()
    a_lost_station_is_added_again()
