#!/usr/bin/env python3
"""Restores the database from a backup, while two servers that have stored reports keep running."""
import os
import re
import subprocess

from harness import counts, id_of, new_version, running, send, set_window

DATABASE = os.environ["DATABASE_URL"]


def back_up():
    return subprocess.check_output(["pg_dump", "--format=custom", DATABASE])


def restore(backup):
    subprocess.run(["pg_restore", "--clean", "--dbname", DATABASE], input=backup, check=True)


def put_train(version, number, arrival, departure):
    call = {"station": "YRK", "platform": "4", "arrival": arrival, "departure": departure}
    send("PUT", f"{version}/trains/{number}", {"calls": [call]})


def path(version, station="YRK"):
    return f"{version}/stations/{station}/conflicts"


def reports(version, station="YRK"):
    """The report from each server."""
    return [send("GET", path(version, station), server=i) for i in (0, 1)]


def distances(report):
    return [conflict["distance_seconds"] for conflict in report["conflicts"]]


def draft_with_a_conflict():
    set_window("YRK", 240)
    draft = new_version()
    put_train(draft, 1, "08:00:00", "08:02:00")
    put_train(draft, 2, "08:03:00", "08:04:00")
    return draft


def a_copy_gets_the_id_of_a_lost_version():
    draft = draft_with_a_conflict()
    backup = back_up()
    lost = new_version()
    assert [distances(report) for report in reports(lost)] == [[], []]

    restore(backup)
    copy = new_version(copy_of=id_of(draft))
    assert copy == lost
    for server, report in enumerate(reports(copy)):
        assert distances(report) == [60] and counts(report) == (2, 2), report
        sheet = send("GET", f"{path(copy)}.csv", server=server)
        assert len(sheet.splitlines()) == 2, sheet


def a_lost_station_is_added_again():
    draft = new_version()
    backup = back_up()
    set_window("DON", 60)
    assert [report["clearance_seconds"] for report in reports(draft, "DON")] == [60, 60]

    restore(backup)
    set_window("DON", 240)
    assert [report["clearance_seconds"] for report in reports(draft, "DON")] == [240, 240]


def restore_by_steps(script, after_each):
    """Runs a statement or so at a time, and calls `after_each` once rows have begun to load."""
    command = ["psql", "-XqAt", "-v", "ON_ERROR_STOP=1", DATABASE]
    is_loading = False
    with subprocess.Popen(command, stdin=subprocess.PIPE, stdout=subprocess.PIPE, text=True) as psql:
        for step in re.split(r"^(?=-- Name|-- Data|INSERT )", script, flags=re.M):
            psql.stdin.write(f"{step}\nselect 'done';\n")
            psql.stdin.flush()
            assert "done\n" in psql.stdout, step
            is_loading = is_loading or step.startswith("-- Data")
            if is_loading:
                after_each()
    assert psql.returncode == 0 and is_loading


def dump_as_sql(*options):
    return subprocess.check_output(["pg_dump", *options, DATABASE], text=True)


def dump_of_rows_alone():
    """This restore leaves the tables and their triggers as they are."""
    tables = ["train_call", "train", "timetable_version", "station", "st_cache_version"]
    rows = dump_as_sql("--data-only", *(f"--table={table}" for table in tables))
    rows = rows.replace("'search_path', ''", "'search_path', 'public'")  # The triggers need it.
    return "".join(f"DELETE FROM {table};\n" for table in tables) + rows


def reports_are_read_during_a_restore(dump):
    """A report that's read while a table is half filled mustn't be kept."""
    untouched, edited = draft_with_a_conflict(), draft_with_a_conflict()
    script = dump()
    put_train(edited, 2, "08:04:00", "08:05:00")
    assert [distances(report) for report in reports(edited)] == [[120], [120]]

    restore_by_steps(script, lambda: send("GET", path(untouched), expect=None))
    assert [distances(report) for report in reports(untouched)] == [[60], [60]]

    # This brings the cache's counter back to where it was for the edit that's lost.
    put_train(edited, 2, "08:05:00", "08:06:00")
    assert [distances(report) for report in reports(edited)] == [[180], [180]]


with running(servers=2):
    a_copy_gets_the_id_of_a_lost_version()
    a_lost_station_is_added_again()
    reports_are_read_during_a_restore(lambda: dump_as_sql("--clean"))
    reports_are_read_during_a_restore(lambda: dump_as_sql("--clean", "--inserts"))
    reports_are_read_during_a_restore(dump_of_rows_alone)
