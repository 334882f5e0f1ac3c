"""Times edits in versions of a million calls. slow/full_versions.sh runs it."""
import time

from harness import STATIONS, call, id_of, new_version, running, send, sql, version_of_long_trains


def seconds_to_work_in(version, spare_train):
    """Times a shift of train 1 and back, the removal and saving of another, and a report."""
    spare = f"{version}/trains/{spare_train}"
    calls = [call(station, "1", spare_train * 17) for station in STATIONS]
    seconds = []
    for request in [
        ("POST", f"{version}/trains/1/shift", {"seconds": 60}),
        ("POST", f"{version}/trains/1/shift", {"seconds": -60}),
        ("DELETE", spare),
        ("PUT", spare, {"calls": calls}),
        ("GET", f"{version}/stations/S7/conflicts"),
    ]:
        started = time.monotonic()
        send(*request)
        seconds.append(time.monotonic() - started)
    return seconds


def a_copy_is_as_quick_as(source):
    usual = seconds_to_work_in(source, 2)
    copy = new_version(copy_of=id_of(source))
    taken = seconds_to_work_in(copy, 2)
    assert all(now < 2 * was + 0.2 for now, was in zip(taken, usual)), (taken, usual)
    return copy


with running(servers=1):
    full = version_of_long_trains(4999)
    sql("analyze train, train_call")
    for _ in range(6):
        a_copy_is_as_quick_as(full)

    half = version_of_long_trains(2500)
    sql("analyze train, train_call")  # Autovacuum would, once they had stood for some minutes.
    a_copy_is_as_quick_as(half)
