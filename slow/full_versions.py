"""Times edits in versions of a million calls. It takes some minutes, and 2 GB of disk."""
import time
from concurrent.futures import ThreadPoolExecutor

from harness import STATIONS, call, id_of, new_version, running, send, sql, version_of_long_trains


def seconds_to_work_in(version):
    """Times a shift of train 1 and back, the removal and saving of train 2, and a report."""
    calls = [call(station, "1", 2 * 17) for station in STATIONS]
    seconds = []
    for request in [
        ("POST", f"{version}/trains/1/shift", {"seconds": 60}),
        ("POST", f"{version}/trains/1/shift", {"seconds": -60}),
        ("DELETE", f"{version}/trains/2"),
        ("PUT", f"{version}/trains/2", {"calls": calls}),
        ("GET", f"{version}/stations/S7/conflicts"),
    ]:
        started = time.monotonic()
        send(*request)
        seconds.append(time.monotonic() - started)
    return seconds


def a_copy_is_as_quick_as(source):
    usual = seconds_to_work_in(source)
    copy = new_version(copy_of=id_of(source))
    taken = seconds_to_work_in(copy)
    assert all(now < 2 * was + 0.2 for now, was in zip(taken, usual)), (taken, usual)
    return copy


def shifts_at_once_are_all_saved(versions):
    def shift(version):
        send("POST", f"{version}/trains/1/shift", {"seconds": 60})

    with ThreadPoolExecutor(len(versions)) as pool:
        for _ in range(3):
            list(pool.map(shift, versions))

    for version in versions:
        calls = [call(station, "1", 17 + 180) for station in STATIONS]
        assert send("GET", f"{version}/trains/1")["calls"] == calls


with running(servers=1):
    full = version_of_long_trains(4999)
    sql("analyze train, train_call")
    copies = [a_copy_is_as_quick_as(full) for _ in range(6)]
    shifts_at_once_are_all_saved([full, *copies])

    half = version_of_long_trains(2500)
    sql("analyze train, train_call")  # Autovacuum would, once they had stood for some minutes.
    a_copy_is_as_quick_as(half)
