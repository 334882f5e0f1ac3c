#!/usr/bin/env python3
"""Every kind of edit is saved, though each needs much CPU time and they all share one core."""
import os
from concurrent.futures import ThreadPoolExecutor

from harness import STATIONS, call, running, send, sql, version_of_long_trains


def calls_at(second):
    return [call(station, "1", second) for station in STATIONS]


def edit_in_every_way(version):
    train = f"{version}/trains/1"
    assert send("POST", f"{train}/shift", {"seconds": 60})["calls"] == calls_at(77)
    send("DELETE", train)
    send("GET", train, expect=404)
    send("PUT", train, {"calls": calls_at(0)})
    assert send("GET", train)["calls"] == calls_at(0)


os.environ["STET_CORES"] = "1"
with running(servers=1):
    # Checking these keys would take most of the script's time.
    sql("""
        alter table train_call
        drop constraint train_call_station_fkey, drop constraint train_call_version_id_train_fkey""")
    versions = [version_of_long_trains(3000) for _ in range(4)]
    with ThreadPoolExecutor(len(versions)) as pool:
        list(pool.map(edit_in_every_way, versions))
