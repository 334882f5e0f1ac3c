#!/usr/bin/env python3
"""Planners edit at the same time on two copies of the built server, which share one database."""
from concurrent.futures import ThreadPoolExecutor

from harness import DAYS, call, counts, new_version, running, send, set_window


def edits_at_once_on_both_servers():
    """Eight planners shift their trains to midnight, while both servers keep storing reports."""
    set_window("YRK", 60)
    version = new_version()
    report = f"{version}/stations/YRK/conflicts"

    def plan(number):
        train, server = f"{version}/trains/{number}", number % 2
        send("PUT", train, {"calls": [call("YRK", "4", number - 4 - 6000 * (number + 1))]})
        for _ in range(10):
            send("POST", f"{train}/shift", {"seconds": 600 * (number + 1)}, server=server)
            send("GET", report, server=1 - server)

    with ThreadPoolExecutor(8) as pool:
        list(pool.map(plan, range(8)))

    for server in (0, 1):
        found = send("GET", report, server=server)["conflicts"]
        pairs = [(c["first"]["train"], c["second"]["train"], c["distance_seconds"]) for c in found]
        assert pairs == [(a, b, b - a) for a in range(8) for b in range(a + 1, 8)], pairs


def changes_of_days_at_once_on_both_servers():
    """Seven planners each move a train through the week to Sunday, changing nothing but its days."""
    set_window("YRK", 60)
    version = new_version()
    report = f"{version}/stations/YRK/conflicts?day=Sun"

    def plan(number):
        for day in DAYS[number:]:
            train = {"calls": [call("YRK", "4", 600)], "days": [day]}
            send("PUT", f"{version}/trains/{number}", train, server=number % 2)
            seen = send("GET", report, server=1 - number % 2)

            # All of Sunday's trains conflict, so the counts say how many pairs there should be.
            calls, trains = counts(seen)
            assert calls == trains and len(seen["conflicts"]) == calls * (calls - 1) // 2, seen

    with ThreadPoolExecutor(7) as pool:
        list(pool.map(plan, range(7)))

    for server in (0, 1):
        assert counts(send("GET", report, server=server)) == (7, 7)
        found = send("GET", report, server=server)["conflicts"]
        pairs = [(c["first"]["train"], c["second"]["train"], c["first"]["days"]) for c in found]
        assert pairs == [(a, b, ["Sun"]) for a in range(7) for b in range(a + 1, 7)], pairs


with running(servers=2):
    edits_at_once_on_both_servers()
    changes_of_days_at_once_on_both_servers()
