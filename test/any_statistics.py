#!/usr/bin/env python3
"""A request reads about as much in any version, whatever Postgres's statistics know of that version.

It counts what's read and doesn't time it, so small versions will do.
"""
from harness import STATIONS, call, id_of, new_version, running, send, sql, version_of_long_trains

TRAINS = 250
CALLS = [call(station, "1", 2 * 17) for station in STATIONS]

# Together these leave a version as it was.
REQUESTS = [
    ("POST", "/trains/1/shift", {"seconds": 60}),
    ("POST", "/trains/1/shift", {"seconds": -60}),
    ("DELETE", "/trains/2"),
    ("PUT", "/trains/2", {"calls": CALLS}),
    ("PUT", "/trains/2", {"calls": CALLS[::-1]}),
    ("PUT", "/trains/2", {"calls": CALLS}),
    ("GET", "/trains/2"),
    ("GET", "/stations/S7/conflicts"),
    ("GET", "/stations/S7/conflicts.csv?day=Sun"),
]


def read_so_far():
    """The calls, and the pages of their indexes. A connection reports its share as it closes."""
    others = """
        select pid from pg_stat_activity
        where datname = current_database() and usename = user and pid <> pg_backend_pid()"""
    assert any(sql(others) == "" for _ in range(500)), "a connection stayed open"
    totals = sql("""
        select seq_tup_read + idx_tup_fetch, idx_blks_read + idx_blks_hit
        from pg_stat_user_tables join pg_statio_user_tables using (relid)
        where relid = 'train_call'::regclass""")
    return [int(total) for total in totals.split("|")]


def read_by_each_request(version):
    totals = [read_so_far()]
    for method, path, *body in REQUESTS:
        with running(servers=1):
            send(method, version + path, *body)
        totals.append(read_so_far())
    return [(now[0] - was[0], now[1] - was[1]) for was, now in zip(totals, totals[1:])]


def copies_of(version, count):
    with running(servers=1):
        return [new_version(copy_of=id_of(version)) for _ in range(count)]


def expect_usual(situation, read):
    for request, amounts, usual_amounts in zip(REQUESTS, read, usual):
        for amount, usual_amount in zip(amounts, usual_amounts):
            assert amount <= 2 * usual_amount + 20, (situation, request[:2], amounts, usual_amounts)


with running(servers=1):
    sql("alter table train_call set (autovacuum_enabled = false)")
    source = version_of_long_trains(TRAINS)

never_analyzed = read_by_each_request(source)
sql("analyze train, train_call")
usual = read_by_each_request(source)
assert TRAINS * 200 <= usual[0][0] <= 2 * TRAINS * 200, usual  # A shift reads its stations' calls.
expect_usual("never analyzed", never_analyzed)

copies = copies_of(source, 4)
expect_usual("a new copy", read_by_each_request(copies[-1]))
sql("analyze train, train_call")
expect_usual("an analyzed copy", read_by_each_request(copies[-1]))
expect_usual("a new copy of a copy", read_by_each_request(copies_of(copies[-1], 1)[0]))

# Postgres only keeps the share of the 100 commonest versions, and takes the others to be alike.
sql("""
    insert into timetable_version (name, status) select 'Small', 'draft' from generate_series(1, 2000);
    insert into train select id, 1 from timetable_version where name = 'Small';
    insert into train_call
    select id, 1, 1, 'S0', '1', '12:00', '12:00' from timetable_version where name = 'Small';
    analyze train, train_call""")
expect_usual("a new copy among many versions", read_by_each_request(copies_of(source, 1)[0]))
