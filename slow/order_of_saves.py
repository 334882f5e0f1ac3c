"""Sends saves to a server's four cores while sign-ins are held up.

It takes over a minute, and needs a machine that isn't overloaded.
"""
import http.client
import json
import os
import subprocess
import time

from harness import PORTS, TOKEN, call, new_version, running, send, set_window, sql


def start_save(token, version, platform):
    connection = http.client.HTTPConnection("127.0.0.1", PORTS[0])
    body = json.dumps({"calls": [call("YRK", str(platform), 0)]})
    headers = {"authorization": f"Bearer {token}", "content-type": "application/json"}
    connection.request("PUT", f"{version}/trains/1", body, headers)
    return connection


with running(servers=1):
    set_window("YRK", 240)
    version = new_version()
    planner = send("POST", "/accounts", {"name": "Ann", "role": "planner"}, expect=201)["id"]
    tokens = [send("POST", f"/accounts/{planner}/token", expect=201)["token"], TOKEN]
    sql("""
        create table landed (id serial, platform text);
        create function record() returns trigger language plpgsql
        as $$ begin insert into landed (platform) values (new.platform); return null; end $$;
        create trigger record after insert or update on train_call
        for each row execute function record()""")

    for _ in range(80):
        sql("truncate landed")
        pause = "begin; lock table account; do $$ begin perform pg_sleep(0.9); end $$; commit"
        with subprocess.Popen(["psql", "-Xq", os.environ["DATABASE_URL"], "-c", pause]):
            time.sleep(0.1)
            saves = []
            for platform in range(12):
                time.sleep(0.05)
                saves.append(start_save(tokens[platform % 2], version, platform))
            assert [save.getresponse().status for save in saves] == [200] * 12

        landed = sql("select platform from landed order by id").split()
        assert landed == [str(platform) for platform in range(12)], landed
