"""What the scripts share, to run the built server and call it."""
import contextlib
import json
import os
import subprocess
import tempfile
import time
import urllib.error
import urllib.request

TOKEN = "a-token-for-this-script-alone"
PORTS = [int(os.environ["PORT"]) + offset for offset in (0, 1)]
DAYS = ["Mon", "Tue", "Wed", "Thu", "Fri", "Sat", "Sun"]
STATIONS = [f"S{i}" for i in range(200)]


def send(method, path, body=None, expect=200, server=0):
    """Returns the reply's body. With `expect=None`, it may have any status."""
    request = urllib.request.Request(
        f"http://127.0.0.1:{PORTS[server]}{path}",
        method=method,
        data=None if body is None else json.dumps(body).encode(),
        headers={"authorization": f"Bearer {TOKEN}", "content-type": "application/json"},
    )
    started = time.monotonic()
    try:
        reply = urllib.request.urlopen(request, timeout=200)
    except urllib.error.HTTPError as refusal:
        reply = refusal
    data = reply.read()
    if (seconds := time.monotonic() - started) > 0.2:
        print(f"{method} {path}: {len(data)} bytes in {seconds:.1f} s", flush=True)
    assert expect in (reply.status, None), (method, path, reply.status, data[:300])
    return json.loads(data) if "json" in reply.headers.get("content-type", "") else data


def wait_until_up(server):
    for _ in range(3000):
        try:
            return send("GET", "/stations", server=server)
        except OSError:
            time.sleep(0.02)
    raise AssertionError("the server didn't start")


@contextlib.contextmanager
def running(servers):
    with tempfile.TemporaryFile("w+") as log:
        processes = [
            subprocess.Popen(
                [os.environ["PROGRAM"]],
                env={**os.environ, "PORT": str(port), "ADMIN_TOKEN": TOKEN},
                stderr=log,
            )
            for port in PORTS[:servers]
        ]
        try:
            for index in range(servers):
                wait_until_up(index)
            yield
        except BaseException:
            log.seek(0)
            print("".join(log.readlines()[-10:]))
            raise
        finally:
            for process in processes:
                process.terminate()
                process.wait()


def sql(statements):
    command = ["psql", "-XqAt", "-v", "ON_ERROR_STOP=1", os.environ["DATABASE_URL"]]
    return subprocess.check_output(command, input=statements, text=True)


def call(station, platform, second):
    second %= 86400
    clock = f"{second // 3600:02}:{second // 60 % 60:02}:{second % 60:02}"
    return {"station": station, "platform": platform, "arrival": clock, "departure": clock}


def new_version(**more):
    return f"/versions/{send('POST', '/versions', {'name': 'Draft', **more}, expect=201)['id']}"


def id_of(version):
    return int(version.split("/")[-1])


def set_window(station, seconds):
    send("PUT", f"/stations/{station}", {"clearance_seconds": seconds}, expect=204)


def counts(report):
    return report["call_count"], report["train_count"]


def version_of_long_trains(trains):
    """Each train calls at all of STATIONS, and none conflicts. 4,999 of them make a full version."""
    for station in STATIONS:
        set_window(station, 10)
    version = new_version()
    sql(f"""
        insert into train select {id_of(version)}, n from generate_series(1, {trains}) n;
        insert into train_call
        select {id_of(version)}, n, i + 1, 'S' || i, '1', at, at
        from generate_series(1, {trains}) n, generate_series(0, 199) i,
          lateral (select time '00:00' + n * interval '17 seconds' as at) times""")
    return version
