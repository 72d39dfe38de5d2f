#!/usr/bin/env python3
"""Runs the built server on the largest task set, and on the largest run of it."""
import http.client
import json
import os
import random
import subprocess
import time

PORT = int(os.environ["PORT"])
MAX_SIZE = 100_000_000
headers = {"content-type": "application/json"}


def start():
    log = open("server.log", "a")
    process = subprocess.Popen([os.environ["PROGRAM"]], stdout=log, stderr=log)
    for _ in range(600):
        try:
            if send("GET", "/healthz").status == 200:
                return process
        except ConnectionError:
            time.sleep(0.1)
    process.kill()
    raise SystemExit("the server didn't start:\n" + open("server.log").read())


def send(method, path, body=None):
    connection = http.client.HTTPConnection("127.0.0.1", PORT, timeout=120)
    connection.request(method, path, body and json.dumps(body, indent=4), headers)
    return connection.getresponse()


def expect(status, method, path, body=None):
    reply = send(method, path, body)
    assert reply.status == status, (path, reply.status, reply.read(500))
    return reply


def summary_of(run):
    for _ in range(1200):
        reply = send("GET", f"{run}/summary")
        if reply.status == 200:
            return json.load(reply)
        assert reply.status == 202, reply.status
        time.sleep(0.1)
    raise SystemExit("the summary never came")


def add_largest_run():
    """Returns the run's path and its length. It's a little overloaded, so it has every event."""
    rng = random.Random(1)
    periods = [rng.randrange(100_000_000, 1_000_000_000) for _ in range(1000)]
    tasks = [{"period": p, "execution_time": p * 26 // 100, "deadline": p} for p in periods]
    saved = json.load(expect(201, "POST", "/task-sets", {"name": "Largest", "tasks": tasks}))

    ticks, too_many = 1, 10**13
    while ticks + 1 < too_many:
        middle = (ticks + too_many) // 2
        fits = sum(-(-middle // p) for p in periods) * (1000 + 256) <= MAX_SIZE
        ticks, too_many = (middle, too_many) if fits else (ticks, middle)

    path, setup = f"/task-sets/{saved['id']}/runs", {"processors": 256, "migration_cost": 1000}
    expect(400, "POST", path, {**setup, "ticks": too_many})
    run = json.load(expect(201, "POST", path, {**setup, "ticks": ticks}))
    return f"/runs/{run['id']}", ticks


def add_swamped_run():
    """Returns the path of a run that has millions of misses."""
    tasks = [{"period": 4, "execution_time": 4, "deadline": 4}] * 3
    saved = json.load(expect(201, "POST", "/task-sets", {"name": "Swamped", "tasks": tasks}))
    setup = {"processors": 1, "migration_cost": 0, "ticks": 30_000_000}
    run = json.load(expect(201, "POST", f"/task-sets/{saved['id']}/runs", setup))
    return f"/runs/{run['id']}"


def add_long_backlog():
    """Returns the path of a run that misses at each of 2 million ticks."""
    tasks = [{"period": 1, "execution_time": 2, "deadline": 1}]
    saved = json.load(expect(201, "POST", "/task-sets", {"name": "Behind", "tasks": tasks}))
    setup = {"processors": 1, "migration_cost": 0, "ticks": 2_000_000}
    run = json.load(expect(201, "POST", f"/task-sets/{saved['id']}/runs", setup))
    return f"/runs/{run['id']}"


def join(name):
    headers.pop("cookie", None)
    joined = expect(204, "POST", "/join", {"name": name, "password": f"{name}'s password"})
    headers["cookie"] = joined.getheader("set-cookie").split(";")[0]


def is_cut_short(reply):
    try:
        while reply.read(1 << 20):
            pass
    except (http.client.IncompleteRead, ConnectionError):
        return True
    return False


server = start()
try:
    # This download is left unread, so it's still being sent at the shutdown.
    join("bo")
    sheet = expect(200, "GET", f"{add_swamped_run()}/misses.csv")

    join("ann")
    run, ticks = add_largest_run()

    # The page is over a gigabyte, so these only return if it's sent as it's computed.
    pages = [expect(200, "GET", f"{run}/timeline") for _ in range(4)]
    assert all(b"<tr><td>0</td>" in page.read(300_000) for page in pages)
    expect(429, "GET", f"{run}/timeline")

    # A reader who hangs up has that place again.
    pages.pop().close()
    for _ in range(100):
        if (page := send("GET", f"{run}/timeline")).status != 429:
            break
        time.sleep(0.1)
    assert page.status == 200, page.status
    pages.append(page)

    # A shutdown leaves no page or sheet looking whole, and loses no summary.
    server.terminate()
    assert server.wait(60) == 0
    assert all(is_cut_short(page) for page in pages)
    assert is_cut_short(sheet)
    server = start()

    # These two have to simulate the whole run, and the page sends nothing for most of it.
    last_rows = expect(200, "GET", f"{run}/timeline?from={ticks - 1000}")
    misses = expect(200, "GET", f"{run}/misses.csv").read().splitlines()[1:]
    assert f"End of the timeline at tick {ticks},".encode() in last_rows.read()

    summary = summary_of(run)
    assert len(misses) == len(set(misses)) == summary["misses"] > 0
    assert summary["migrations"] > 0
    assert summary["work_ticks"] + summary["migration_ticks"] + summary["idle_ticks"] == 256 * ticks

    # This run's whole sheet has more lines than Excel holds.
    backlog = add_long_backlog()
    for window in ["from=0&until=1000", "from=1999000"]:
        assert len(expect(200, "GET", f"{backlog}/misses.csv?{window}").read().splitlines()) == 1001
finally:
    server.kill()
    server.wait()
