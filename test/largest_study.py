#!/usr/bin/env python3
"""Runs the built server on the largest study, and on one that has millions of hyperperiods."""
import http.client
import json
import os
import random
import subprocess
import time

headers = {"content-type": "application/json"}


def send(method, path, body=None):
    connection = http.client.HTTPConnection("127.0.0.1", int(os.environ["PORT"]), timeout=120)
    connection.request(method, path, body and json.dumps(body), headers)
    return connection.getresponse()


def expect(status, method, path, body=None):
    reply = send(method, path, body)
    assert reply.status == status, (path, reply.status, reply.read(500))
    return reply


def wait_for(path):
    for _ in range(3000):
        try:
            if (reply := send("GET", path)).status == 200:
                return reply
            assert reply.status == 202, reply.status
        except ConnectionRefusedError:
            assert server.poll() is None, open("server.log").read()
        time.sleep(0.1)
    raise SystemExit(f"{path} never came")


def add_study(times, low, high, cost):
    """Returns the paths of the set and the study."""
    tasks = [{"period": p, "execution_time": e, "deadline": d} for p, e, d in times]
    saved = json.load(expect(201, "POST", "/task-sets", {"name": "Large", "tasks": tasks}))
    path = f"/task-sets/{saved['id']}"
    asked = {"migration_cost": cost, "min_processors": low, "max_processors": high}
    return path, f"/studies/{json.load(expect(201, 'POST', f'{path}/studies', asked))['id']}"


def rows_of(study):
    return [tuple(row.values()) for row in json.load(wait_for(study))["rows"]]


log = open("server.log", "a")
server = subprocess.Popen([os.environ["PROGRAM"]], stdout=log, stderr=log)
try:
    wait_for("/healthz")
    joined = expect(204, "POST", "/join", {"name": "ann", "password": "ann's password"})
    headers["cookie"] = joined.getheader("set-cookie").split(";")[0]

    # The third task's backlog grows for as long as the longest run lasts.
    task_set, study = add_study([(2, 1, 1), (2, 1, 1), (2, 2, 10**9)], 2, 2, cost=0)
    assert rows_of(study) == [(2, "undecided", 13_333_332, None, False)]
    run = {"processors": 2, "migration_cost": 0}
    expect(400, "POST", f"{task_set}/runs", {**run, "ticks": 13_333_333})

    rng = random.Random(1)
    periods = [rng.randrange(100_000_000, 1_000_000_000) for _ in range(1000)]
    _, study = add_study([(p, p // 5, p) for p in periods], 249, 256, cost=1000)

    # A summary doesn't wait for its member's study.
    added = json.load(expect(201, "POST", f"{task_set}/runs", {**run, "ticks": 100_000}))
    wait_for(f"/runs/{added['id']}/summary")
    expect(202, "GET", study)

    def size(ticks, processors):
        return sum(-(-ticks // p) for p in periods) * (1000 + processors)

    rows = rows_of(study)
    assert [row[0] for row in rows] == list(range(249, 257))
    for processors, verdict, ticks, repeats_from, within_bound in rows:
        assert (verdict, repeats_from, within_bound) == ("undecided", None, processors >= 250)
        assert size(ticks, processors) <= 100_000_000 < size(ticks + 1, processors)
    assert expect(200, "GET", f"{study}/page").read().count(b"<td>undecided</td>") == 8

    # With no cost to pay, the bound settles the count that's within it.
    _, study = add_study([(p, p // 5, p) for p in periods], 249, 250, cost=0)
    assert rows_of(study) == [rows[0], (250, "schedulable", rows[1][2], None, True)]
    assert json.load(wait_for(study))["fewest_processors"] == 250
    assert expect(200, "GET", f"{study}/page").read().count(b"the bound settled it") == 1

    # Simulating these rows would take most of a minute, but the bound settles each at once.
    began = time.monotonic()
    _, study = add_study([(p, p // 10, p) for p in periods], 249, 256, cost=0)
    assert rows_of(study) == [(row[0], "schedulable", row[2], None, True) for row in rows]
    assert time.monotonic() - began < 5
finally:
    server.kill()
    server.wait()
