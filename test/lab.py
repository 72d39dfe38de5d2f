"""What the scripts in this folder share: the built server, and a member who calls it."""
import http.client
import json
import os
import random
import subprocess
import time

MAX_SIZE = 100_000_000


def poll(attempt, what, tries):
    """Returns the first result of `attempt` that isn't None, trying ten times a second."""
    for _ in range(tries):
        if (result := attempt()) is not None:
            return result
        time.sleep(0.1)
    raise SystemExit(f"{what} never came")


def send(method, path, body=None, cookie=None):
    """Returns the reply with its body unread. The indents make a set's body as large as any."""
    headers = {"content-type": "application/json"}
    if cookie:
        headers["cookie"] = cookie
    connection = http.client.HTTPConnection("127.0.0.1", int(os.environ["PORT"]), timeout=120)
    connection.request(method, path, body and json.dumps(body, indent=4), headers)
    return connection.getresponse()


class Server:
    """Runs the built program for as long as a `with` block lasts."""

    def __enter__(self):
        self.start()
        return self

    def __exit__(self, *_):
        self.kill()

    def start(self):
        log = open("server.log", "a")
        self.process = subprocess.Popen([os.environ["PROGRAM"]], stdout=log, stderr=log)
        try:
            poll(self.health, "the server's start", tries=600)
        except BaseException:
            self.kill()
            print(open("server.log").read())
            raise

    def health(self):
        assert self.process.poll() is None, "the server has exited"
        try:
            reply = send("GET", "/healthz")
        except ConnectionError:
            return None
        return reply if reply.status == 200 else None

    def shut_down(self):
        self.process.terminate()
        assert self.process.wait(60) == 0

    def kill(self):
        self.process.kill()
        self.process.wait()


class Member:
    """Joins the lab. Each method that adds a set, a run or a study returns its path."""

    def __init__(self, name):
        self.cookie = None
        joined = self.expect(204, "POST", "/join", {"name": name, "password": f"{name}'s password"})
        self.cookie = joined.getheader("set-cookie").split(";")[0]

    def expect(self, status, method, path, body=None):
        reply = send(method, path, body, self.cookie)
        assert reply.status == status, (path, reply.status, reply.read(500))
        return reply

    def get(self, path):
        return self.expect(200, "GET", path)

    def wait_for(self, path, meanwhile=202, tries=1200):
        """Returns the first reply that's 200. Any before it has to have the status `meanwhile`."""

        def attempt():
            reply = send("GET", path, cookie=self.cookie)
            assert reply.status in (200, meanwhile), (path, reply.status)
            return reply if reply.status == 200 else None

        return poll(attempt, path, tries)

    def add(self, path, body):
        return json.load(self.expect(201, "POST", path, body))["id"]

    def save_set(self, name, times):
        """Each task is its period, its execution time and its deadline."""
        tasks = [{"period": p, "execution_time": e, "deadline": d} for p, e, d in times]
        return f"/task-sets/{self.add('/task-sets', {'name': name, 'tasks': tasks})}"

    def add_run(self, task_set, processors, ticks, cost=0):
        return f"/runs/{self.add(f'{task_set}/runs', run_body(processors, ticks, cost))}"

    def expect_run_refused(self, task_set, processors, ticks, cost=0):
        self.expect(400, "POST", f"{task_set}/runs", run_body(processors, ticks, cost))

    def add_study(self, task_set, low, high, cost=0):
        body = {"migration_cost": cost, "min_processors": low, "max_processors": high}
        return f"/studies/{self.add(f'{task_set}/studies', body)}"


def run_body(processors, ticks, cost):
    return {"processors": processors, "migration_cost": cost, "ticks": ticks}


def largest_set(percent):
    """Returns 1,000 tasks with long periods, each of which needs this much of a processor."""
    rng = random.Random(1)
    periods = [rng.randrange(100_000_000, 1_000_000_000) for _ in range(1000)]
    return [(p, p * percent // 100, p) for p in periods]


def run_size(times, processors, ticks):
    return sum(-(-ticks // period) for period, _, _ in times) * (len(times) + processors)
