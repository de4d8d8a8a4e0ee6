#!/usr/bin/env python3
"""Works off the largest backlogs that 64 MB holds, and a million canceled jobs. Each case takes a minute or two.

    stet build && PROGRAM=tmp/main PORT=7000 slow/full_server.py [CASE...]
"""
import math
import random
import subprocess
import sys
import time
from pathlib import Path
from tempfile import TemporaryDirectory

sys.path.append(str(Path(__file__).parent.parent / "test"))
from support.filling import add, fill, fresh_server
from support.server import check, timed
from support.shapes import new_name
from support.workers import at_once, delay_by, delay_or_finish, drain, send_all, take_each


def small_jobs():
    return ["ADD a q 3"] * 1_000


def many_producers():
    with fresh_server(STET_MEMORY="64M") as server:
        jobs = len(fill(server, small_jobs, producers=100))
        check(drain(server, "q", delay_by(lambda: 3_600), at_a_time=1), {"OK retry": jobs})


def seconds_until(end):
    return max(1, math.ceil(end - time.time()))


def fill_with_own_queues(server, name_size, put_away):
    """Adds jobs and calls `put_away` with their queues, until no more fit. Returns all of the queues."""
    queues = []
    while steps := fill(server, lambda: [f"ADD a {new_name(name_size)} 3" for _ in range(100)]):
        added = [step.split(" ")[2] for step in steps]
        put_away(added)
        queues += added
    return queues


def ending_delays():
    def delay(queues):
        retries = [f"RETRY {receipt} {seconds_until(end)}" for receipt in take_each(server, queues)]
        check(set(send_all(server, retries)), {"OK retry"})

    with fresh_server(STET_MEMORY="64M") as server:
        end = time.time() + 60
        queues = fill_with_own_queues(server, 200, delay)
        time.sleep(seconds_until(end) + 20)
        client = server.connect()
        check(client.send("TAKE w 600"), "JOB 3 1 work other x")
        check(client.send("RETRY 3 1 1"), "OK retry")
        check(client.send("TAKE w 600 30"), "JOB 3 2 work other x")
        take_each(server, queues)


def ending_leases():
    with fresh_server(STET_MEMORY="64M") as server:
        end = time.time() + 40
        queues = fill_with_own_queues(server, 512, lambda added: take_each(server, added, lambda: seconds_until(end)))
        time.sleep(seconds_until(end) + 30)
        client = server.connect()
        status = client.status("a")
        check((status["running"], status["waiting"]), (0, len(queues)))
        check(client.send("TAKE w 600"), "JOB 3 1 work other x")


def varied_delays():
    with fresh_server(STET_MEMORY="64M") as server:
        jobs = len(fill(server, small_jobs))
        assert jobs >= 350_000, f"only {jobs} jobs fit"
        check(drain(server, "q", delay_by(lambda: random.randint(1_800, 604_800))), {"OK retry": jobs})
        check(server.connect().send("TAKE w 600"), "JOB 3 1 work other x")


def build_before_retry(folder):
    source = subprocess.check_output(["git", "archive", "8f707cf"], cwd=Path(__file__).parent.parent)
    subprocess.run(["tar", "-x"], input=source, cwd=folder, check=True)
    subprocess.run(["stet", "build"], cwd=folder, check=True)
    return f"{folder}/tmp/main"


def older_folder():
    with TemporaryDirectory() as folder, fresh_server(build_before_retry(folder), STET_MEMORY="64M") as server:
        jobs = len(fill(server, small_jobs))
        server.restart(STET_MEMORY="64M")
        replies = drain(server, "q", delay_or_finish(lambda: 3_600), lease=600, at_a_time=1)
        delayed, finished = replies["OK retry"], replies["OK"]
        status = server.connect().status("a")
        check((delayed + finished, status["waiting"], status["succeeded"]), (jobs, delayed, finished))


def canceled_backlog():
    with fresh_server() as server:
        add(server, ["ADD a q 3"] * 1_000_000 + ["ADD other q 3 y"])
        client, job = server.connect(), "JOB 1000004 1 work other y"
        check(client.send("CANCEL a"), "OK")
        start = time.monotonic()
        reply = client.send("TAKE q 60")
        assert time.monotonic() - start < 2, f"TAKE took {time.monotonic() - start:.1f} s"
        client.socket.settimeout(302)
        check(client.send("TAKE q 60 300") if reply == "NONE" else reply, job)


def crowd_behind_backlog():
    def wait_for_reply(client):
        start = time.monotonic()
        check(client.send("TAKE q 60"), "NONE")
        return time.monotonic() - start

    with fresh_server() as server:
        add(server, ["ADD a q 3"] * 500_000)
        clients = [server.connect() for _ in range(500)]
        check(clients[0].send("CANCEL a"), "OK")
        longest = max(at_once(wait_for_reply, clients))
        assert longest < 2, f"a TAKE took {longest:.1f} s"


CASES = [
    many_producers, ending_delays, ending_leases, varied_delays, older_folder, canceled_backlog,
    crowd_behind_backlog,
]

for case in CASES:
    if case.__name__ in sys.argv[1:] or not sys.argv[1:]:
        with timed(case.__name__):
            case()
