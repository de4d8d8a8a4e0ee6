#!/usr/bin/env python3
"""Times requests beside 200,000 delayed jobs, and delays all that fills a server. It takes minutes.

    stet build && PROGRAM=tmp/main PORT=7000 slow/many_delays.py
"""
import sys
import time
from pathlib import Path
from tempfile import TemporaryDirectory

sys.path.append(str(Path(__file__).parent.parent / "test"))
from support.filling import fill
from support.server import Server, check, timed
from support.workers import delay_by, drain

JOBS = 200_000


def time_requests(client, label):
    with timed(f"2,000 ADDs, TAKEs and ACKs {label}"):
        for _ in range(2_000):
            check(client.send("ADD a q 1"), "OK")
            check(client.send(f"ACK {client.take('q').receipt}"), "OK")
    with timed(f"2,000 STATUSes and empty TAKEs {label}"):
        for _ in range(2_000):
            client.status("a")
            check(client.take("q"), None)


def cancel(server, jobs):
    client = server.connect()
    with timed(f"canceling {jobs} jobs"):
        check(client.send("CANCEL a"), "OK")
        check(client.take("done", wait=300).kind, "failure")
    check(client.status("a")["canceled"], jobs)


with TemporaryDirectory() as folder, Server(folder) as server:
    client = server.connect()
    check(client.send("OPEN a 0 done"), "OK")
    time_requests(client, "with no delayed jobs")
    for _ in range(JOBS // 10_000):
        check(client.send("GROUP", ["ADD a q 2 page"] * 10_000), "OK")

    # These all end within a second, and the last job's just after them.
    end = time.time() + 120
    check(drain(server, "q", delay_by(lambda: int(end - time.time()))), {"OK retry": JOBS})
    check(client.send("ADD a last 2"), "OK")
    check(client.send(f"RETRY {client.take('last').receipt} {int(end - time.time()) + 2}"), "OK retry")
    time_requests(client, f"with {JOBS} delayed jobs")

    time.sleep(end - time.time())
    with timed("ending their delays"):
        check(client.send(f"ACK {client.take('last', wait=300).receipt}"), "OK")
    cancel(server, JOBS)

# The smallest jobs grow the most when they're delayed.
with TemporaryDirectory() as folder, Server(folder, STET_MEMORY="64M") as server:
    check(server.connect().send("OPEN a 0 done"), "OK")
    jobs = len(fill(server, lambda: ["ADD a q 2"] * 100, must_reply=True))
    check(drain(server, "q", delay_by(lambda: 604_800)), {"OK retry": jobs})
    cancel(server, jobs)
