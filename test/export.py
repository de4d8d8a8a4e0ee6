#!/usr/bin/env python3
"""Runs a nightly export on the built server, with workers that drop jobs, and kills it midway."""
import time
from collections import Counter

from support.server import Server, check, timed
from support.workers import at_once

TABLES, PAGES, WORKERS = 1_000, 10, 16
JOBS = TABLES * (1 + PAGES)
deadline = time.monotonic() + 300
is_over = False


def retry(server, action):
    """Calls `action` with a new connection until the server stays up for it."""
    while time.monotonic() < deadline:
        try:
            return action(server.connect())
        except OSError:
            time.sleep(0.05)
    raise TimeoutError("the export didn't finish")


def children_of(table):
    batch = f"export/{table}"
    pages = [f"ADD {batch} work 100 page {table} {page}" for page in range(PAGES)]
    return [f"OPEN {batch} 0 tables", *pages, f"SEAL {batch}"]


def work(client):
    while not is_over and time.monotonic() < deadline:
        job = client.take("work", lease=2, wait=1)
        if job is None:
            continue

        kind, table, *_ = job.payload.split(" ")
        if job.receipt.endswith(" 1") and table.endswith("07"):
            continue  # The worker dies, and the job's lease runs out.

        steps = children_of(table) if kind == "table" else []
        assert client.send(f"ACK {job.receipt}", steps) in ["OK", "ERR stale", "ERR gone"]
        assert client.send(f"ACK {job.receipt}", steps) in ["ERR stale", "ERR gone"]


def wait_for_progress(client, succeeded):
    while client.status("export")["succeeded"] < succeeded:
        assert time.monotonic() < deadline, "the export stalled"
        time.sleep(0.01)
    return client.status("export")["succeeded"]


def operate(server):
    """Kills the server twice, and returns the export's status as it is when its follow-up arrives."""
    global is_over
    try:
        for succeeded in [TABLES // 2, JOBS // 2]:
            reported = wait_for_progress(server.connect(), succeeded)
            server.kill()
            server.start()
            assert server.connect().status("export")["succeeded"] >= reported

        client = server.connect()
        check(client.take("done", wait=100)[1:], ("success", "export", "publish"))
        return client.status("export")
    finally:
        is_over = True


with Server() as server, timed(f"exporting {JOBS} jobs"):
    tables = [f"ADD export work 100 table {table}" for table in range(TABLES)]
    steps = ["OPEN export 0 done", "ON export success done publish", *tables, "SEAL export"]
    check(server.connect().send("GROUP", steps), "OK")

    operator, worker = lambda: operate(server), lambda: retry(server, work)
    status, *_ = at_once(lambda role: role(), [operator] + [worker] * WORKERS)

    client = server.connect()
    check((status["waiting"], status["running"], status["succeeded"]), (0, 0, JOBS))
    check(client.take("done"), None)
    follow_ups = Counter((job.kind, job.batch) for job in iter(lambda: client.take("tables"), None))
    check(follow_ups, Counter(("success", f"export/{table}") for table in range(TABLES)))
