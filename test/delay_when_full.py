#!/usr/bin/env python3
"""The jobs that have filled the built server's memory can all be delayed, and come back after a kill."""
import time

from support.filling import fill
from support.server import Server, check, timed
from support.shapes import LONG_NAME, LONG_QUEUE, LONG_REASON
from support.workers import at_once, drain

DELAY, WORKERS = 8, 32

earliest = {}  # When each job's next delivery may come, by its receipt.


def retry(receipt):
    if receipt in earliest:  # It's back already, since this machine is slow.
        return acknowledge(receipt), "OK"
    earliest[receipt.replace(" 1", " 2")] = time.time() + DELAY
    return f"RETRY {receipt} {DELAY} {LONG_REASON}", "OK retry"


def retry_each(client, receipts):
    requests, replies = zip(*map(retry, receipts))
    check(client.pipeline(requests), list(replies))
    return replies


def acknowledge(receipt):
    assert time.time() >= earliest.pop(receipt), f"{receipt} came early"
    return f"ACK {receipt}"


def finish(_):
    client = server.connect()
    while earliest and time.monotonic() < deadline:
        if job := client.take(LONG_QUEUE, wait=1):
            check(client.send(acknowledge(job.receipt)), "OK")


with Server(STET_MEMORY="64M") as server, timed("delaying a full server's jobs"):
    check(server.connect().send(f"OPEN {LONG_NAME} 0 done"), "OK")
    jobs = len(fill(server, lambda: [f"ADD {LONG_NAME} {LONG_QUEUE} 2"] * 100, must_reply=True))
    drain(server, LONG_QUEUE, retry_each)
    server.kill()
    server.start()

    deadline = time.monotonic() + 120
    at_once(finish, range(WORKERS))
    check(server.connect().status(LONG_NAME)["succeeded"], jobs)
