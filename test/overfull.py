#!/usr/bin/env python3
"""A folder that holds more than the server would accept still has its leases, delays and sweeps end.

Each is written with plenty of memory, and then takes about 65% of the memory that it's opened with.
"""
import time

from support.filling import add, server_with_payloads
from support.server import check, timed
from support.shapes import LONG_QUEUE, new_name
from support.workers import send_all, take_each


def finish_each(server, queues):
    client = server.connect()
    for queue in queues:
        check(client.send(f"ACK {client.take(queue, wait=60).receipt}"), "OK")


with server_with_payloads(1_800) as server, timed("jobs that go back to their queues"):
    queues = [new_name(512) for _ in range(18_000)]
    add(server, [f"ADD a {queue} 3" for queue in queues])
    receipts = take_each(server, queues)
    send_all(server, [f"{['EXTEND', 'RETRY'][index % 2]} {receipt} 6" for index, receipt in enumerate(receipts)])
    server.restart(STET_MEMORY="64M")

    client, deadline = server.connect(), time.monotonic() + 60
    while client.status("a")["running"] > 0:
        assert time.monotonic() < deadline, "the leases have stopped ending"
        time.sleep(0.1)
    finish_each(server, ["w", *queues[-200:]])

# These follow-ups don't all fit, so the cancellation goes on as they're handled.
with server_with_payloads(1_800) as server, timed("batches that are canceled"):
    add(server, [f"OPEN a/{number} 0 {LONG_QUEUE}" for number in range(12_000)])
    server.restart(STET_MEMORY="64M")
    check(server.connect().send("CANCEL a"), "OK")
    time.sleep(3)
    finish_each(server, ["w", *[LONG_QUEUE] * 12_000, "top"])
