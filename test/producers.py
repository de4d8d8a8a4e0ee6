#!/usr/bin/env python3
"""Producers that send at once can't get more into the built server than it can finish."""
from support.filling import fill, fresh_server, new_name, take_each
from support.server import check, timed


def nested_batches():
    names = [f"a/{new_name(16)}" for _ in range(1_000)]
    return [step for name in names for step in [f"OPEN {name} 0 d", f"ON {name} failure {new_name(512)}"]]


with fresh_server(STET_MEMORY="64M") as server, timed("canceling what 32 producers sent"):
    queues = [step.split(" ")[3] for step in fill(server, nested_batches, producers=32)[1::2]]
    client = server.connect()
    check(client.send("CANCEL a"), "OK")
    check(client.send("TAKE top 60 70"), "JOB 1 1 failure a ")
    status = client.status("a")
    check((status["stage"], status["failures"]), ("canceled", len(queues)))
    take_each(server, queues)
    check({client.take(queue) for queue in queues}, {None})
