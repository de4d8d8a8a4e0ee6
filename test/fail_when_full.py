#!/usr/bin/env python3
"""The jobs that have filled the built server's memory can all be failed, listed and forgotten."""
from support.filling import fill
from support.server import Server, check, timed
from support.shapes import LONG_NAME, LONG_PAYLOAD, LONG_QUEUE, LONG_REASON, Shape
from support.workers import at_once, drain, fail_for

SHAPES = [
    Shape("long payloads", "a", [f"ADD a q 1 {LONG_PAYLOAD}"]),
    Shape("long names", LONG_NAME, [f"ADD {LONG_NAME} {LONG_QUEUE} 1"]),
    Shape("a batch for each job", LONG_NAME, ["OPEN {nested} 0 parts", "ADD {nested} q 1", "SEAL {nested}"]),
]


def fail_when_full(server, shape):
    top = shape.top
    check(server.connect().send(f"OPEN {top} 0 done"), "OK")
    steps = fill(server, lambda: shape.repeat(20), must_reply=True)
    queues = [step.split(" ")[2] for step in steps if step.startswith("ADD ")]
    [queue], jobs = set(queues), len(queues)

    client = server.connect()
    check(client.send(f"SEAL {top}"), "OK")
    check(drain(server, queue, fail_for(LONG_REASON)), {"OK failed": jobs})
    check(at_once(lambda _: sum(1 for _ in server.connect().records(top)), range(4)), [jobs] * 4)
    check(client.send(f"FORGET {top}"), "OK")
    check(client.send("GROUP", [f"OPEN {top} 0 done", *shape.repeat(20)]), "OK")


for shape in SHAPES:
    with Server(folder=shape.label, STET_MEMORY="64M") as server, timed(shape.label):
        fail_when_full(server, shape)
