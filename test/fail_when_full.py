#!/usr/bin/env python3
"""The jobs that have filled the built server's memory can all be failed, listed and forgotten."""
from support.server import Server, check, timed
from support.workers import at_once, drain, fail_for

LONG_NAME, LONG_QUEUE, LONG_PAYLOAD, LONG_REASON = "n" * 500, "q" * 512, "p" * 16_384, "r" * 1_024

# A batch's name, and the steps that are repeated to fill the server, each time with one job.
SHAPES = {
    "long payloads": ("a", "q", [f"ADD a q 1 {LONG_PAYLOAD}"]),
    "long names": (LONG_NAME, LONG_QUEUE, [f"ADD {LONG_NAME} {LONG_QUEUE} 1"]),
    "a batch for each job": (LONG_NAME, "q", ["OPEN {nested} 0 parts", "ADD {nested} q 1", "SEAL {nested}"]),
}


def fail_when_full(server, top, queue, shape):
    client, jobs = server.connect(), 0
    check(client.send(f"OPEN {top} 0 done"), "OK")
    while True:
        steps = [step.format(nested=f"{top}/{number}") for number in range(jobs, jobs + 20) for step in shape]
        if (reply := client.send("GROUP", steps)) != "OK":
            break
        jobs += 20
    check(reply, "ERR unavailable")

    client = server.connect()
    check(client.send(f"SEAL {top}"), "OK")
    check(drain(server, queue, fail_for(LONG_REASON)), {"OK failed": jobs})
    check(at_once(lambda _: sum(1 for _ in server.connect().records(top)), range(4)), [jobs] * 4)
    check(client.send(f"FORGET {top}"), "OK")
    check(client.send("GROUP", [f"OPEN {top} 0 done", *steps]), "OK")


for label, shape in SHAPES.items():
    with Server(folder=label, STET_MEMORY="64M") as server, timed(label):
        fail_when_full(server, *shape)
