#!/usr/bin/env python3
"""Whatever has filled the built server's memory, it can be worked on, canceled and forgotten."""
from itertools import count

from support.server import Server, check, timed
from support.workers import at_once

PRODUCERS = 4
LONG_NAME, LONG_QUEUE, LONG_PAYLOAD = "n" * 500, "q" * 512, "p" * 16_384

# The runaway batch's name, and the steps that are repeated to fill it.
SHAPES = {
    "jobs with long names": (LONG_NAME, [f"ADD {{top}} {LONG_QUEUE} 1"]),
    "jobs with long payloads": ("a", [f"ADD a q 1 {LONG_PAYLOAD}"]),
    "batches": ("a", ["OPEN {nested} 0 q"]),
    "batches with long names": (LONG_NAME, [f"OPEN {{nested}} 0 {LONG_QUEUE}"]),
    "batches with long queues": ("a", ["OPEN {nested} 0 q", f"ON {{nested}} failure {LONG_QUEUE}"]),
    "batches with long payloads": ("a", ["OPEN {nested} 0 q", f"ON {{nested}} failure q {LONG_PAYLOAD}"]),
    "batches with a job each": ("a", ["OPEN {nested} 0 q", "ADD {nested} q 1", "SEAL {nested}"]),
}

numbers = count()


def fill(server, top, shape):
    """Sends large groups, and then ever smaller ones, until not even the smallest fits."""
    repeats = min(10_000 // len(shape), 100_000 // sum(len(top + step) for step in shape))
    client = server.connect()
    while repeats > 0:
        names = [f"{top}/{next(numbers)}" for _ in range(repeats)]
        reply = client.send("GROUP", [step.format(top=top, nested=name) for name in names for step in shape])
        if reply != "OK":
            check(reply, "ERR unavailable")
            client = server.connect()
            repeats //= 4


def fill_and_clear(server, top, shape):
    client = server.connect()
    check(client.send("GROUP", [f"OPEN {top} 0 cleanup", f"ADD {top} first 1"]), "OK")
    at_once(lambda _: fill(server, top, shape), range(PRODUCERS))

    check(client.send(f"ACK {client.take('first').receipt}"), "OK")
    check(client.send(f"CANCEL {top}"), "OK")
    follow_up = client.take("cleanup", wait=60)
    assert follow_up, "the cancellation is stuck"
    check(client.send(f"ACK {follow_up.receipt}"), "OK")
    check(client.send(f"FORGET {top}"), "OK")
    check(client.send(f"OPEN {top} 0 cleanup"), "OK")


def runaway_batch(server):
    """A batch that has filled the server can still be worked on, canceled and forgotten."""
    client = server.connect()
    check(client.send("OPEN runaway 0 cleanup"), "OK")
    for number in count():
        steps = [f"OPEN runaway/{number} 0 parts"] + [f"ADD runaway/{number} q 1 {'p' * 100}"] * 499
        reply = client.send("GROUP", steps)
        if reply != "OK":
            break
    check(reply, "ERR unavailable")

    client = server.connect()
    check(client.send(f"ACK {client.take('q').receipt}"), "OK")
    with timed(f"canceling {number * 499} jobs"):
        check(client.send("CANCEL runaway"), "OK")
        check(client.take("cleanup", wait=100).kind, "failure")
    check(client.status("runaway")["canceled"], number * 499 - 1)
    check(client.send("FORGET runaway"), "OK")
    check(client.send("OPEN runaway 0 cleanup"), "OK")


for label, (top, shape) in SHAPES.items():
    with Server(folder=label, STET_MEMORY="64M") as server, timed(label):
        fill_and_clear(server, top, shape)

with Server(folder="small", STET_MEMORY="64M") as server:
    runaway_batch(server)

# The room that's kept for draining doesn't shut out the largest request.
with Server(STET_MEMORY="64M") as server:
    check(server.connect().send("GROUP", [f"OPEN {number} 0 done" for number in range(10_000)]), "OK")
