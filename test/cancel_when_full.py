#!/usr/bin/env python3
"""Whatever has filled the built server's memory, it can be worked on, canceled and forgotten."""
from support.filling import fill
from support.server import Server, check, timed
from support.shapes import LONG_NAME, LONG_PAYLOAD, LONG_QUEUE, Shape
from support.workers import at_once

PRODUCERS = 4

SHAPES = [
    Shape("jobs with long names", LONG_NAME, [f"ADD {{top}} {LONG_QUEUE} 1"]),
    Shape("jobs with long payloads", "a", [f"ADD a q 1 {LONG_PAYLOAD}"]),
    Shape("batches", "a", ["OPEN {nested} 0 q"]),
    Shape("batches with long names", LONG_NAME, [f"OPEN {{nested}} 0 {LONG_QUEUE}"]),
    Shape("batches with long queues", "a", ["OPEN {nested} 0 q", f"ON {{nested}} failure {LONG_QUEUE}"]),
    Shape("batches with long payloads", "a", ["OPEN {nested} 0 q", f"ON {{nested}} failure q {LONG_PAYLOAD}"]),
    Shape("batches with a job each", "a", ["OPEN {nested} 0 q", "ADD {nested} q 1", "SEAL {nested}"]),
]


def leave_no_room(server, shape):
    """Sends large groups, and then ever smaller ones, until not even the smallest fits."""
    repeats = min(10_000 // len(shape.template), 100_000 // sum(len(shape.top + step) for step in shape.template))
    while repeats > 0:
        fill(server, lambda: shape.repeat(repeats), must_reply=True)
        repeats //= 4


def fill_and_clear(server, shape):
    top, client = shape.top, server.connect()
    check(client.send("GROUP", [f"OPEN {top} 0 cleanup", f"ADD {top} first 1"]), "OK")
    at_once(lambda _: leave_no_room(server, shape), range(PRODUCERS))

    check(client.send(f"ACK {client.take('first').receipt}"), "OK")
    check(client.send(f"CANCEL {top}"), "OK")
    follow_up = client.take("cleanup", wait=60)
    assert follow_up, "the cancellation is stuck"
    check(client.send(f"ACK {follow_up.receipt}"), "OK")
    check(client.send(f"FORGET {top}"), "OK")
    check(client.send(f"OPEN {top} 0 cleanup"), "OK")


def runaway_batch(server):
    """A batch that has filled the server can still be worked on, canceled and forgotten."""
    check(server.connect().send("OPEN runaway 0 cleanup"), "OK")
    shape = Shape("parts", "runaway", ["OPEN {nested} 0 parts"] + [f"ADD {{nested}} q 1 {'p' * 100}"] * 499)
    jobs = sum(step.startswith("ADD ") for step in fill(server, lambda: shape.repeat(1), must_reply=True))

    client = server.connect()
    check(client.send(f"ACK {client.take('q').receipt}"), "OK")
    with timed(f"canceling {jobs} jobs"):
        check(client.send("CANCEL runaway"), "OK")
        check(client.take("cleanup", wait=100).kind, "failure")
    check(client.status("runaway")["canceled"], jobs - 1)
    check(client.send("FORGET runaway"), "OK")
    check(client.send("OPEN runaway 0 cleanup"), "OK")


for shape in SHAPES:
    with Server(folder=shape.label, STET_MEMORY="64M") as server, timed(shape.label):
        fill_and_clear(server, shape)

with Server(folder="small", STET_MEMORY="64M") as server:
    runaway_batch(server)

# The room that's kept for draining doesn't shut out the largest request.
with Server(STET_MEMORY="64M") as server:
    check(server.connect().send("GROUP", [f"OPEN {number} 0 done" for number in range(10_000)]), "OK")
