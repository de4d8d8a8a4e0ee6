#!/usr/bin/env python3
"""Runs the largest requests through the built server."""
from support.server import Server, check, timed
from support.shapes import LONG_PAYLOAD, LONG_QUEUE

MAX_STEPS, MAX_DEPTH = 10_000, 64


def largest_acknowledgments(client):
    """Adds as many children as one ACK may have, and then as many bytes."""
    check(client.send("GROUP", ["OPEN big 0 done"] + ["ADD big parents 1"] * 2 + ["SEAL big"]), "OK")
    for children, payload in [(MAX_STEPS, "p" * 800), (511, LONG_PAYLOAD)]:
        job = client.take("parents")
        with timed(f"ACK with {children} children"):
            steps = [f"ADD big children{children} 1 {payload}"] * children
            check(client.send(f"ACK {job.receipt}", steps), "OK")
        check(client.take(f"children{children}").payload, payload)


def deepest_nesting(client):
    """Cancels a full request's jobs from the top of the deepest nesting, with the longest names."""
    names = ["deepest0" + "/1234567" * depth for depth in range(MAX_DEPTH)]
    check(client.send("GROUP", [f"OPEN {name} 0 levels" for name in names]), "OK")
    with timed("adding at the greatest depth"):
        check(client.send("GROUP", [f"ADD {names[-1]} deep 1"] * MAX_STEPS), "OK")
    with timed("canceling at the greatest depth"):
        check(client.send(f"CANCEL {names[0]}"), "OK")
        check([client.take("levels", wait=100).batch for _ in names], names[::-1])
    check(client.status(names[0])["canceled"], MAX_STEPS)


def oversized_cascade(client):
    """A request that finishes more batches than one change can save isn't worth sending again."""
    seals = []
    for chain in range(420):
        names = [f"{chain:0380}" + "/a" * depth for depth in range(MAX_DEPTH)]
        steps = [f"OPEN {name} 0 {LONG_QUEUE}" for name in names] + [f"SEAL {name}" for name in names]
        seals.append(steps.pop())
        check(client.send("GROUP", steps), "OK")
    with timed("refusing an oversized cascade"):
        check(client.send("GROUP", seals), "ERR too_long")
    check(client.replies.read(), "")


with Server() as server:
    largest_acknowledgments(server.connect())
    deepest_nesting(server.connect())
    oversized_cascade(server.connect())
