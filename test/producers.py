#!/usr/bin/env python3
"""Producers that send at once can't get more into the built server than it can finish."""
from support.filling import fill, fresh_server
from support.server import check, timed
from support.shapes import Shape, new_names
from support.workers import take_each

CROWD = 60
NESTED = Shape("batches with their own queues", "a", ["OPEN {nested} 0 d", "ON {nested} failure {new:512}"], new_names(16))

with fresh_server(STET_MEMORY="64M") as server, timed("canceling what 32 producers sent"):
    queues = [step.split(" ")[3] for step in fill(server, lambda: NESTED.repeat(1_000), producers=32)[1::2]]
    client = server.connect()
    check(client.send("CANCEL a"), "OK")
    check(client.send("TAKE top 60 70"), "JOB 1 1 failure a ")
    status = client.status("a")
    check((status["stage"], status["failures"]), ("canceled", len(queues)))
    take_each(server, queues)
    check({client.take(queue) for queue in queues}, {None})


def accepted_steps(shape, senders, as_children):
    """Returns how many steps fit, when they're sent in GROUPs or as the children of running jobs."""
    with fresh_server(STET_MEMORY="32M") as server:
        top = shape.top
        check(server.connect().send("GROUP", [f"OPEN {top} 0 done"] + [f"ADD {top} parents 1"] * 1_000), "OK")
        parents = take_each(server, ["parents"] * 1_000)
        request = (lambda: f"ACK {parents.pop()}") if as_children else (lambda: "GROUP")
        return len(fill(server, lambda: shape.steps(100_000), senders, request))


# Whatever the work is, about as much of it fits from a crowd as from one client. It isn't exact, since
# the server measures its memory, and the connections take some.
for number in range(8):
    shape, as_children = Shape.draw(), number % 2 == 1
    alone, together = (accepted_steps(shape, senders, as_children) for senders in [1, CROWD])
    print(f"{shape.label}: {alone} steps from one client, and {together} from {CROWD}", flush=True)
    assert 0.75 * alone <= together <= 1.15 * alone, f"{together} steps fit, and not {alone}"
