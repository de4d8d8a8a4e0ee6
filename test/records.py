#!/usr/bin/env python3
"""Runs the largest RERUNs through the built server, races some for its memory, and cuts off a FORGET."""
from support.filling import fill
from support.server import Server, check, timed
from support.shapes import LONG_PAYLOAD, LONG_REASON
from support.workers import at_once, drain, fail_for


def fail_batch(server, batch, count, payload):
    client = server.connect()
    check(client.send(f"OPEN {batch} 0 done"), "OK")
    for added in range(0, count, 50):
        check(client.send("GROUP", [f"ADD {batch} {batch} 1 {payload}"] * min(50, count - added)), "OK")
    check(client.send(f"SEAL {batch}"), "OK")
    check(drain(server, batch, fail_for(LONG_REASON)), {"OK failed": count})


def most_copies(server):
    fail_batch(server, "big", 10_001, "short")
    client = server.connect()
    check(client.send("FAILED big"), "OK 100")
    check([client.replies.readline()[:4] for _ in range(200)], ["big ", "fail"] * 100)

    check(client.send("OPEN night 0 done"), "OK")
    empty = client.status("night")
    check(client.send("GROUP", ["RERUN big night", "SEAL night"]), "ERR too_many 1")
    check(client.status("night"), empty)
    check(client.pipeline(["RERUN big night"] * 3), ["OK 10000 1", "OK 1 0", "OK 0 0"])


def most_bytes(server):
    """These copies are more than one change may save, so only a lone RERUN can make them."""
    fail_batch(server, "heavy", 4_200, LONG_PAYLOAD)
    client = server.connect()
    check(client.send("OPEN again 0 done"), "OK")
    check(server.connect().send("GROUP", ["RERUN heavy again"]), "ERR too_long")

    word, added, left = client.send("RERUN heavy again").split(" ")
    check((word, int(added) + int(left)), ("OK", 4_200))
    check(client.send("RERUN heavy again"), f"OK {left} 0")
    check(client.take("heavy").payload, LONG_PAYLOAD)


def race_for_memory(server):
    """There's room for only some of these copies, but each RERUN is answered."""
    batches = [f"racer{number}" for number in range(8)]
    for batch in batches:
        fail_batch(server, batch, 250, LONG_PAYLOAD)
    check(server.connect().send("OPEN again 0 done"), "OK")
    replies = at_once(lambda batch: server.connect().send(f"RERUN {batch} again"), batches)
    check(server.connect().status("again")["waiting"], sum(int(reply.split(" ")[1]) for reply in replies))


def nothing_to_copy(server):
    """A full server refuses even this RERUN, but still runs the requests that add nothing."""
    client = server.connect()
    check(client.pipeline(["OPEN e 0 done", "SEAL e", "OPEN a 0 done", "ADD a w 1 x"]), ["OK"] * 4)
    check(client.send("TAKE w 600"), "JOB 3 1 work a x")
    fill(server, lambda: [f"ADD a q 1 {'p' * 1_000}"] * 100, must_reply=True)
    check(client.send("RERUN e a"), "ERR unavailable")
    check(client.replies.read(), "")

    client = server.connect()
    check(client.send("EXTEND 3 1 600"), "OK")
    check(client.send("GROUP", ["SEAL a"]), "OK")
    check(client.send("ACK 3 1"), "OK")


def kill_while_forgetting(server):
    """These records take over half of the room, so it has to be freed for their jobs to fit again."""
    fail_batch(server, "a", 2_000, LONG_PAYLOAD)
    operator, client = server.connect(), server.connect()
    operator.socket.sendall(b"FORGET a\n")
    while client.send("STATUS a") != "ERR missing":
        pass
    server.kill()
    server.start()
    fail_batch(server, "a", 2_000, LONG_PAYLOAD)
    check(sum(1 for _ in server.connect().records("a")), 2_000)


with Server() as server, timed("the largest reruns"):
    most_copies(server)
    most_bytes(server)

with Server(folder="race", STET_MEMORY="64M") as server:
    race_for_memory(server)

with Server(folder="full", STET_MEMORY="64M") as server:
    nothing_to_copy(server)

with Server(folder="killed", STET_MEMORY="64M") as server:
    kill_while_forgetting(server)
