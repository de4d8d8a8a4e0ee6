#!/usr/bin/env python3
"""Runs the largest RERUNs through the built server, and fails all the jobs of a full one."""
from concurrent.futures import ThreadPoolExecutor

from support.server import Server, check, timed

LONG_NAME, LONG_QUEUE, LONG_PAYLOAD, LONG_REASON = "n" * 500, "q" * 512, "p" * 16_384, "r" * 1_024

# A batch's name, and the steps that are repeated to fill the server, each time with one job.
SHAPES = {
    "long payloads": ("a", "q", [f"ADD a q 1 {LONG_PAYLOAD}"]),
    "long names": (LONG_NAME, LONG_QUEUE, [f"ADD {LONG_NAME} {LONG_QUEUE} 1"]),
    "a batch for each job": (LONG_NAME, "q", ["OPEN {nested} 0 parts", "ADD {nested} q 1", "SEAL {nested}"]),
}


def fail_batch(server, batch, count, payload):
    client = server.connect()
    check(client.send(f"OPEN {batch} 0 done"), "OK")
    for added in range(0, count, 50):
        check(client.send("GROUP", [f"ADD {batch} {batch} 1 {payload}"] * min(50, count - added)), "OK")
    check(client.send(f"SEAL {batch}"), "OK")
    check(server.fail_all(batch, LONG_REASON), count)


def most_copies(server):
    fail_batch(server, "big", 10_001, "short")
    client = server.connect()
    check(client.send("FAILED big"), "OK 100")
    check([client.replies.readline()[:4] for _ in range(200)], ["big ", "fail"] * 100)

    check(client.send("OPEN night 0 done"), "OK")
    empty = client.status("night")
    check(client.send("GROUP", ["RERUN big night", "SEAL night"]), "ERR too_many 1")
    check(client.status("night"), empty)
    check(client.pipeline(["RERUN big night"] * 3), ["OK 10000 1", "OK 1 0", "OK 0 0"])


def most_bytes(server):
    """These copies are more than one change may save, so only a lone RERUN can make them."""
    fail_batch(server, "heavy", 4_200, LONG_PAYLOAD)
    client = server.connect()
    check(client.send("OPEN again 0 done"), "OK")
    check(server.connect().send("GROUP", ["RERUN heavy again"]), "ERR too_long")

    word, added, left = client.send("RERUN heavy again").split(" ")
    check((word, int(added) + int(left)), ("OK", 4_200))
    check(client.send("RERUN heavy again"), f"OK {left} 0")
    check(client.take("heavy").payload, LONG_PAYLOAD)


def race_for_memory(server):
    """There's room for only some of these copies, but each RERUN is answered."""
    batches = [f"racer{number}" for number in range(8)]
    for batch in batches:
        fail_batch(server, batch, 250, LONG_PAYLOAD)
    check(server.connect().send("OPEN again 0 done"), "OK")
    with ThreadPoolExecutor(len(batches)) as pool:
        replies = list(pool.map(lambda batch: server.connect().send(f"RERUN {batch} again"), batches))
    check(server.connect().status("again")["waiting"], sum(int(reply.split(" ")[1]) for reply in replies))


def fail_when_full(server, top, queue, shape):
    client, jobs = server.connect(), 0
    check(client.send(f"OPEN {top} 0 done"), "OK")
    while True:
        steps = [step.format(nested=f"{top}/{number}") for number in range(jobs, jobs + 20) for step in shape]
        if (reply := client.send("GROUP", steps)) != "OK":
            break
        jobs += 20
    check(reply, "ERR unavailable")

    client = server.connect()
    check(client.send(f"SEAL {top}"), "OK")
    check(server.fail_all(queue, LONG_REASON), jobs)
    with ThreadPoolExecutor(4) as pool:
        counts = pool.map(lambda _: sum(1 for _ in server.connect().records(top)), range(4))
        check(list(counts), [jobs] * 4)
    check(client.send(f"FORGET {top}"), "OK")
    check(client.send("GROUP", [f"OPEN {top} 0 done", *steps]), "OK")


with Server() as server, timed("the largest reruns"):
    most_copies(server)
    most_bytes(server)

with Server(folder="race", STET_MEMORY="64M") as server:
    race_for_memory(server)

for label, shape in SHAPES.items():
    with Server(folder=label, STET_MEMORY="64M") as server, timed(label):
        fail_when_full(server, *shape)
