#!/usr/bin/env python3
"""Times listing, rerunning and forgetting 200,000 records. Making them takes a few minutes.

    stet build && PROGRAM=tmp/main PORT=7000 slow/many_records.py
"""
import sys
from pathlib import Path
from tempfile import TemporaryDirectory

sys.path.append(str(Path(__file__).parent.parent / "test"))
from support.server import Server, check, timed
from support.shapes import LONG_REASON
from support.workers import drain, fail_for

RECORDS = 200_000


def chain(top, depth):
    return [top + "/1234567" * level for level in range(depth)]


def run(server, depth, batch_count, reason):
    client = server.connect()
    sources, targets = chain("original", depth), chain("repeated", depth + 1)
    steps = [f"OPEN {name} 0 done" for name in sources + targets]
    for number in range(batch_count):
        name = f"{sources[-1]}/{number:07}"
        steps += [f"OPEN {name} 0 done", *[f"ADD {name} q 1 page"] * (RECORDS // batch_count), f"SEAL {name}"]
    steps += [f"SEAL {name}" for name in sources]
    for start in range(0, len(steps), 10_000):
        check(client.send("GROUP", steps[start:start + 10_000]), "OK")
    check(drain(server, "q", fail_for(reason)), {"OK failed": RECORDS})

    with timed("  rerunning"):
        for left in reversed(range(0, RECORDS, 10_000)):
            check(client.send(f"RERUN original {targets[-1]}"), f"OK 10000 {left}")
    with timed("  listing"):
        check(len({record.copy for record in client.records("original")}), RECORDS)
    with timed("  forgetting"):
        check(client.send("FORGET original"), "OK")


for label, shape in {
    "in one batch": (1, 1, "why"),
    "in a batch each": (1, RECORDS, "why"),
    "at the greatest depth, with the longest names and reasons": (63, 1, LONG_REASON),
}.items():
    print(label, flush=True)
    with TemporaryDirectory() as folder, Server(folder) as server:
        run(server, *shape)
