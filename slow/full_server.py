#!/usr/bin/env python3
"""Works off the largest backlogs that 64 MB holds. Each case takes a minute or two.

    stet build && PROGRAM=tmp/main PORT=7000 slow/full_server.py [CASE...]
"""
import sys
from pathlib import Path

sys.path.append(str(Path(__file__).parent.parent / "test"))
from support.filling import at_once, fill, fresh_server
from support.server import check, timed


def small_jobs():
    return ["ADD a q 3"] * 1_000


def many_producers():
    def work(_):
        client, delayed = server.connect(), 0
        while job := client.take("q", lease=6_000):
            check(client.send(f"RETRY {job.receipt} 3600"), "OK retry")
            delayed += 1
        return delayed

    with fresh_server(STET_MEMORY="64M") as server:
        jobs = len(fill(server, small_jobs, producers=100))
        check(sum(at_once(work, 32)), jobs)


for case in [many_producers]:
    if case.__name__ in sys.argv[1:] or not sys.argv[1:]:
        with timed(case.__name__):
            case()
