#!/usr/bin/env python3
"""RETRY may be refused in a folder that holds more than the server would accept, and in no other."""
from support.filling import add, fill, fresh_server, server_with_payloads
from support.server import check, timed
from support.shapes import chance
from support.workers import delay_or_finish, drain, send_all, take_each

# This is written with plenty of memory, and then takes about 70% of what it's opened with.
with server_with_payloads(870) as server, timed("jobs that are delayed"):
    add(server, ["ADD a q 3"] * 120_000)
    server.restart(STET_MEMORY="32M")
    answer = delay_or_finish(lambda: chance.randint(1_800, 604_800))
    replies = drain(server, "q", answer, workers=16, lease=600, at_a_time=1)
    delayed, finished = replies["OK retry"], replies["OK"]
    status = server.connect().status("a")
    check((delayed + finished, status["waiting"], status["succeeded"]), (120_000, delayed, finished))

# Work that the server accepted is never refused a delay, though here the connections leave memory short.
with fresh_server(STET_MEMORY="32M") as server, timed("jobs that were accepted"):
    jobs = len(fill(server, lambda: [f"ADD a q 3 {'p' * 1_000}"] * 100))
    receipts = take_each(server, ["q"] * jobs, workers=16)
    server.restart(STET_MEMORY="32M")
    idle = [server.connect() for _ in range(500)]
    check({client.status("a")["running"] for client in idle}, {jobs})
    check(set(send_all(server, [f"RETRY {receipt} 3600" for receipt in receipts[:5_000]], workers=4)), {"OK retry"})
