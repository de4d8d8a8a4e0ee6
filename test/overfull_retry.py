#!/usr/bin/env python3
"""RETRY may be refused in a folder that holds more than the server would accept, and in no other."""
from support.filling import add, delay_or_finish, fill, fresh_server, send_all, server_with_payloads, take_each
from support.server import check, timed
from support.shapes import chance

# This is written with plenty of memory, and then takes about 70% of what it's opened with.
with server_with_payloads(870) as server, timed("jobs that are delayed"):
    add(server, ["ADD a q 3"] * 120_000)
    server.restart(STET_MEMORY="32M")
    delayed, finished = delay_or_finish(server, "q", lambda: chance.randint(1_800, 604_800), workers=16)
    status = server.connect().status("a")
    check((delayed + finished, status["waiting"], status["succeeded"]), (120_000, delayed, finished))

# Work that the server accepted is never refused a delay, though here the connections leave memory short.
with fresh_server(STET_MEMORY="32M") as server, timed("jobs that were accepted"):
    jobs = len(fill(server, lambda: [f"ADD a q 3 {'p' * 1_000}"] * 100))
    receipts = take_each(server, ["q"] * jobs, workers=16)
    server.restart(STET_MEMORY="32M")
    idle = [server.connect() for _ in range(500)]
    check({client.status("a")["running"] for client in idle}, {jobs})
    check(set(send_all(server, [f"RETRY {receipt} 3600" for receipt in receipts[:5_000]], workers=4)), {"OK retry"})
