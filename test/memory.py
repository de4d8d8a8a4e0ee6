#!/usr/bin/env python3
"""Fills the built server's memory, and then clears it."""
from itertools import count

from support.server import Server, check

with Server(STET_MEMORY="64M") as server:
    client = server.connect()
    check(client.send("OPEN runaway 0 cleanup"), "OK")
    for number in count():
        if client.send("GROUP", [f"OPEN runaway/{number}-{part} 0 parts" for part in range(200)]) != "OK":
            break

    check(server.connect().send("CANCEL runaway"), "OK")
