#!/usr/bin/env python3
"""Opens a data folder from before there were records. The build that wrote it was sent:

    OPEN night 0 done
    ON night failure alerts oh no
    OPEN night/users 0 parts
    ADD night/users w 1 failed earlier
    ADD night w 1 running
    ADD night w 2 waiting
    SEAL night/users
    SEAL night
    TAKE w 60
    FAIL 3 1
    TAKE w 5
"""
import subprocess
from pathlib import Path

from support.server import Server, check

subprocess.run(["tar", "-xzf", Path(__file__).parent / "support/before_records.tar.gz"], check=True)

with Server() as server:
    client = server.connect()
    check(client.status("night/users")["failed"], 1)
    check(client.send("FAILED night/users"), "OK 0")
    check(client.send("TAKE parts 60"), "JOB 2 1 failure night/users ")

    for attempt, reply in [(1, "OK retry"), (2, "OK failed")]:
        check(client.send("TAKE w 60"), f"JOB 5 {attempt} work night waiting")
        check(client.send(f"FAIL 5 {attempt} why"), reply)

    # Job 4's lease has run out, unless this machine's clock is behind.
    assert client.send("EXTEND 4 1 1") in ["ERR gone", "OK"]
    check(client.send("TAKE alerts 60 30"), "JOB 1 1 failure night oh no")
    check(client.status("night")["failed"], 3)

    check(client.send("GROUP", ["OPEN morning 0 done", "RERUN night morning"]), "OK")
    check(list(client.records("night")), [
        ("night", "4", "w", "1", "7", "running", "expired"),
        ("night", "5", "w", "2", "8", "waiting", "fail why"),
    ])
