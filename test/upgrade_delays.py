#!/usr/bin/env python3
"""Opens a data folder from before there were delays. The build that wrote it was sent:

    OPEN night 0 done
    ON night failure alerts oh no
    OPEN night/users 0 parts
    ADD night/users w 1 failed earlier
    ADD night w 3 running
    ADD night w 3 tried once
    ADD night w 2 waiting
    SEAL night/users
    SEAL night
    TAKE w 60
    FAIL 3 1 why
    TAKE w 1
    TAKE w 60
    FAIL 5 1
"""
import subprocess
from pathlib import Path

from support.server import Server, check

subprocess.run(["tar", "-xzf", Path(__file__).parent / "support/before_delays.tar.gz"], check=True)

with Server() as server:
    client = server.connect()
    check(list(client.records("night")), [("night/users", "3", "w", "1", "-", "failed earlier", "fail why")])
    check(client.send("TAKE parts 60"), "JOB 2 1 failure night/users ")
    check(client.send("TAKE w 60"), "JOB 6 1 work night waiting")
    check(client.send("TAKE w 60"), "JOB 5 2 work night tried once")

    # Job 4's lease has run out, unless this machine's clock is behind.
    assert client.send("EXTEND 4 1 1") in ["ERR stale", "OK"]
    check(client.send("TAKE w 60 30"), "JOB 4 2 work night running")

    check(client.pipeline(["ACK 4 2", "ACK 6 1", "RETRY 5 2 1"]), ["OK", "OK", "OK retry"])
    check(client.send("TAKE w 60 30"), "JOB 5 3 work night tried once")
    check(client.send("ACK 5 3"), "OK")
    check(client.send("TAKE alerts 60"), "JOB 1 1 failure night oh no")
