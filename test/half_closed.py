#!/usr/bin/env python3
"""A waiting worker that closes its sending side is disconnected, and its later requests aren't run."""
import socket
import time

from support.server import Server, check

with Server() as server:
    worker = server.connect()
    worker.socket.sendall(b"TAKE q 60 30\nOPEN late 0 done\n")
    time.sleep(0.5)
    worker.socket.shutdown(socket.SHUT_WR)
    worker.socket.settimeout(10)
    check(worker.replies.read(), "")
    check(server.connect().send("LIST /"), "OK 0")
