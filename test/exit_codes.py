#!/usr/bin/env python3
"""A second server that can't start says why by its exit code, and doesn't disturb the first."""
import subprocess

from support.server import PORT, PROGRAM, Server, check


def exit_code(*options):
    return subprocess.run([PROGRAM, *options], timeout=60).returncode


with Server(folder="data") as server:
    check(exit_code(), 2)
    check(exit_code("--listen", f"127.0.0.1:{PORT + 1}", "--data", "data"), 3)
    check(exit_code("--listen", f"127.0.0.1:{PORT}", "--data", "other"), 1)
    check(server.connect().send("LIST /"), "OK 0")
