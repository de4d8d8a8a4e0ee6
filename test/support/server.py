"""Starts the built server and talks to it. The test runner sets PROGRAM and PORT."""
import os
import socket
import subprocess
import time
from collections import namedtuple
from contextlib import contextmanager

PORT = int(os.environ["PORT"])

Job = namedtuple("Job", "receipt kind batch payload")


def check(actual, expected):
    assert actual == expected, f"expected {expected!r:.300}, got {actual!r:.300}"


@contextmanager
def timed(name):
    start = time.monotonic()
    yield
    print(f"{name}: {time.monotonic() - start:.2f} s", flush=True)


class Server:
    def __init__(self, folder="data", **settings):
        self.folder = folder
        self.settings = settings

    def __enter__(self):
        self.start()
        return self

    def __exit__(self, failure, *_):
        if failure:
            self.kill()
        else:
            self.process.terminate()
            check(self.process.wait(30), 0)

    def start(self):
        command = [os.environ["PROGRAM"], "--listen", f"127.0.0.1:{PORT}", "--data", self.folder]
        self.process = subprocess.Popen(command, stdout=subprocess.PIPE, env=os.environ | self.settings)
        check(self.process.stdout.readline().decode(), f"listening on 127.0.0.1:{PORT}\n")

    def kill(self):
        self.process.kill()
        self.process.wait()

    def connect(self):
        return Client()


class Client:
    def __init__(self):
        self.socket = socket.create_connection(("127.0.0.1", PORT), timeout=120)
        self.replies = self.socket.makefile("r", encoding="utf-8")

    def send(self, request, steps=None):
        lines = [request] if steps is None else [f"{request} {len(steps)}", *steps]
        self.socket.sendall("".join(f"{line}\n" for line in lines).encode())
        reply = self.replies.readline()
        if not reply.endswith("\n"):
            raise ConnectionError("the server closed the connection")
        return reply[:-1]

    def take(self, queue, lease=600, wait=0):
        reply = self.send(f"TAKE {queue} {lease} {wait}")
        if reply == "NONE":
            return None
        check(reply[:4], "JOB ")
        _, number, attempt, kind, batch, payload = reply.split(" ", 5)
        return Job(f"{number} {attempt}", kind, batch, payload)

    def status(self, batch):
        _, stage, *counts = self.send(f"STATUS {batch}").split(" ")
        pairs = (count.split("=") for count in counts)
        return {"stage": stage} | {name: int(value) for name, value in pairs}
