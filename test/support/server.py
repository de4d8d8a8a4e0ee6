"""Starts the built server and talks to it. The test runner sets PROGRAM and PORT."""
import os
import socket
import subprocess
import time
from collections import namedtuple
from contextlib import contextmanager

PROGRAM = os.environ["PROGRAM"]
PORT = int(os.environ["PORT"])

Job = namedtuple("Job", "receipt kind batch payload")
Record = namedtuple("Record", "batch id queue tries copy payload cause")


def check(actual, expected):
    assert actual == expected, f"expected {expected!r:.300}, got {actual!r:.300}"


@contextmanager
def timed(name):
    start = time.monotonic()
    yield
    print(f"{name}: {time.monotonic() - start:.2f} s", flush=True)


class Server:
    def __init__(self, folder="data", program=PROGRAM, **settings):
        self.folder = folder
        self.program = program
        self.settings = settings

    def __enter__(self):
        self.start()
        return self

    def __exit__(self, failure, *_):
        if failure:
            self.kill()
        else:
            self.stop()

    def start(self):
        command = [self.program, "--listen", f"127.0.0.1:{PORT}", "--data", self.folder]
        self.process = subprocess.Popen(command, stdout=subprocess.PIPE, env=os.environ | self.settings)
        check(self.process.stdout.readline().decode(), f"listening on 127.0.0.1:{PORT}\n")

    def stop(self):
        self.process.terminate()
        check(self.process.wait(30), 0)

    def restart(self, **settings):
        """Starts the build that's being tested on the same folder, with these settings."""
        self.stop()
        self.program, self.settings = PROGRAM, settings
        self.start()

    def kill(self):
        self.process.kill()
        self.process.wait()

    def connect(self):
        return Client()


class Client:
    def __init__(self):
        self.reconnect()

    def reconnect(self):
        self.socket = socket.create_connection(("127.0.0.1", PORT), timeout=120)
        self.replies = self.socket.makefile("r", encoding="utf-8")

    def send(self, request, steps=None):
        lines = [request] if steps is None else [f"{request} {len(steps)}", *steps]
        self.socket.sendall("".join(f"{line}\n" for line in lines).encode())
        reply = self.replies.readline()
        if not reply.endswith("\n"):
            raise ConnectionError("the server closed the connection")
        return reply[:-1]

    def take(self, queue, lease=600, wait=0):
        reply = self.send(f"TAKE {queue} {lease} {wait}")
        if reply == "NONE":
            return None
        check(reply[:4], "JOB ")
        _, number, attempt, kind, batch, payload = reply.split(" ", 5)
        return Job(f"{number} {attempt}", kind, batch, payload)

    def status(self, batch):
        _, stage, *counts = self.send(f"STATUS {batch}").split(" ")
        pairs = (count.split("=") for count in counts)
        return {"stage": stage} | {name: int(value) for name, value in pairs}

    def pipeline(self, requests):
        """Sends requests without waiting. There have to be few enough to fit the socket's buffers."""
        self.socket.sendall("".join(f"{line}\n" for line in requests).encode())
        return [self.replies.readline()[:-1] for _ in requests]

    def records(self, batch):
        """Yields each record that FAILED lists, on all of its pages."""
        cursor = ""
        while (reply := self.send(f"FAILED {batch}{cursor}")) != "OK 0":
            check(reply[:3], "OK ")
            for _ in range(int(reply[3:])):
                record = Record(*self.replies.readline()[:-1].split(" ", 5), self.replies.readline()[:-1])
                yield record
            cursor = f" {record.batch} {record.id}"
