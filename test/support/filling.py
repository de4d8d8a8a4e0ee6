"""Fills the built server's memory, from many connections at once."""
import hashlib
from contextlib import contextmanager, suppress
from itertools import count
from tempfile import TemporaryDirectory

from .server import PROGRAM, Server, check
from .workers import at_once

numbers = count()


def new_name(size):
    """Returns hex digits that have nothing in common with the other names, so they can't be packed."""
    return (hashlib.sha256(str(next(numbers)).encode()).hexdigest() * 8)[:size]


@contextmanager
def fresh_server(program=PROGRAM, **settings):
    """A server with the open batch `a`, and another whose job 3 is waiting in the queue `w`."""
    with TemporaryDirectory() as folder, Server(folder, program, **settings) as server:
        check(server.connect().pipeline(["OPEN a 0 top", "OPEN other 0 d", "ADD other w 3 x"]), ["OK"] * 3)
        yield server


def fill(server, make_steps, producers=1, request=lambda: "GROUP"):
    """Has each producer send steps until it's refused, and returns the steps that were accepted."""
    def produce(_):
        client, accepted = server.connect(), []
        with suppress(ConnectionError):  # A full server may drop a large request with no reply.
            while (reply := client.send(request(), steps := make_steps())) == "OK":
                accepted += steps
            check(reply, "ERR unavailable")
        return accepted

    return [step for accepted in at_once(produce, range(producers)) for step in accepted]


def add(server, steps):
    client = server.connect()
    for start in range(0, len(steps), 200):
        check(client.send("GROUP", steps[start:start + 200]), "OK")


@contextmanager
def server_with_payloads(count):
    """The payloads take up room, so that there are fewer jobs to work off."""
    with fresh_server() as server:
        add(server, [f"ADD other unread 1 {'p' * 16_384}"] * count)
        yield server
