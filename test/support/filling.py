"""Puts work into the built server, until its memory is full or by a given amount."""
from contextlib import contextmanager
from tempfile import TemporaryDirectory

from .server import PROGRAM, Server, check
from .shapes import LONG_PAYLOAD
from .workers import at_once


def fill(server, make_steps, producers=1, request=lambda: "GROUP", must_reply=False):
    """Has each producer send steps until it's refused, and returns the steps that were accepted.

    A full server may drop a large request with no reply. That counts as a refusal, unless `must_reply`.
    """
    def produce(_):
        client, accepted = server.connect(), []
        try:
            while (reply := client.send(request(), steps := make_steps())) == "OK":
                accepted += steps
            check(reply, "ERR unavailable")
        except ConnectionError:
            if must_reply:
                raise
        return accepted

    return [step for accepted in at_once(produce, range(producers)) for step in accepted]


def add(server, steps):
    client = server.connect()
    for start in range(0, len(steps), 200):
        check(client.send("GROUP", steps[start:start + 200]), "OK")


@contextmanager
def fresh_server(program=PROGRAM, **settings):
    """A server with the open batch `a`, and another whose job 3 is waiting in the queue `w`."""
    with TemporaryDirectory() as folder, Server(folder, program, **settings) as server:
        check(server.connect().pipeline(["OPEN a 0 top", "OPEN other 0 d", "ADD other w 3 x"]), ["OK"] * 3)
        yield server


@contextmanager
def server_with_payloads(count):
    """The payloads take up room, so that there are fewer jobs to work off."""
    with fresh_server() as server:
        add(server, [f"ADD other unread 1 {LONG_PAYLOAD}"] * count)
        yield server
