"""Fills the built server's memory, from many connections at once."""
import hashlib
from concurrent.futures import ThreadPoolExecutor
from contextlib import contextmanager, suppress
from itertools import count
from tempfile import TemporaryDirectory

from .server import PROGRAM, Server, check

numbers = count()


def new_name(size):
    """Returns hex digits that have nothing in common with the other names, so they can't be packed."""
    return (hashlib.sha256(str(next(numbers)).encode()).hexdigest() * 8)[:size]


@contextmanager
def fresh_server(program=PROGRAM, **settings):
    """A server with the open batch `a`, and another whose job 3 is waiting in the queue `w`."""
    with TemporaryDirectory() as folder, Server(folder, program, **settings) as server:
        check(server.connect().pipeline(["OPEN a 0 top", "OPEN other 0 d", "ADD other w 3 x"]), ["OK"] * 3)
        yield server


def at_once(work, times):
    with ThreadPoolExecutor(times) as pool:
        return list(pool.map(work, range(times)))


def fill(server, make_steps, producers=1, request=lambda: "GROUP"):
    """Has each producer send steps until it's refused, and returns the steps that were accepted."""
    def produce(_):
        client, accepted = server.connect(), []
        with suppress(ConnectionError):  # A full server may drop a large request with no reply.
            while (reply := client.send(request(), steps := make_steps())) == "OK":
                accepted += steps
            check(reply, "ERR unavailable")
        return accepted

    return [step for accepted in at_once(produce, producers) for step in accepted]


def send_all(server, requests, workers=32):
    """Shares requests among workers, and returns the replies in the same order."""
    replies = [None] * len(requests)

    def work(worker):
        client = server.connect()
        for start in range(worker * 20, len(requests), workers * 20):
            replies[start:start + 20] = client.pipeline(requests[start:start + 20])

    at_once(work, workers)
    return replies


def take_each(server, queues, lease=lambda: 600, workers=32):
    """Takes a job from each of these queues, and returns their receipts."""
    replies = send_all(server, [f"TAKE {queue} {lease()}" for queue in queues], workers)
    for reply in replies:
        assert reply.startswith("JOB "), f"expected a job, got {reply!r}"
    return [" ".join(reply.split(" ")[1:3]) for reply in replies]


def delay_or_finish(server, queue, delay=lambda: 3_600, workers=32):
    """Has workers delay each job of a queue, or ACK it if that's refused. Returns how many of each."""
    def work(_):
        client, delayed, finished = server.connect(), 0, 0
        while job := client.take(queue):
            if (reply := client.send(f"RETRY {job.receipt} {delay()}")) == "OK retry":
                delayed += 1
                continue
            check(reply, "ERR unavailable")
            client = server.connect()
            check(client.send(f"ACK {job.receipt}"), "OK")
            finished += 1
        return delayed, finished

    return [sum(counts) for counts in zip(*at_once(work, workers))]


def add(server, steps):
    client = server.connect()
    for start in range(0, len(steps), 200):
        check(client.send("GROUP", steps[start:start + 200]), "OK")


@contextmanager
def server_with_payloads(count):
    """The payloads take up room, so that there are fewer jobs to work off."""
    with fresh_server() as server:
        add(server, [f"ADD other unread 1 {'p' * 16_384}"] * count)
        yield server
