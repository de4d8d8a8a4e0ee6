"""Fills the built server with one shape of work, and takes all of it through every state, in any order."""
import time

from .filling import fill
from .server import check
from .shapes import chance
from .workers import send_all, take_each

WORKERS = 16


def far_off():
    return chance.randint(1_800, 604_800)


def shuffled(items):
    return chance.sample(items, len(items))


def take(server, queues):
    return take_each(server, shuffled(queues), far_off, WORKERS)


def answer(server, receipts, request, reply="OK retry"):
    requests = [request(receipt) for receipt in shuffled(receipts)]
    check(set(send_all(server, requests, WORKERS)) - {reply}, set())


def work_off(server, shape):
    top, client = shape.top, server.connect()
    check(client.send(f"OPEN {top} 0 done"), "OK")

    # A job that's running may be smaller than it was, which would let more in.
    queues, follow_up_queues, receipts = [], [], []
    while steps := [step.split(" ") for step in fill(server, shape.steps)]:
        added = [words[2] for words in steps if words[0] == "ADD"]
        receipts += take(server, added)
        queues += added
        follow_up_queues += [words[3] for words in steps if words[0] == "ON"]

    # Every job goes back to its queue, a third each by FAIL, its lease's end and its delay's end.
    answer(server, receipts[0::3], lambda receipt: f"FAIL {receipt}")
    answer(server, receipts[1::3], lambda receipt: f"EXTEND {receipt} 1", "OK")
    answer(server, receipts[2::3], lambda receipt: f"RETRY {receipt} 1")
    check(client.send(f"RETRY {client.take('w').receipt} 1"), "OK retry")
    check(client.send("TAKE w 600 30"), "JOB 3 2 work other x")
    deadline = time.monotonic() + 30
    while client.status(top)["running"] > 0:
        assert time.monotonic() < deadline, "the leases have stopped ending"
        time.sleep(0.1)

    answer(server, take(server, queues), lambda receipt: f"RETRY {receipt} {far_off()}")
    check(client.send(f"CANCEL {top}"), "OK")
    assert client.take("done", wait=60), "the cancellation is stuck"
    answer(server, take(server, follow_up_queues), lambda receipt: f"FAIL {receipt}")
