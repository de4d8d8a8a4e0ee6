"""Talks to the built server from many connections at once."""
from collections import Counter
from concurrent.futures import ThreadPoolExecutor

from .server import check


def at_once(work, items):
    """Calls `work` with each item, in a thread of its own, and returns the results in order."""
    with ThreadPoolExecutor(len(items)) as pool:
        return list(pool.map(work, items))


def send_all(server, requests, workers=32):
    """Shares requests among workers, and returns the replies in the same order."""
    replies = [None] * len(requests)

    def work(worker):
        client = server.connect()
        for start in range(worker * 20, len(requests), workers * 20):
            replies[start:start + 20] = client.pipeline(requests[start:start + 20])

    at_once(work, range(workers))
    return replies


def receipt_of(reply):
    assert reply.startswith("JOB "), f"expected a job, got {reply!r}"
    return " ".join(reply.split(" ")[1:3])


def take_each(server, queues, lease=lambda: 600, workers=32):
    """Takes a job from each of these queues, and returns their receipts."""
    replies = send_all(server, [f"TAKE {queue} {lease()}" for queue in queues], workers)
    return [receipt_of(reply) for reply in replies]


def drain(server, queue, answer, workers=32, lease=6_000, at_a_time=20):
    """Has workers take jobs until a queue is empty, and counts each reply that their answers got.

    `answer` is given a worker's client and the receipts that it has just taken, and returns the replies.
    """
    def work(_):
        client, replies = server.connect(), Counter()
        takes = [f"TAKE {queue} {lease}"] * at_a_time
        while receipts := [receipt_of(reply) for reply in client.pipeline(takes) if reply != "NONE"]:
            replies.update(answer(client, receipts))
        return replies

    return sum(at_once(work, range(workers)), Counter())


# These make answers for `drain`.

def fail_for(reason):
    return lambda client, receipts: client.pipeline([f"FAIL {receipt} {reason}" for receipt in receipts])


def delay_by(delay):
    return lambda client, receipts: client.pipeline([f"RETRY {receipt} {delay()}" for receipt in receipts])


def delay_or_finish(delay):
    """If a RETRY is refused, the worker sends ACK instead. Use this with `at_a_time=1`."""
    def answer(client, receipts):
        [receipt] = receipts
        if (reply := client.send(f"RETRY {receipt} {delay()}")) == "OK retry":
            return [reply]
        check(reply, "ERR unavailable")
        client.reconnect()
        check(client.send(f"ACK {receipt}"), "OK")
        return ["OK"]

    return answer
