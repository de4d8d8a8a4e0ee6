"""Draws the kinds of work that a server may be filled with. Set SEED to draw others."""
import os
import random
from dataclasses import dataclass

from .filling import new_name

chance = random.Random(int(os.environ.get("SEED", 1)))


@dataclass
class Shape:
    """Jobs that are all in one batch, unless `jobs_per_batch` is set. The sizes are in bytes."""
    batch_size: int = 1
    queue_size: int = 1
    shares_queue: bool = True
    jobs_per_batch: int = None
    payload_size: int = 0

    @staticmethod
    def draw():
        return Shape(
            batch_size=draw_size(510),
            queue_size=draw_size(512),
            shares_queue=chance.choice([True, False]),
            jobs_per_batch=chance.choice([None, None, 0, 1, 3]),
            payload_size=chance.choice([0, draw_size(16_384)]),
        )

    def top(self):
        return "t" * (self.batch_size if self.jobs_per_batch is None else 1)

    def steps(self, size=20_000):
        """Returns steps for the open batch `top`, which take roughly `size` bytes of memory."""
        steps, sent = [], 0
        while sent < size:
            more = [self.job(self.top())] if self.jobs_per_batch is None else self.batch()
            steps += more
            sent += sum(len(step) + 100 for step in more)
        return steps

    def batch(self):
        name = f"{self.top()}/{new_name(max(self.batch_size, 12))}"
        jobs = [self.job(name) for _ in range(self.jobs_per_batch)]
        return [f"OPEN {name} 0 {self.queue('s')}", f"ON {name} failure {self.queue('f')}", *jobs]

    def job(self, batch):
        return f"ADD {batch} {self.queue('q')} 9 {'p' * self.payload_size}"

    def queue(self, letter):
        return letter * self.queue_size if self.shares_queue else letter + new_name(self.queue_size - 1)


def draw_size(most):
    """Each order of magnitude is as likely as another."""
    return round(most ** chance.random())
