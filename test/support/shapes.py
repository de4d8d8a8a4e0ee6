"""The kinds of work that a server may be filled with. Set SEED to draw others."""
import hashlib
import os
import random
from dataclasses import dataclass, field
from itertools import count
from typing import Iterator

LONG_NAME, LONG_QUEUE, LONG_PAYLOAD, LONG_REASON = "n" * 500, "q" * 512, "p" * 16_384, "r" * 1_024

chance = random.Random(int(os.environ.get("SEED", 1)))
numbers = count()


def new_name(size):
    """Returns hex digits that have nothing in common with the other names, so they can't be packed."""
    return (hashlib.sha256(str(next(numbers)).encode()).hexdigest() * 8)[:size]


def new_names(size):
    return map(lambda _: new_name(size), count())


class NewName:
    def __format__(self, size):
        return new_name(int(size))


@dataclass
class Shape:
    """Steps that are repeated to fill the open batch `top`.

    In the template, `{top}` is that batch, `{nested}` is a new batch in it for each repeat, and
    `{new:12}` is a new name of 12 bytes. The nested batches are numbered, unless `nested_names` is set.
    """
    label: str
    top: str
    template: list
    nested_names: Iterator = field(default_factory=count)

    def repeat(self, times):
        names = [f"{self.top}/{next(self.nested_names)}" for _ in range(times)]
        return [step.format(top=self.top, nested=name, new=NewName()) for name in names for step in self.template]

    def steps(self, size=20_000):
        """Repeats the template until its steps would take roughly `size` bytes of memory."""
        steps, sent = [], 0
        while sent < size:
            more = self.repeat(1)
            steps += more
            sent += sum(len(step) + 100 for step in more)
        return steps

    @staticmethod
    def of_sizes(batch_size=1, queue_size=1, shares_queue=True, jobs_per_batch=None, payload_size=0):
        """Jobs that are all in one batch, unless `jobs_per_batch` is set. The sizes are in bytes."""
        def queue(letter):
            return letter * queue_size if shares_queue else f"{letter}{{new:{queue_size - 1}}}"

        label = f"{batch_size=}, {queue_size=}, {shares_queue=}, {jobs_per_batch=}, {payload_size=}"
        job = f"{queue('q')} 9 {'p' * payload_size}"
        if jobs_per_batch is None:
            return Shape(label, "t" * batch_size, [f"ADD {{top}} {job}"])

        batch = [f"OPEN {{nested}} 0 {queue('s')}", f"ON {{nested}} failure {queue('f')}"]
        return Shape(label, "t", batch + [f"ADD {{nested}} {job}"] * jobs_per_batch, new_names(max(batch_size, 12)))

    @staticmethod
    def draw():
        return Shape.of_sizes(
            batch_size=draw_size(510),
            queue_size=draw_size(512),
            shares_queue=chance.choice([True, False]),
            jobs_per_batch=chance.choice([None, None, 0, 1, 3]),
            payload_size=chance.choice([0, draw_size(16_384)]),
        )


def draw_size(most):
    """Each order of magnitude is as likely as another."""
    return round(most ** chance.random())
