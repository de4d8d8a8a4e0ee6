#!/usr/bin/env python3
"""Whatever the built server accepts, it has the memory to deliver, delay, put back and finish."""
from itertools import count, islice

from support.filling import fresh_server
from support.every_state import work_off
from support.server import timed
from support.shapes import Shape

# The jobs and the follow-ups that grow the most.
EXTREMES = [
    Shape.of_sizes(batch_size=500, queue_size=512),
    Shape.of_sizes(batch_size=500, queue_size=512, shares_queue=False),
    Shape.of_sizes(batch_size=12, queue_size=512, shares_queue=False, jobs_per_batch=0),
]

# It takes minutes to work off a server that's full of small jobs, so slow/many_shapes.py has those.
large_shapes = (shape for _ in count() if len((shape := Shape.draw()).steps()) <= 70)

for shape in EXTREMES + list(islice(large_shapes, 3)):
    with fresh_server(STET_MEMORY="32M") as server, timed(shape.label):
        work_off(server, shape)
