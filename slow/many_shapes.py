#!/usr/bin/env python3
"""Does what test/every_state_when_full.py does, with the smallest jobs and more shapes. It takes about ten minutes.

    stet build && PROGRAM=tmp/main PORT=7000 SEED=2 slow/many_shapes.py
"""
import sys
from pathlib import Path

sys.path.append(str(Path(__file__).parent.parent / "test"))
from support.filling import fresh_server
from support.every_state import work_off
from support.server import timed
from support.shapes import Shape

SMALLEST = [Shape.of_sizes(), Shape.of_sizes(batch_size=15), Shape.of_sizes(queue_size=15, shares_queue=False)]

for shape in SMALLEST + [Shape.draw() for _ in range(8)]:
    with fresh_server(STET_MEMORY="64M") as server, timed(shape.label):
        work_off(server, shape)
