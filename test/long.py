#!/usr/bin/env python3
"""Runs the built program on long thin parts that point in each of the six directions.

Each run takes about a second, or else far longer if the work grows with the square of the length.
"""
from functools import partial
from itertools import product

import harness
from harness import Shape, draw

run = partial(harness.run, max_seconds=20)
LENGTH = 360_000


def is_in_pipe(u, v, w):
    """A pipe that's closed at one end, with unevenly spaced holes in its top. The inserts in its
    bore have to leave one behind another, and many a large one is behind a smaller."""
    return u == 0 or v != 1 or w == 0 or (w == 2 and u % 9 not in (1, 3, 6))


def is_in_channel(u, v, w):
    """A channel that's open to one side. One long insert waits for a small one under each tab."""
    is_roof = w == 2 and (v == 1 or (v == 3 and u % 2 == 0))
    return is_roof or u in (0, LENGTH - 1) or v == 0 or w == 0


def is_in_comb(u, v, w):
    """A pipe whose bore is two wide, with holes in its top, and a trough beside it so that the top
    gets the core. The pins go down through one half of the bore, and leave an insert like a comb.
    """
    is_roof = w == 2 and (v == 2 or (v == 1 and u % 2 == 0))
    return is_roof or u == 0 or w == 0 or v in (0, 3, 5) or (v == 4 and u == LENGTH - 1)


pipe = Shape("pipe", (LENGTH, 3, 3), is_in_pipe)
channel = Shape("channel", (LENGTH, 4, 3), is_in_channel)
comb = Shape("comb", (LENGTH, 6, 3), is_in_comb)

for axes, flipped in product(["xyz", "yzx", "zxy"], ["", "uv"]):
    upward = axes[2]
    for shape, inserts in [(pipe, LENGTH // 3), (channel, LENGTH // 2)]:
        # A run with a limit does the unlimited search first, so this times both.
        drawing = draw(shape, axes=axes, flipped=flipped)
        report = run(drawing, f"--axis {upward} --max-inserts {inserts}")
        report.expect_line(f"{upward} .* {inserts} +0  releases with inserts")

report = run(draw(comb), "--axis y --cores 1 --max-inserts 1")
report.expect_line("y .* 1 +1 +0  releases with inserts")

# Once the small inserts under the channel's tabs are filled, the long one can't leave.
report = run(draw(channel), "--axis z --min-insert-size 2")
report.expect_line("z +539997 +539997 +0 +539997  needs filling")
