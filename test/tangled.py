#!/usr/bin/env python3
"""Runs the built program on large parts whose inserts block one another.

Each run takes a few seconds, or else minutes if the whole box is searched for every few inserts.
"""
from functools import partial
from random import Random

import harness
from harness import Shape, draw

run = partial(harness.run, max_seconds=30)


def specks(*, seed):
    rng = Random(seed)
    return Shape(f"specks ({seed=})", (200, 200, 200), lambda u, v, w: rng.random() < 0.01)


def pipe(*, length, width, holes, seed):
    """A square pipe that's open at both ends. This share of its wall is holes."""
    rng, walls = Random(seed), (0, width - 1)
    return Shape(
        f"pipe ({length=}, {width=}, {holes=}, {seed=})",
        (length, width, width),
        lambda u, v, w: (v in walls or w in walls) and rng.random() > holes,
    )


def rail(*, length):
    """A hollow rail, whose pattern is five cubes long."""
    layers = [
        "##### ##### ##### #####".split(),
        "##### ..... ##### #####".split(),
        "..#.. ..... ...#. #####".split(),
        "##### ..... ..... #####".split(),
        "..... #.##. ##.## #####".split(),
    ]
    return Shape(f"rail ({length=})", (length, 4, 5), lambda u, v, w: layers[w][v][u % 5] == "#")


# Each checksum stands for a whole report that's too large to save. They date from when a limit of 0
# still ran the search, so they show that skipping it changes nothing. If a report is meant to
# change, get those in test/reports/ right first, and then copy the new checksum from the failure.
run(draw(specks(seed=1)), "--max-inserts 0").expect_checksum("356122298 55616518")
wide_pipe = draw(pipe(length=10_000, width=10, holes=0.05, seed=1))
run(wide_pipe, "--max-inserts 0").expect_checksum("1841799771 3193806")

# These counts are what rounds of the greedy search come to, if they're given the time.
narrow_pipe = draw(pipe(length=40_000, width=5, holes=0.05, seed=1))
long_rail = draw(rail(length=50_000))
run(wide_pipe).expect_release(most_inserts={"z": 73253, "y": 73038, "x": 16142})
run(narrow_pipe).expect_release(most_inserts={"z": 22595, "y": 22153, "x": 28754})
run(long_rail, "--cores 4").expect_release(most_inserts={"z": 39998, "y": 19998, "x": 0})

# The rest are only timed: a small limit, and other widths and holes, whichever way the part points.
run(wide_pipe, "--max-inserts 2")
for axes, flipped, other_pipe in [
    ("xzy", "", pipe(length=30_000, width=5, holes=0.02, seed=2)),
    ("xzy", "uvw", pipe(length=20_000, width=6, holes=0.15, seed=3)),
    ("yzx", "", pipe(length=15_000, width=7, holes=0.04, seed=4)),
    ("yzx", "uvw", pipe(length=12_000, width=8, holes=0.1, seed=5)),
    ("zxy", "", pipe(length=9_000, width=9, holes=0.03, seed=6)),
    ("zxy", "uvw", pipe(length=5_000, width=12, holes=0.2, seed=7)),
]:
    run(draw(other_pipe, axes=axes, flipped=flipped))
    run(draw(rail(length=30_000), axes=axes, flipped=flipped), "--cores 4")
