#!/usr/bin/env python3
"""Runs the built program on drawings of a million cubes."""
from functools import partial

import harness
from harness import Shape, draw

run = partial(harness.run, max_seconds=60)

# A hollow cube, whose 98 x 98 x 98 inside has to be filled, with cores or without.
hollow = draw(Shape("hollow", (100, 100, 100), lambda *cube: 0 in cube or 99 in cube))
run(hollow).expect_line("Fill 941,192 cubes:")
run(hollow, "--cores 4").expect_line("Fill 941,192 cubes:")

# A lattice of bars, which takes thousands of inserts. A limit mustn't make that slow.
lattice = draw(Shape("lattice", (101, 101, 101), lambda u, v, w: u % 2 + v % 2 + w % 2 <= 1))
run(lattice).expect_line("z +255000 +255000 +255000 +0  releases with inserts")
run(lattice, "--max-inserts 200000").expect_line("z +255000 +255000 +200000 +55000  needs filling")

# Each of those inserts is a single cube.
run(lattice, "--min-insert-size 2").expect_line("z +255000 +255000 +0 +255000  needs filling")

# Every side has to try both lengths of pin.
run(lattice, "--cores 4").expect_line("z +255000 +255000 +4 +245000 +0  releases with inserts")
