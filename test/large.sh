#!/bin/sh
# Runs the built program, $PROGRAM, on drawings of a million cubes.
set -eu

# Draws a cube of this size, which is solid where an awk condition on x, y and z holds.
draw() {
  awk -v n="$1" "BEGIN {
    for (z = 0; z < n; z++) {
      for (y = 0; y < n; y++) {
        for (x = 0; x < n; x++) printf \"%s\", ($2) ? \"#\" : \".\"
        print \"\"
      }
      print \"\"
    }
  }"
}

expect_line() {
  grep -qE -- "$1" out || { echo "expected '$1', but got: $(head -n 6 out)"; exit 1; }
}

# A hollow cube, whose 98 x 98 x 98 inside has to be filled.
draw 100 'x % 99 == 0 || y % 99 == 0 || z % 99 == 0' > hollow
timeout 60 "$PROGRAM" hollow > out
expect_line '^Fill 941,192 cubes:$'

# A lattice of bars, which takes thousands of inserts. A limit mustn't make that slow.
draw 101 '(x % 2 == 0) + (y % 2 == 0) + (z % 2 == 0) >= 2' > lattice
timeout 60 "$PROGRAM" lattice > out
expect_line '^z +255000 +255000 +255000 +0  releases with inserts$'
timeout 60 "$PROGRAM" lattice --max-inserts 200000 > out
expect_line '^z +255000 +255000 +200000 +55000  needs filling$'

# Each of those inserts is a single cube.
timeout 60 "$PROGRAM" lattice --min-insert-size 2 > out
expect_line '^z +255000 +255000 +0 +255000  needs filling$'

# Cores fill the same hollow. In the lattice, every side has to try both lengths of pin.
timeout 60 "$PROGRAM" hollow --cores 4 > out
expect_line '^Fill 941,192 cubes:$'
timeout 60 "$PROGRAM" lattice --cores 4 > out
expect_line '^z +255000 +255000 +4 +245000 +0  releases with inserts$'
