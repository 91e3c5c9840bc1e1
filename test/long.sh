#!/bin/sh
# Runs the built program, $PROGRAM, on long thin parts. Each takes about a second, or else far
# longer if the work grows with the square of the length.
set -eu

# A square pipe along x, with holes in its top that are unevenly spaced.
awk 'BEGIN {
  for (z = 0; z < 3; z++) {
    for (y = 0; y < 3; y++) {
      for (x = 0; x < 100000; x++) {
        is_hole = z == 2 && (x % 9 == 1 || x % 9 == 3 || x % 9 == 6)
        printf "%s", (y == 1 && (z == 1 || is_hole)) ? "." : "#"
      }
      print ""
    }
    print ""
  }
}' > pipe
timeout 20 "$PROGRAM" pipe --axis z > out || { echo "pipe: exit code $?"; exit 1; }
grep -qE '^z +66667 +66667 +33334 +0  releases with inserts$' out || { head -n 6 out; exit 1; }
