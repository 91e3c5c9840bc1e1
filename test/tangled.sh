#!/bin/sh
# Runs the built program, $PROGRAM, on large parts whose inserts block one another. Each run takes a
# few seconds at most, or else minutes if the whole box is searched again for every few inserts.
set -eu

# A part runs along u, with v across it and w upward. This says which of those x, y and z are.
axes='u, v, w'
is_mirrored=0
seed=1

# Takes the three lengths, and a Python condition on u, v and w for where the part is solid.
draw() {
  python3 - > part <<END
from random import random, seed
seed($seed)
u, v, w = (range(length)[::-1 if $is_mirrored else 1] for length in ($1, $2, $3))
xs, ys, zs = $axes
is_solid = lambda $axes: $4
for z in zs:
    for y in ys:
        print("".join("#" if is_solid(x, y, z) else "." for x in xs))
    print()
END
}

# Takes a length, a width and the share of the wall that's holes. The pipe is open at both ends.
draw_pipe() {
  name="pipe $*"
  draw "$1" "$2" "$2" "(v in (0, $2 - 1) or w in (0, $2 - 1)) and random() > $3"
}

# Takes a length. The rail is hollow, and its pattern is five cubes long.
draw_rail() {
  name="rail $1"
  draw "$1" 4 5 '["##### ##### ##### #####",
                  "##### ..... ##### #####",
                  "..#.. ..... ...#. #####",
                  "##### ..... ..... #####",
                  "..... #.##. ##.## #####"][w][6 * v + u % 5] == "#"'
}

fail() {
  echo "$1, for the $name with axes $axes, mirrored $is_mirrored and seed $seed"
  head -n 6 out
  exit 1
}

run() {
  timeout 30 "$PROGRAM" part "$@" > out || fail "exit code $? with options '$*'"
}

expect_checksum() {
  [ "$(cksum < out)" = "$1" ] || fail 'wrong report'
}

# Takes the most inserts that z, y and x may have. None of them may need filling.
expect_inserts() {
  awk -v limits="$*" 'BEGIN { split(limits, most) }
    NR >= 4 && NR <= 6 && /releases with/ && $(NF - 4) <= most[NR - 3] + 0 { good++ }
    END { exit good != 3 }' out || fail 'wrong plans'
}

name=specks
draw 200 200 200 'random() < .01'
run --max-inserts 0
expect_checksum '356122298 55616518'

draw_pipe 10000 10 .05
run --max-inserts 0
expect_checksum '1841799771 3193806'
run --max-inserts 2

# These counts are what rounds of the greedy search come to, if they're given the time.
run
expect_inserts 73253 73038 16142

draw_pipe 40000 5 .05
run
expect_inserts 22595 22153 28754

draw_rail 50000
run --cores 4
expect_inserts 39998 19998 0

# The same goes for other widths and holes, whichever way the part points.
set -- '30000 5 .02' '20000 6 .15' '15000 7 .04' '12000 8 .1' '9000 9 .03' '5000 12 .2'
for axes in 'u, w, v' 'w, u, v' 'v, w, u'; do
  for is_mirrored in 0 1; do
    seed=$((seed + 1))
    draw_pipe $1
    shift
    run
    draw_rail 30000
    run --cores 4
  done
done
