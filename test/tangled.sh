#!/bin/sh
# Runs the built program, $PROGRAM, on large parts whose inserts block one another. Each run takes a
# few seconds at most, or else minutes if the whole box is searched again for every few inserts.
set -eu

# Takes the three lengths, and a Python condition on x, y and z for where the part is solid.
draw() {
  python3 - > part <<END
from random import random, seed
seed(1)
for z in range($3):
    for y in range($2):
        print("".join("#" if $4 else "." for x in range($1)))
    print()
END
}

# Takes a length and a width. The pipe is open at both ends, and has holes in 5% of its wall.
draw_pipe() {
  draw "$1" "$2" "$2" "(y in (0, $2 - 1) or z in (0, $2 - 1)) and random() > .05"
}

# Takes a length. The rail is hollow, and its pattern is five cubes long.
draw_rail() {
  draw "$1" 4 5 '["##### ##### ##### #####",
                  "##### ..... ##### #####",
                  "..#.. ..... ...#. #####",
                  "##### ..... ..... #####",
                  "..... #.##. ##.## #####"][z][6 * y + x % 5] == "#"'
}

run() {
  timeout 30 "$PROGRAM" part "$@" > out || { echo "exit code $? for the $name, with: $*"; exit 1; }
}

expect_checksum() {
  [ "$(cksum < out)" = "$1" ] || { echo "wrong report for the $name"; head -n 6 out; exit 1; }
}

# Takes the most inserts that z, y and x may have. None of them may need filling.
expect_inserts() {
  awk -v limits="$*" 'BEGIN { split(limits, most) }
    NR >= 4 && NR <= 6 && /releases with/ && $(NF - 4) <= most[NR - 3] + 0 { good++ }
    END { exit good != 3 }' out || { echo "wrong plans for the $name"; head -n 6 out; exit 1; }
}

name=specks
draw 200 200 200 'random() < .01'
run --max-inserts 0
expect_checksum '356122298 55616518'

name='wide pipe'
draw_pipe 10000 10
run --max-inserts 0
expect_checksum '1841799771 3193806'
run --max-inserts 2

# These counts are what rounds of the greedy search come to, if they're given the time.
run
expect_inserts 73253 73038 16142

name='narrow pipe'
draw_pipe 40000 5
run
expect_inserts 22595 22153 28754

name=rail
draw_rail 50000
run --cores 4
expect_inserts 39998 19998 0
