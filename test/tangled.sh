#!/bin/sh
# Runs the built program, $PROGRAM, on large parts whose inserts block one another. Each run takes a
# few seconds at most, or else minutes if the whole box is searched again for every few inserts.
set -eu

# Takes the three lengths, and a Python condition on x, y and z for where the part is solid.
draw() {
  python3 - > part <<END
from random import random, seed
seed(1)
for z in range($3):
    for y in range($2):
        print("".join("#" if $4 else "." for x in range($1)))
    print()
END
}

# Takes a length and a width. The pipe is open at both ends, and has holes in 5% of its wall.
draw_pipe() {
  draw "$1" "$2" "$2" "(y in (0, $2 - 1) or z in (0, $2 - 1)) and random() > .05"
}

run() {
  timeout 30 "$PROGRAM" part "$@" > out || { echo "exit code $? for the $name, with: $*"; exit 1; }
}

expect_checksum() {
  [ "$(cksum < out)" = "$1" ] || { echo "wrong report for the $name"; head -n 6 out; exit 1; }
}

name=specks
draw 200 200 200 'random() < .01'
run --max-inserts 0
expect_checksum '356122298 55616518'

name='wide pipe'
draw_pipe 10000 10
run --max-inserts 0
expect_checksum '1841799771 3193806'
