#!/bin/sh
# Runs the built program, $PROGRAM, on long thin parts that point in each of the six directions.
# Each run takes about a second, or else far longer if the work grows with the square of the length.
set -eu

# A shape is an awk condition for where it's solid. u runs along it, v across it, and w upward.
length=360000

# A pipe that's closed at one end, with unevenly spaced holes in its top. The inserts in its bore
# have to leave one behind another, and many a large one is behind a smaller.
pipe='u == 0 || v != 1 || w == 0 || (w == 2 && u % 9 != 1 && u % 9 != 3 && u % 9 != 6)'

# A channel that's open to one side. One long insert waits for a small one under each tab.
channel='u == 0 || u == n - 1 || v == 0 || w == 0 || (w == 2 && (v == 1 || (v == 3 && u % 2 == 0)))'

# A pipe whose bore is two wide, with holes in its top, and a trough beside it so that the top gets
# the core. The pins go down through one half of the bore, and leave an insert like a comb.
comb='u == 0 || w == 0 || v == 0 || v == 3 || v == 5 || (v == 4 && u == n - 1) ||
  (w == 2 && (v == 2 || (v == 1 && u % 2 == 0)))'

# Takes a shape, its width, the axes of u, v and w, and 1 to turn it around.
draw() {
  awk -v n="$length" -v width="$2" -v is_turned="$6" "BEGIN {
    $3_size = n; $4_size = width; $5_size = 3
    for (z = 0; z < z_size; z++) {
      for (y = 0; y < y_size; y++) {
        for (x = 0; x < x_size; x++) {
          u = is_turned ? n - 1 - $3 : $3; v = is_turned ? width - 1 - $4 : $4; w = $5
          printf \"%s\", ($1) ? \"#\" : \".\"
        }
        print \"\"
      }
      print \"\"
    }
  }" > part
}

# Takes a shape, its width, its count of inserts, the axes of u, v and w, and 1 to turn it around.
expect_quick() {
  draw "$1" "$2" "$4" "$5" "$6" "$7"

  # A run with a limit does the unlimited search first, so this times both.
  timeout 20 "$PROGRAM" part --axis "$6" --max-inserts "$3" > out ||
    { echo "exit code $? for: $*"; exit 1; }
  grep -qE "^$6 .* $3 +0  releases with inserts\$" out ||
    { echo "wrong plan for: $*"; head -n 4 out; exit 1; }
}

for axes in 'x y z' 'y z x' 'z x y'; do
  for is_turned in 0 1; do
    expect_quick "$pipe" 3 $((length / 3)) $axes $is_turned
    expect_quick "$channel" 4 $((length / 2)) $axes $is_turned
  done
done

draw "$comb" 6 x y z 0
timeout 20 "$PROGRAM" part --axis y --cores 1 --max-inserts 1 > out ||
  { echo "exit code $? for the comb"; exit 1; }
grep -qE '^y .* 1 +1 +0  releases with inserts$' out ||
  { echo "wrong plan for the comb"; head -n 4 out; exit 1; }

# Once the small inserts under the channel's tabs are filled, the long one can't leave.
draw "$channel" 4 x y z 0
timeout 20 "$PROGRAM" part --axis z --min-insert-size 2 > out ||
  { echo "exit code $? for the filled channel"; exit 1; }
grep -qE '^z +539997 +539997 +0 +539997  needs filling$' out ||
  { echo "wrong plan for the filled channel"; head -n 4 out; exit 1; }
