# Mold Release Checker

Finds the directions in which a part made of unit cubes can leave a rigid two-piece mold. For each
axis it finds the trapped gaps, divides the space around the part between two halves, and tries
sideways inserts for what's trapped. It prints the best direction, the pieces in their order of
removal, the cubes to fill, and a map of the mold.

## Running it

Build it with `stet build`, which writes tmp/main. Then:

    tmp/main examples/cup.txt                    # two halves release it
    tmp/main examples/die.txt                    # takes two inserts and one cube of filling
    tmp/main examples/die.txt --max-inserts 0    # no inserts: fill whatever is trapped
    tmp/main examples/cup.txt --axis x           # see what's trapped in another direction
    printf '###\n#.#\n' | tmp/main               # with no file, it reads standard input

It exits with 0 when it has printed a plan, even one that needs filling, with 2 for a wrong drawing
or option, and with 3 if the output couldn't be written.

## Drawing a part

Draw the layers from the bottom up, each seen from above, with a blank line between them. `#` is a
cube, `.` is none, and `;` begins a comment. All layers have the same size. This is a cup:

    ###
    ###
    ###

    ###
    #.#
    ###

x counts columns from the left, y rows from the back (the top of the page), and z layers from the
bottom, each from 1. The mold box adds a wall one cube thick all around, so it starts at 0.

## Reading the plan

The report on examples/die.txt begins:

    Best direction: z (needs filling)

    Axis  Trapped gaps  Trapped cubes  Inserts  To fill  Result
    z                3              3        2        1  needs filling
    y                3              3        2        1  needs filling
    x                3              3        2        1  needs filling

    Order  Piece     Slides      Cubes
        1  half +    +z (up)        76
        2  half -    -z (down)      55
        3  insert A  +x (right)      1
        4  insert B  +y (front)      1

    Fill 1 cube:
      x=2 y=2 z=2

A gap is a run of empty cubes in one column, with the part at both ends. Inserts are loose pieces
that slide off sideways after both halves. A map of each layer follows, in which `#` is the part,
`+` and `-` are the halves, letters are inserts and `*` is filling:

    z=2
     + + + + + + +
     + # # # # # +
     + # * # # A +
     + # # B # # +
     + + + + + + +

The search for inserts is greedy, so a mold with fewer may exist, or under `--max-inserts`, one
with less filling. A million cubes usually take a second or less, and a cloud of specks about ten.

## What's proved and what's tested

Proved, of every plan that's made:

- Each piece slides out in its turn without passing through the part, the filling or a remaining
  piece. The search only proposes pieces. Each is checked as it's added, on every run, and that
  check is proved to let no blocked piece in.
- Each cube in the mold box has exactly one owner, and the part owns just the cubes that were read
  from the drawing.
- No plan that was tried has a lower count of cubes to fill than the chosen one, or the same count
  with fewer inserts.

Only tested, on examples and on random parts:

- Reading the drawing, counting gaps and filling, and that the report shows the chosen plan.
- That the halves always pass the check, and that each piece is one solid.
- That inserts hold only trapped cubes, slide sideways and keep to `--max-inserts`.
- That without `--max-inserts`, only cubes that the part hides from all six sides are filled.
