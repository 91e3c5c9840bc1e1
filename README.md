# Mold Release Checker

Finds the directions in which a part made of unit cubes can leave a rigid two-piece mold. For each
axis it finds the trapped gaps, divides the space around the part between two halves, and tries
sideways inserts for what's trapped, after side cores if you ask for them. It prints the best
direction, the pieces in their order of removal, the cubes to fill, and a map of the mold.

## Running it

Build it with `stet build`, which writes tmp/main. Then:

    tmp/main examples/cup.txt                      # two halves release it
    tmp/main examples/die.txt                      # takes two inserts and one cube of filling
    tmp/main examples/die.txt --max-inserts 0      # no inserts: fill whatever is trapped
    tmp/main examples/die.txt --min-insert-size 2  # fill in place of inserts of one cube
    tmp/main examples/cup.txt --axis x             # see what's trapped in another direction
    tmp/main examples/pitted-die.txt --cores 4     # four side cores in place of 14 inserts
    printf '###\n#.#\n' | tmp/main                 # with no file, it reads standard input

It exits with 0 when it has printed a plan, even one that needs filling, with 2 for a wrong drawing
or option, and with 3 if the output couldn't be written.

## Drawing a part

Draw the layers from the bottom up, each seen from above, with a blank line between them. `#` is a
cube, `.` is none, and `;` begins a comment. All layers have the same size. This is a cup:

    ###
    ###
    ###

    ###
    #.#
    ###

x counts columns from the left, y rows from the back (the top of the page), and z layers from the
bottom, each from 1. The mold box adds a wall one cube thick all around, so it starts at 0.

A line with only a comment may come before the first row, after the last, or before or after a blank
line. If two rows have only comment lines between them, the drawing is refused, since there's no
telling whether the layer was meant to end there. Add a blank line, or put the comment beside a row.

That can't catch every missing blank line. Only a blank line ends a layer, so rows with nothing
between them are one layer, whatever a comment beside them says.

Lines end with LF or CR LF. Some editors show other characters as a new line too, and a comment
would hide the rows after one. So a drawing is refused if a comment has U+2028, U+2029, U+0085, a
vertical tab (U+000B) or a form feed (U+000C), or if any line has a lone CR:

    line 9, column 6: a line has to end with LF or CR LF, and not with U+2028

Form feeds and CRs in the white space that ends a line are allowed, as is any other text in a
comment.

## Reading the plan

The report on examples/die.txt begins:

    Best direction: z (needs filling)

    Axis  Trapped gaps  Trapped cubes  Inserts  To fill  Result
    z                3              3        2        1  needs filling
    y                3              3        2        1  needs filling
    x                3              3        2        1  needs filling

    Order  Piece     Slides      Cubes
        1  half +    +z (up)        76
        2  half -    -z (down)      55
        3  insert A  +x (right)      1
        4  insert B  +y (front)      1

    Fill 1 cube:
      x=2 y=2 z=2

A gap is a run of empty cubes in one column, with the part at both ends. Inserts are loose pieces
that slide off sideways after both halves. A map of each layer follows, in which `#` is the part,
`+` and `-` are the halves, letters are inserts and `*` is filling:

    z=2
     + + + + + + +
     + # # # # # +
     + # * # # A +
     + # # B # # +
     + + + + + + +

The search for inserts is greedy, so a mold with fewer may exist, or under `--max-inserts`, one
with less filling.

## How long it takes

A million cubes usually take a second or two, and cores add about another. Where many inserts block
one another, as in a long pipe with scattered holes or a bore that a core's pins have cut up, they
take two to five seconds, and twice the length takes about twice as long. These kinds of part are
still slow, and nothing is printed meanwhile:

- A large cloud of specks. With 1% of 200 x 200 x 200 solid, it takes about half a minute.
- Hundreds of channels that cross, and all differ in length, as between two triangular plates that
  are joined by a grid of posts. A million cubes take about ten seconds, and twice the width takes
  about ten times as long.

`--max-inserts 0` looks for no inserts, so its time depends only on the size of the drawing and the
report. Those specks then take about three seconds.

## Filling in place of tiny inserts

`--min-insert-size N` leaves out each insert that has fewer than N cubes, and fills its cubes. N is
1 or more, and the default of 1 leaves out none. The inserts that remain keep their order, and are
lettered from A. The new filling counts like any other, so another direction may become the best.
Cores and halves may have any size, and the option doesn't change them.

A larger insert is filled too if it would have to slide through the new filling. With
`--axis z --min-insert-size 2`, filling A here shuts B in, so all four cubes are filled:

     + # # # # # # +
     + # B B B + A +
     + # # # # # # +

The plan doesn't look for another way to cut or pull such an insert, so on a tangled part, tiny
inserts can cost far more filling than their own cubes.

With `--max-inserts` as well, a plan takes the largest insert that can slide each time, as usual,
but never one that's too small.

## Side cores

A side core is a plate in one wall of the box, with pins that reach in through the closed mold.
`--cores N` allows up to N of them, from 0 to 4, and the default is 0. Each of the four sides that
the halves don't slide toward may get one. The cores come out first, then the halves, then the
inserts. With `--cores 4`, the report on examples/pitted-die.txt begins:

    Best direction: z (releases with cores)

    Axis  Trapped gaps  Trapped cubes  Cores  Inserts  To fill  Result
    z               14             14      4        0        0  releases with cores
    y               14             14      4        0        0  releases with cores
    x               14             14      4        0        0  releases with cores

    Order  Piece   Slides      Cubes
        1  core 1  +x (right)     30
        2  core 2  +y (front)     29
        3  core 3  -y (back)      28
        4  core 4  -x (left)      27
        5  half +  +z (up)       150
        6  half -  -z (down)     143

Their digits mark them on the map:

    z=2
     - - 3 3 3 3 3 - -
     - # 3 # # # # # -
     4 4 # # # # # 1 1
     4 # # # # # # # 1
     4 # # # # # # # 1
     4 # # # # # # # 1
     4 # # # # # # 1 1
     - # 2 # # # 2 # -
     - - 2 2 2 2 2 - -

Each pin runs straight in to the deepest trapped cube that it can reach without meeting the part or
an earlier core, and takes the halves' cubes on its way. The plate is the smallest rectangle of the
wall that joins the pins. If that core would cut a half into several solids, all its pins stop
instead at the end of the first run of trapped cubes that they enter.

The core with the most trapped cubes is taken first, and a tie goes in the order +x, -x, +y, -y, +z,
-z. Then the other sides are worked out afresh. A side gets no core if:

- no trapped cube can be reached from it without meeting the part or an earlier core,
- even the shorter pins would cut a half, or
- N cores were taken before it.

What's still trapped gets inserts and filling. `--max-inserts` doesn't count cores, so
`--cores 4 --max-inserts 0` gives a mold with nothing loose.

The choice doesn't look ahead. Pins may cut what would have been one insert into several, so more
cores can mean more inserts, or under `--max-inserts` or `--min-insert-size`, more filling.

## What's proved and what's tested

The proofs hold for a part of any size. They're about the plans that the program works out from the
cubes it has read. Reading those cubes and printing a plan are only tested, except where noted, and
so is that a run finishes at all.

Proved, of reading the drawing:

- A drawing is refused if two rows have only comment lines between them. No other drawing is refused
  for that reason.
- A drawing is refused if a comment has a lone CR or one of the five other line breaks, with more
  than white space after it.

Proved, of every plan:

- Each piece slides out in its turn without passing through the part, the filling or a remaining
  piece. Every run checks each piece before adding it, and that check is proved to be right.
- Both halves always slide off, right after the cores. They hold every empty cube that isn't trapped
  or in a core. Inserts hold only trapped cubes, and slide sideways.
- Each core reaches the outside of the box, and can be pulled while every other piece is still in
  place. It slides sideways, toward a side that no other core has. No plan has more cores than
  `--cores` allows.
- Each cube in the mold box has exactly one owner, and the part owns just the cubes that were read
  from the drawing.
- Each piece is one solid, joined face to face. Every run checks that a core won't cut a half apart,
  and that check is proved to be right.
- Without `--max-inserts` or a `--min-insert-size` above 1, the filling is exactly the empty cubes
  that the part hides from all six sides, so cores never change it.
- No plan has more inserts than `--max-inserts` allows, or an insert with fewer cubes than
  `--min-insert-size` asks for. With either limit, which inserts are kept is only tested, and so is
  how much extra is filled.
- With `--max-inserts 0`, the search for inserts is never run. How long a run takes is only tested.

Proved, of the choice and the report:

- No plan that was tried has fewer cubes to fill than the chosen one. A tie goes to fewer inserts,
  then to fewer cores, then to the lower count of trapped cubes, and then to the axis that was tried
  first.
- The report's list of filling has one line for each cube that the chosen plan fills, and no
  others. The number of those lines is the count by which the plans were compared.
- A cube in that list is marked "not joined to the part" exactly when it isn't joined to the part
  face to face, either directly or through other filling.

Only tested, on examples and on random parts:

- The rest of reading the drawing: its cubes, which mistake is reported, and on which line.
- Reading the options, the exit codes, and trying z before y before x.
- The counts of trapped gaps and trapped cubes.
- Which sides get cores, in what order, and how far their pins and plates reach. These are compared
  with a slow, plain model of the rules.
- The rest of the printed report: its wording, the best direction, the table of axes, the order of
  removal, the number in the heading of the filling, and the map.
- That `--max-inserts` keeps the largest insert that can slide each time, until the limit is reached
  or none is left. A tie goes to the one that's earlier in the plan with no limit. Every run also
  checks that the insert can slide, and would stop with an error if it couldn't.
- That `--min-insert-size` keeps every insert that's large enough and can still slide, in its order
  or as `--max-inserts` picks them, and leaves the cores and halves alone. These are compared with a
  plain model.
- That `--min-insert-size 1` changes nothing.
- That the shortcut for inserts that block one another adds no inserts to long pipes or a long rail,
  and leaves the plans of small parts alone. These are compared with the search without it.
- That a run finishes without crashing. Plans are tested on random parts of up to 24 cubes on a
  side and pipes of up to 2,000 long, and the reader and the report on up to 7. The built program is
  timed on blocks, perforated pipes and rails of about a million cubes, three parts that are 360,000
  long, and specks in a space of eight million.
