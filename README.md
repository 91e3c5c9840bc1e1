# Mold Release Checker

This command helps a model maker to cast a part without locking it inside a rigid mold. You draw the
part as layers of cubes, and it tells you which way the mold should open, what pieces it needs, and
in what order they come off.

The simplest mold has two **halves**, which pull apart in opposite directions, say up and down.
Neither can then shape a space that has the part both above and below it, such as a pit in its side,
because the half would catch there. That space is **trapped**, and there are three remedies:

- An **insert** is a loose piece of the mold, which slides out sideways once the halves are off.
- A **side core** is a plate with pins that reach in through the closed mold. It's pulled out before
  the halves. Cores are only used if you ask for them.
- **Filling** makes the space solid. That changes the part, so it's the last resort.

## An example

The file examples/die.txt draws a small block in three layers, from the bottom up. Each `#` is a
cube, and each `.` is empty:

    ; A block with a pit in its top, its right and its front, and a sealed hollow.
    #####
    #####
    #####

    #####
    #.##.
    ##.##

    #####
    ###.#
    #####

Build the program, and run it on that file:

    stet build
    tmp/main examples/die.txt

It prints this report:

    Best direction: z (needs filling)

    Axis  Trapped gaps  Trapped cubes  Inserts  To fill  Result
    z                3              3        2        1  needs filling
    y                3              3        2        1  needs filling
    x                3              3        2        1  needs filling

    Order  Piece     Slides      Cubes
        1  half +    +z (up)        76
        2  half -    -z (down)      55
        3  insert A  +x (right)      1
        4  insert B  +y (front)      1

    Fill 1 cube:
      x=2 y=2 z=2

    Mold box, 7 x 5 x 5, seen from above with x=0 y=0 at the top left.
    # is the part, and + and - are the halves. Trapped cubes are letters (inserts) or * (filling).

    z=0
     - - - - - - -
     - - - - - - -
     - - - - - - -
     - - - - - - -
     - - - - - - -

    z=1
     - - - - - - -
     - # # # # # -
     - # # # # # -
     - # # # # # -
     - - - - - - -

    z=2
     + + + + + + +
     + # # # # # +
     + # * # # A +
     + # # B # # +
     + + + + + + +

    z=3
     + + + + + + +
     + # # # # # +
     + # # # + # +
     + # # # # # +
     + + + + + + +

    z=4
     + + + + + + +
     + + + + + + +
     + + + + + + +
     + + + + + + +
     + + + + + + +

So this mold opens upward, along z. The top half shapes the pit in the top, and the inserts A and B
shape those in the sides. No piece could leave the sealed hollow, so that has to be filled.

## Reading the report

The first table compares a plan for each axis that the mold might open along. A trapped gap is a run
of empty cubes along that axis, with the part at both ends. The plan with the least filling is the
best. A tie goes to fewer inserts, then to fewer cores, then to fewer trapped cubes, and then to z
before y before x.

The rest of the report is about the best plan. It lists the pieces in their order of removal, and
the cubes to fill, and then it maps each layer of the mold.

A cube to fill may be marked "not joined to the part". Such filling hangs in mid-air, so it would be
cast as a loose piece.

## Drawing a part

Draw the layers from the bottom up, each seen from above, with a blank line between them. `#` is a
cube, `.` is none, and `;` begins a comment. All layers have the same size. This is a cup:

    ###
    ###
    ###

    ###
    #.#
    ###

x counts columns from the left, y rows from the back (the top of the page), and z layers from the
bottom, each from 1. The mold box adds a wall one cube thick all around, so it starts at 0.

A line with only a comment may come before the first row, after the last, or before or after a blank
line. If two rows have only comment lines between them, the drawing is refused, since there's no
telling whether the layer was meant to end there. Add a blank line, or put the comment beside a row.

That can't catch every missing blank line. Only a blank line ends a layer, so rows with nothing
between them are one layer, whatever a comment beside them says.

Lines end with LF or CR LF. Some editors show other characters as a new line too, and a comment
would hide the rows after one. So a drawing is refused if a comment has U+2028, U+2029, U+0085, a
vertical tab (U+000B) or a form feed (U+000C), or if any line has a lone CR:

    line 9, column 6: a line has to end with LF or CR LF, and not with U+2028

Form feeds and CRs in the white space that ends a line are allowed, as is any other text in a
comment.

## Options and exit codes

With no file, or with `-`, the program reads the drawing from standard input.

- `--axis x`, `y` or `z` tries only that axis, so that you can see the plan for another direction.
- `--max-inserts N` allows at most N inserts. With 0, whatever is still trapped is filled.
- `--min-insert-size N` fills each insert that would have fewer than N cubes.
- `--cores N` allows up to N side cores.

The program exits with 0 when it has printed a plan, even one that needs filling, with 2 for a wrong
drawing or option, and with 3 if the output couldn't be written.

## Limiting the number of inserts

There's no limit on inserts by default, and every direction then needs the same filling. With
`--max-inserts N`, a plan picks from the inserts that it would have had with no limit. It keeps the
largest that can slide each time, or the earlier of two that are as large, until it has N or none is
left. The others are filled.

The search for inserts is greedy, so a mold with fewer may exist, or under `--max-inserts`, one with
less filling. The limit doesn't look ahead, so it may fill a large insert that's behind a small one.

## Filling in place of tiny inserts

`--min-insert-size N` leaves out each insert that has fewer than N cubes, and fills its cubes. N is
1 or more, and the default of 1 leaves out none. The inserts that remain keep their order, and are
lettered from A. The new filling counts like any other, so another direction may become the best.
Cores and halves may have any size, and the option doesn't change them.

A larger insert is filled too if it would have to slide through the new filling. With
`--axis z --min-insert-size 2`, filling A here shuts B in, so all four cubes are filled:

     + # # # # # # +
     + # B B B + A +
     + # # # # # # +

The plan doesn't look for another way to cut or pull such an insert, so on a tangled part, tiny
inserts can cost far more filling than their own cubes.

With `--max-inserts` as well, a plan takes the largest insert that can slide each time, as usual,
but never one that's too small. An insert that's filled doesn't count toward that limit.

## Side cores

A side core is a plate in one wall of the box, with pins that reach in through the closed mold.
`--cores N` allows up to N of them, from 0 to 4, and the default is 0. Each of the four sides that
the halves don't slide toward may get one. The cores come out first, then the halves, then the
inserts. With `--cores 4`, the report on examples/pitted-die.txt begins:

    Best direction: z (releases with cores)

    Axis  Trapped gaps  Trapped cubes  Cores  Inserts  To fill  Result
    z               14             14      4        0        0  releases with cores
    y               14             14      4        0        0  releases with cores
    x               14             14      4        0        0  releases with cores

    Order  Piece   Slides      Cubes
        1  core 1  +x (right)     30
        2  core 2  +y (front)     29
        3  core 3  -y (back)      28
        4  core 4  -x (left)      27
        5  half +  +z (up)       150
        6  half -  -z (down)     143

Their digits mark them on the map:

    z=2
     - - 3 3 3 3 3 - -
     - # 3 # # # # # -
     4 4 # # # # # 1 1
     4 # # # # # # # 1
     4 # # # # # # # 1
     4 # # # # # # # 1
     4 # # # # # # 1 1
     - # 2 # # # 2 # -
     - - 2 2 2 2 2 - -

Each pin runs straight in to the deepest trapped cube that it can reach without meeting the part or
an earlier core, and takes the halves' cubes on its way. The plate is the smallest rectangle of the
wall that joins the pins. If that core would cut a half into several solids, all its pins stop
instead at the end of the first run of trapped cubes that they enter.

The core with the most trapped cubes is taken first, and a tie goes in the order +x, -x, +y, -y, +z,
-z. Then the other sides are worked out afresh, even those that were refused before. A side gets no
core if:

- no trapped cube can be reached from it without meeting the part or an earlier core,
- even the shorter pins would cut a half, or
- N cores were taken before it.

What's still trapped gets inserts and filling. `--max-inserts` doesn't count cores, so
`--cores 4 --max-inserts 0` gives a mold with nothing loose.

The choice doesn't look ahead. Pins may cut what would have been one insert into several, so more
cores can mean more inserts, or under `--max-inserts` or `--min-insert-size`, more filling.

An empty margin in the drawing makes the mold's walls thicker, and can move the line where the
halves meet. That affects which cores would cut a half. So with cores and a limit on inserts, a
margin can change the filling.

## How long it takes

A million cubes usually take a second or two, and cores add about another. Where many inserts block
one another, as in a long pipe with scattered holes or a bore that a core's pins have cut up, they
take two to five seconds, and twice the length takes about twice as long. Two kinds of part take
longer, and nothing is printed meanwhile:

- A large cloud of specks is slow. With 1% of 200 x 200 x 200 solid, it takes about half a minute.
- So are hundreds of channels that cross, and all differ in length, as between two triangular plates
  that are joined by a grid of posts. A million cubes take about ten seconds, and twice the width
  takes about ten times as long.

`--max-inserts 0` looks for no inserts, so its time depends only on the size of the drawing and the
report. Those specks then take about three seconds.

## What's proved and what's tested

The proofs hold for a part of any size. They're about the plans that the program works out from the
cubes it has read. Reading those cubes and printing a plan are only tested, except where noted, and
so is that a run finishes at all.

Two things are proved about reading the drawing:

- A drawing is refused if two rows have only comment lines between them. No other drawing is refused
  for that reason.
- A drawing is refused if a comment has a lone CR or one of the five other line breaks, with more
  than white space after it.

These things are proved about every plan:

- Each piece slides out in its turn without passing through the part, the filling or a remaining
  piece. Every run checks each piece before adding it, and that check is proved to be right.
- Both halves always slide off, right after the cores. They hold every empty cube that isn't trapped
  or in a core. Inserts hold only trapped cubes, and slide sideways.
- Each core reaches the outside of the box, and can be pulled while every other piece is still in
  place. It slides sideways, toward a side that no other core has. No plan has more cores than
  `--cores` allows.
- Each cube in the mold box has exactly one owner, and the part owns just the cubes that were read
  from the drawing.
- Each piece is one solid, joined face to face. Every run checks that a core won't cut a half apart,
  and that check is proved to be right.
- Without `--max-inserts` or a `--min-insert-size` above 1, the filling is exactly the empty cubes
  that the part hides from all six sides, so cores never change it.
- No plan has more inserts than `--max-inserts` allows, or an insert with fewer cubes than
  `--min-insert-size` asks for. With either limit, which inserts are kept is only tested, and so is
  how much extra is filled.
- With `--max-inserts 0`, the search for inserts is never run. How long a run takes is only tested.

These things are proved about the choice of a plan, and about the report:

- No plan that was tried has fewer cubes to fill than the chosen one. A tie goes to fewer inserts,
  then to fewer cores, then to the lower count of trapped cubes, and then to the axis that was tried
  first.
- The report's list of filling has one line for each cube that the chosen plan fills, and no
  others. The number of those lines is the count by which the plans were compared.
- A cube in that list is marked "not joined to the part" exactly when it isn't joined to the part
  face to face, either directly or through other filling.

Everything else is only tested, on examples and on random parts:

- Tests cover the rest of reading the drawing: its cubes, which mistake is reported, and on which
  line. They also cover the options, the exit codes, and trying z before y before x.
- The trapped gaps and trapped cubes are counted again, one by one.
- A slow, plain model checks which sides get cores, in what order, and how far their pins and plates
  reach.
- Another model checks which inserts `--max-inserts` and `--min-insert-size` keep, in what order,
  and that they leave the cores and halves alone. Under `--max-inserts`, every run also checks that
  the insert it picks can slide, and would stop with an error if it couldn't.
- Examples show that `--min-insert-size 1` gives the same report as no size.
- The rest of the report is read back, or compared with saved reports. That covers its wording, the
  best direction, the table of axes, the order of removal, the number in the heading of the filling,
  and the map.
- The search takes a shortcut when many inserts block one another, and is compared with a search
  that doesn't. The shortcut adds no inserts to long pipes or a long rail, and leaves the plans of
  small parts alone.
- Runs finish without crashing on the parts that are tried. Plans are tested on random parts of up
  to 24 cubes on a side and pipes of up to 2,000 long, and the reader and the report on up to 7. The
  built program is timed on blocks, perforated pipes and rails of about a million cubes, three parts
  that are 360,000 long, and specks in a space of eight million.

To check all of this, run `stet prove --thorough` and `stet test --thorough --scripts`. The scripts
in test/ need Python 3.
