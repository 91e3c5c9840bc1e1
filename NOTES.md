# Notes

## Rules that must always hold

1. Every mold piece slides out in the stated order, without passing through the part, the filling
   or a piece that is still there.
2. Each cube in the mold box has exactly one owner: the part, the filling or one piece.
3. The mold is for the part that I drew, with no cube taken away, and none added but the filling.
4. The chosen direction needs the least filling among the plans tried.
5. Each piece is one solid, joined face to face, so that I can make it and pull it.
6. Unless I limit the inserts, I'm never told to fill a cube that a straight pull could free.
7. Two rows with only comment lines between them never get a plan.
8. Every core reaches the outside of the box, and can be pulled from the closed mold while every
   other piece, the other cores included, is still in place.
9. Unless I limit the inserts, cores never change which cubes I'm told to fill.
10. No plan has an insert with fewer cubes than I asked for.
11. `--min-insert-size 1` gives the same report as no size.
12. A drawing never gets a plan if a line break hides text in a comment.
13. With `--max-inserts 0`, the time depends on the size of the drawing and its report, however
    tangled the part is.

Both `--max-inserts` and a `--min-insert-size` above 1 limit the inserts.

## Other rules

- Among plans with the same filling, the one with fewer inserts wins, then the one with fewer
  cores, then the one with fewer trapped cubes, and then z before y before x.
- Opening along +z and along -z is one plan, so there are three. The plus half comes off before
  the minus half.
- In a column with none of the part, the halves meet in the middle of the box, and the plus half
  gets the odd cube.
- The box is the whole drawing and its wall, so a margin of `.` makes the walls thicker.
- A piece moves in one straight line, and may rub along a face. Draft, friction, strength and the
  pouring hole aren't considered.
- A wrong line end is reported before a wrong character on the same line, and of several, the first.
  Its column counts bytes, so `Å` is two.
- Comment lines between two rows are refused with the number of the first. A wrong character or a
  wrong line end is reported instead if it comes no later than the row that follows them. Otherwise
  they go before any other mistake, such as uneven rows, uneven layers or no cubes.
- A form feed is white space, so a comment that follows one is still a comment line. A vertical tab
  isn't white space.
- A drawing with no cubes is refused.
- A part in several bodies gets one mold and no warning, even where the filling joins them.
- Filling that isn't joined to the part, even through other filling, is listed with a warning.
- There's no limit on inserts by default. Every direction then needs the same filling.
- On a tangled part, fewer inserts matter more than speed. Inserts are cut or ordered for the sake
  of speed only where they block one another, and only once the search has slowed to a crawl.
- Under `--max-inserts`, a plan keeps inserts of the unlimited plan with the same cores, each time
  the largest that can slide. Of two that are as large, it keeps the one that's earlier there.
- `--max-inserts` doesn't look ahead, so it may fill a large insert that's behind a small one.
- Without `--cores`, or with 0, a report doesn't mention cores. Above 0, its first table has the
  column "Cores" even if no plan has one, but the map's key explains digits only if it shows some.
- The counts of trapped gaps and trapped cubes include those that cores take. A half counts only the
  cubes that it keeps.
- A side whose core would cut a half is tried again after each core that's taken.
- A core is taken even if it leaves more inserts, or under a limit on them, more filling.
- `--min-insert-size` keeps inserts of the unlimited plan with the same cores, each with the same
  cubes and direction. They stay in that plan's order unless `--max-inserts` is given too.
- An insert that's too small, or is behind one, doesn't use up any of `--max-inserts`.
- An option's number is refused if it's above 2^63 - 1.
