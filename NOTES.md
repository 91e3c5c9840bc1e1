# Notes

## Rules that must always hold

1. Every mold piece slides out in the stated order, without passing through the part, the filling
   or a piece that is still there.
2. Each cube in the mold box has exactly one owner: the part, the filling or one piece. The part is
   the one that I drew, with no cube taken away, and none added but the filling.
3. The chosen direction needs the least filling among the plans tried.
4. Each piece is one solid, joined face to face, so that I can make it and pull it.
5. Unless I limit the inserts, by `--max-inserts` or a `--min-insert-size` above 1, I'm never told
   to fill a cube that a straight pull could free, and cores never change which cubes I fill.
6. Every core reaches the outside of the box, and can be pulled from the closed mold while every
   other piece, the other cores included, is still in place.
7. No plan has an insert with fewer cubes than I asked for.
8. A drawing never gets a plan if two rows have only comment lines between them, or if a line break
   hides text in a comment.
9. With `--max-inserts 0`, the time depends on the size of the drawing and its report, however
   tangled the part is.

## Other rules

### The drawing and the options

- A drawing with no cubes is refused.
- The first mistake that's met is reported. Each line is checked for a wrong line end, then for a
  wrong character, and then for comment lines between it and the row above, of which the first is
  named. Uneven rows, uneven layers and no cubes come after all of those.
- A mistake's column counts bytes, so `Å` is two.
- A form feed is white space, so a comment that follows one is still a comment line. A vertical tab
  isn't white space.
- An option's number is refused if it's above 2^63 - 1.

### The mold

- A piece moves in one straight line, and may rub along a face. Draft, friction, strength and the
  pouring hole aren't considered.
- The plus half comes off before the minus half.
- In a column with none of the part, the halves meet in the middle of the box, and the plus half
  gets the odd cube.
- A part in several bodies gets one mold and no warning, even where the filling joins them.
- On a tangled part, fewer inserts matter more than speed. Inserts are cut or ordered for the sake
  of speed only where they block one another, and only once the search has slowed to a crawl.
- An insert that either limit keeps has the same cubes and direction as in the unlimited plan with
  the same cores.

### The report

- The first table has the column "Cores" just when `--cores` is above 0, even if no plan has one.
  The map's key explains digits only if it shows some.
- The counts of trapped gaps and trapped cubes include those that cores take. A half counts only the
  cubes that it keeps.
