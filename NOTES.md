# Notes

## Open questions

- **Is there a limit on inserts?** The spec gives none, so by default there is none. But then every
  direction needs the same filling, namely the cubes that the part hides from all six sides, and the
  number of inserts decides. "The least filling" only tells directions apart under `--max-inserts`.
- **Do inserts come out before or after the halves?** The spec gives the halves the surrounding
  space and the inserts "what remains". So inserts are loose pieces that hold only trapped cubes,
  and they slide off after both halves. Nothing cuts a channel through a half, or pins an insert.
  So a pipe with four holes in its top, opened along z, takes five inserts and not one core.
- **Is a comment after a form feed a comment line?** The rule names only spaces and tabs. But the
  reader takes a form feed for white space everywhere else, and such a line would merge two layers
  just as silently, against rule 3. So between two rows it's refused too.
- **Should `--max-inserts` look ahead?** It doesn't. With an insert of 21 cubes behind one of 1, and
  two others of 2, a limit of 2 keeps the two others and fills 22 cubes, where 4 would do. Even
  without a limit, a part may take one more insert when it's drawn with x and y swapped. A wider
  search would be slower, and the spec only asks for the best "among the plans tried".
- **Should a part in several bodies get a warning?** It gets none, even if cubes meet only at an
  edge, or if the filling joins two bodies, as with a ball in a sealed cage.
- **Is speed worth more inserts on a tangled part?** Inserts that block each other are cut apart a
  layer at a time, with a new search after each. A trench of 12,000 x 7 x 3 under 2,000 rings with
  islands takes 20 seconds, and twice the length takes four times as long. Cutting all the layers
  at once would be quicker, but could make more inserts.

## Rules that must always hold

1. Every mold piece slides out in the stated order, without passing through the part, the filling
   or a piece that is still there.
2. Each cube in the mold box has exactly one owner: the part, the filling or one piece.
3. The mold is for the part that I drew, with no cube taken away, and none added but the filling.
4. The chosen direction needs the least filling among the plans tried.
5. Each piece is one solid, joined face to face, so that I can make it and pull it.
6. Unless I limit the inserts, I'm never told to fill a cube that a straight pull could free.
7. Two rows with only comment lines between them never get a plan.

## Other rules

- Among plans with the same filling, the one with fewer inserts wins, then the one with fewer
  trapped cubes, and then z before y before x.
- Opening along +z and along -z is one plan, so there are three. The plus half comes off first.
- In a column with none of the part, the halves meet in the middle of the box, and the plus half
  gets the odd cube.
- The box is the whole drawing and its wall, so a margin of `.` makes the walls thicker.
- A piece moves in one straight line, and may rub along a face. Draft, friction, strength and the
  pouring hole aren't considered.
- Lines end with LF or CR LF. A lone CR with more text after it is refused, even in a comment.
- Comment lines between two rows are refused with the number of the first. A wrong character or a
  lone CR is reported instead if it comes no later than the row that follows them. Otherwise they go
  before any other mistake, such as uneven rows, uneven layers or no cubes.
- A drawing may hold several separate bodies, which share one mold. One with no cubes is refused.
- Filling that isn't joined to the part, even through other filling, is listed with a warning.
- Under `--max-inserts`, a plan keeps inserts of the unlimited plan, each time the largest that can
  slide. Of two that are as large, it keeps the one that's earlier in the unlimited plan.
