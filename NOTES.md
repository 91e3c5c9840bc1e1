# Notes

## Open questions

- **Is there a limit on inserts?** The spec gives none, so by default there is none. But then every
  direction needs the same filling, namely the cubes that the part hides from all six sides, and the
  number of inserts decides. "The least filling" only tells directions apart under `--max-inserts`.
- **Do inserts come out before or after the halves?** The spec gives the halves the surrounding
  space and the inserts "what remains". So inserts are loose pieces that hold only trapped cubes,
  and they slide off after both halves. Nothing cuts a channel through a half, or pins an insert.

## Rules that must always hold

1. Every mold piece slides out in the stated order, without passing through the part, the filling
   or a piece that is still there.
2. Each cube in the mold box has exactly one owner: the part, the filling or one piece.
3. The mold is for the part that I drew, with no cube taken away, and none added but the filling.
4. The chosen direction needs the least filling among the plans tried.
5. Each piece is one solid, joined face to face, so that I can make it and pull it.
6. Unless I limit the inserts, I'm never told to fill a cube that a straight pull could free.
