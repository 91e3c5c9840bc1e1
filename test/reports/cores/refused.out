Best direction: z (releases with inserts)

Axis  Trapped gaps  Trapped cubes  Cores  Inserts  To fill  Result
z                2              2      0        2        0  releases with inserts

Order  Piece     Slides      Cubes
    1  half +    +z (up)        76
    2  half -    -z (down)      59
    3  insert A  +x (right)      1
    4  insert B  +x (right)      1

Nothing to fill.

Mold box, 5 x 5 x 7, seen from above with x=0 y=0 at the top left.
# is the part, and + and - are the halves. Trapped cubes are letters (inserts) or * (filling).

z=0
 - - - - -
 - - - - -
 - - - - -
 - - - - -
 - - - - -

z=1
 - - - - -
 - # # # -
 - # # - -
 - # # # -
 - - - - -

z=2
 - - - - -
 - # # # -
 - # A - -
 - # # # -
 - - - - -

z=3
 + + + + +
 + # # # +
 + # # + +
 + # # # +
 + + + + +

z=4
 + + + + +
 + # # # +
 + # B + +
 + # # # +
 + + + + +

z=5
 + + + + +
 + # # # +
 + # # + +
 + # # # +
 + + + + +

z=6
 + + + + +
 + + + + +
 + + + + +
 + + + + +
 + + + + +
