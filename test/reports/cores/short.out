Best direction: z (releases with cores)

Axis  Trapped gaps  Trapped cubes  Cores  Inserts  To fill  Result
z                2              2      2        0        0  releases with cores

Order  Piece   Slides      Cubes
    1  core 1  +x (right)      2
    2  core 2  -x (left)       2
    3  half +  +z (up)        75
    4  half -  -z (down)      57

Nothing to fill.

Mold box, 5 x 5 x 7, seen from above with x=0 y=0 at the top left.
# is the part, and + and - are the halves. Trapped cubes are letters (inserts) or * (filling).
Digits are side cores, which come out first.

z=0
 - - - - -
 - - - - -
 - - - - -
 - - - - -
 - - - - -

z=1
 - - - - -
 - # # # -
 - # # # -
 - # # # -
 - - - - -

z=2
 - - - - -
 - # # # -
 - # + # -
 - # # # -
 - - - - -

z=3
 + + + + +
 + # # # +
 + # + # +
 + # # # +
 + + + + +

z=4
 + + + + +
 + # # # +
 2 2 + 1 1
 + # # # +
 + + + + +

z=5
 + + + + +
 + # # # +
 + # + # +
 + # # # +
 + + + + +

z=6
 + + + + +
 + + + + +
 + + + + +
 + + + + +
 + + + + +
