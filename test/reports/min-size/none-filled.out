Best direction: y (releases with inserts)

Axis  Trapped gaps  Trapped cubes  Inserts  To fill  Result
z                6              6        3        0  releases with inserts
y                1              1        1        0  releases with inserts
x                2              5        2        0  releases with inserts

Order  Piece     Slides      Cubes
    1  half +    +y (front)     78
    2  half -    -y (back)      57
    3  insert A  +x (right)      1

Nothing to fill.

Mold box, 7 x 5 x 5, seen from above with x=0 y=0 at the top left.
# is the part, and + and - are the halves. Trapped cubes are letters (inserts) or * (filling).

z=0
 - - - - - - -
 - - - - - - -
 + + + + + + +
 + + + + + + +
 + + + + + + +

z=1
 - - - - - - -
 - # # # # # -
 + # # # # # +
 + # # # # # +
 + + + + + + +

z=2
 - - - - - - -
 - # - - # # -
 + # # # # A +
 + # + + + # +
 + + + + + + +

z=3
 - - - - - - -
 - # # # # # -
 + # # # # # +
 + # # # # # +
 + + + + + + +

z=4
 - - - - - - -
 - - - - - - -
 + + + + + + +
 + + + + + + +
 + + + + + + +
