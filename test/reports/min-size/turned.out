Best direction: x (releases with inserts)

Axis  Trapped gaps  Trapped cubes  Inserts  To fill  Result
z                6              6        2        1  needs filling
y                1              1        0        1  needs filling
x                2              5        2        0  releases with inserts

Order  Piece     Slides      Cubes
    1  half +    +x (right)     74
    2  half -    -x (left)      57
    3  insert A  +y (front)      3
    4  insert B  -y (back)       2

Nothing to fill.

Mold box, 7 x 5 x 5, seen from above with x=0 y=0 at the top left.
# is the part, and + and - are the halves. Trapped cubes are letters (inserts) or * (filling).

z=0
 - - - + + + +
 - - - + + + +
 - - - + + + +
 - - - + + + +
 - - - + + + +

z=1
 - - - + + + +
 - # # # # # +
 - # # # # # +
 - # # # # # +
 - - - + + + +

z=2
 - - - + + + +
 - # B B # # +
 - # # # # + +
 - # A A A # +
 - - - + + + +

z=3
 - - - + + + +
 - # # # # # +
 - # # # # # +
 - # # # # # +
 - - - + + + +

z=4
 - - - + + + +
 - - - + + + +
 - - - + + + +
 - - - + + + +
 - - - + + + +
