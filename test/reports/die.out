Best direction: z (needs filling)

Axis  Trapped gaps  Trapped cubes  Inserts  To fill  Result
z                3              3        2        1  needs filling
y                3              3        2        1  needs filling
x                3              3        2        1  needs filling

Order  Piece     Slides      Cubes
    1  half +    +z (up)        76
    2  half -    -z (down)      55
    3  insert A  +x (right)      1
    4  insert B  +y (front)      1

Fill 1 cube:
  x=2 y=2 z=2

Mold box, 7 x 5 x 5, seen from above with x=0 y=0 at the top left.
# is the part, and + and - are the halves. Trapped cubes are letters (inserts) or * (filling).

z=0
 - - - - - - -
 - - - - - - -
 - - - - - - -
 - - - - - - -
 - - - - - - -

z=1
 - - - - - - -
 - # # # # # -
 - # # # # # -
 - # # # # # -
 - - - - - - -

z=2
 + + + + + + +
 + # # # # # +
 + # * # # A +
 + # # B # # +
 + + + + + + +

z=3
 + + + + + + +
 + # # # # # +
 + # # # + # +
 + # # # # # +
 + + + + + + +

z=4
 + + + + + + +
 + + + + + + +
 + + + + + + +
 + + + + + + +
 + + + + + + +
