Best direction: z (needs filling)

Axis  Trapped gaps  Trapped cubes  Cores  Inserts  To fill  Result
z                3              3      1        1        1  needs filling
y                3              3      1        1        1  needs filling
x                3              3      1        1        1  needs filling

Order  Piece     Slides      Cubes
    1  core 1    +x (right)      2
    2  half +    +z (up)        75
    3  half -    -z (down)      55
    4  insert A  +y (front)      1

Fill 1 cube:
  x=2 y=2 z=2

Mold box, 7 x 5 x 5, seen from above with x=0 y=0 at the top left.
# is the part, and + and - are the halves. Trapped cubes are letters (inserts) or * (filling).
Digits are side cores, which come out first.

z=0
 - - - - - - -
 - - - - - - -
 - - - - - - -
 - - - - - - -
 - - - - - - -

z=1
 - - - - - - -
 - # # # # # -
 - # # # # # -
 - # # # # # -
 - - - - - - -

z=2
 + + + + + + +
 + # # # # # +
 + # * # # 1 1
 + # # A # # +
 + + + + + + +

z=3
 + + + + + + +
 + # # # # # +
 + # # # + # +
 + # # # # # +
 + + + + + + +

z=4
 + + + + + + +
 + + + + + + +
 + + + + + + +
 + + + + + + +
 + + + + + + +
