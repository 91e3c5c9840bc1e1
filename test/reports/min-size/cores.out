Best direction: z (needs filling)

Axis  Trapped gaps  Trapped cubes  Cores  Inserts  To fill  Result
z                6              6      2        0        1  needs filling

Order  Piece   Slides      Cubes
    1  core 1  +y (front)      6
    2  core 2  -y (back)       4
    3  half +  +z (up)        70
    4  half -  -z (down)      55

Fill 1 cube:
  x=5 y=2 z=2

Mold box, 7 x 5 x 5, seen from above with x=0 y=0 at the top left.
# is the part, and + and - are the halves. Trapped cubes are letters (inserts) or * (filling).
Digits are side cores, which come out first.

z=0
 - - - - - - -
 - - - - - - -
 - - - - - - -
 - - - - - - -
 - - - - - - -

z=1
 - - - - - - -
 - # # # # # -
 - # # # # # -
 - # # # # # -
 - - - - - - -

z=2
 + + 2 2 + + +
 + # 2 2 # # +
 + # # # # * +
 + # 1 1 1 # +
 + + 1 1 1 + +

z=3
 + + + + + + +
 + # # # # # +
 + # # # # # +
 + # # # # # +
 + + + + + + +

z=4
 + + + + + + +
 + + + + + + +
 + + + + + + +
 + + + + + + +
 + + + + + + +
