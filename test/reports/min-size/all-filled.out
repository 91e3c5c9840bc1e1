Best direction: y (needs filling)

Axis  Trapped gaps  Trapped cubes  Inserts  To fill  Result
z                6              6        1        3  needs filling
y                1              1        0        1  needs filling
x                2              5        1        2  needs filling

Order  Piece   Slides      Cubes
    1  half +  +y (front)     78
    2  half -  -y (back)      57

Fill 1 cube:
  x=5 y=2 z=2

Mold box, 7 x 5 x 5, seen from above with x=0 y=0 at the top left.
# is the part, and + and - are the halves. Trapped cubes are letters (inserts) or * (filling).

z=0
 - - - - - - -
 - - - - - - -
 + + + + + + +
 + + + + + + +
 + + + + + + +

z=1
 - - - - - - -
 - # # # # # -
 + # # # # # +
 + # # # # # +
 + + + + + + +

z=2
 - - - - - - -
 - # - - # # -
 + # # # # * +
 + # + + + # +
 + + + + + + +

z=3
 - - - - - - -
 - # # # # # -
 + # # # # # +
 + # # # # # +
 + + + + + + +

z=4
 - - - - - - -
 - - - - - - -
 + + + + + + +
 + + + + + + +
 + + + + + + +
