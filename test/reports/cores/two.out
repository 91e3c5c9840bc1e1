Best direction: y (needs filling)

Axis  Trapped gaps  Trapped cubes  Cores  Inserts  To fill  Result
z               14             14      2        0        5  needs filling
y               14             14      2        0        3  needs filling
x               14             14      2        0        4  needs filling

Order  Piece   Slides      Cubes
    1  core 1  -z (down)      31
    2  core 2  +x (right)     30
    3  half +  +y (front)    183
    4  half -  -y (back)     160

Fill 3 cubes:
  x=1 y=2 z=2
  x=1 y=6 z=6
  x=4 y=4 z=7

Mold box, 9 x 9 x 9, seen from above with x=0 y=0 at the top left.
# is the part, and + and - are the halves. Trapped cubes are letters (inserts) or * (filling).
Digits are side cores, which come out first.

z=0
 - - - - - - - - -
 - - - - - - - - -
 - - 1 1 1 1 1 - -
 - - 1 1 1 1 1 - -
 + + 1 1 1 1 1 + +
 + + 1 1 1 1 1 + +
 + + 1 1 1 1 1 + +
 + + + + + + + + +
 + + + + + + + + +

z=1
 - - - - - - - - -
 - # # # # # # # -
 - # 1 # # # 1 # -
 - # # # # # # # -
 + # 1 # # # 1 # +
 + # # # # # # # +
 + # 1 # # # 1 # +
 + # # # # # # # +
 + + + + + + + + +

z=2
 - - - - - - - - -
 - # - # # # # # -
 - * # # # # # 2 2
 - # # # # # # # 2
 + # # # # # # # 2
 + # # # # # # # 2
 + # # # # # # 2 2
 + # + # # # + # +
 + + + + + + + + +

z=3
 - - - - - - - - -
 - # # # # # # # -
 - # # # # # # # 2
 - # # # # # # # 2
 + # # # # # # # 2
 + # # # # # # # 2
 + # # # # # # # 2
 + # # # # # # # +
 + + + + + + + + +

z=4
 - - - - - - - - -
 - # # # - # # # -
 - # # # # # # # 2
 - # # # # # # # 2
 + # # # # # # 2 2
 + # # # # # # # 2
 + # # # # # # # 2
 + # # # # # # # +
 + + + + + + + + +

z=5
 - - - - - - - - -
 - # # # # # # # -
 - # # # # # # # 2
 - # # # # # # # 2
 + # # # # # # # 2
 + # # # # # # # 2
 + # # # # # # # 2
 + # # # # # # # +
 + + + + + + + + +

z=6
 - - - - - - - - -
 - # # # # # - # -
 - # # # # # # 2 2
 - # # # # # # # 2
 + # # # # # # # 2
 + # # # # # # # 2
 + * # # # # # 2 2
 + # + # # # + # +
 + + + + + + + + +

z=7
 - - - - - - - - -
 - # # # # # # # -
 - # # # # # # # -
 - # # # # # # # -
 + # # # * # # # +
 + # # # # # # # +
 + # # # # # # # +
 + # # # # # # # +
 + + + + + + + + +

z=8
 - - - - - - - - -
 - - - - - - - - -
 - - - - - - - - -
 - - - - - - - - -
 + + + + + + + + +
 + + + + + + + + +
 + + + + + + + + +
 + + + + + + + + +
 + + + + + + + + +
