Best direction: x (needs filling)

Axis  Trapped gaps  Trapped cubes  Cores  Inserts  To fill  Result
z                1              3      2        0        1  needs filling
y                2              4      2        0        1  needs filling
x                1              3      1        0        1  needs filling

Order  Piece   Slides      Cubes
    1  core 1  -z (down)       9
    2  half +  +x (right)    173
    3  half -  -x (left)     139

Fill 1 cube:
  x=3 y=3 z=3 (not joined to the part)

Mold box, 7 x 7 x 7, seen from above with x=0 y=0 at the top left.
# is the part, and + and - are the halves. Trapped cubes are letters (inserts) or * (filling).
Digits are side cores, which come out first.

z=0
 - - - + + + +
 - - - + + + +
 - - - + + + +
 - - 1 1 1 + +
 - - - + + + +
 - - - + + + +
 - - - + + + +

z=1
 - - - + + + +
 - - - + + + +
 - - - # + + +
 - - 1 # 1 + +
 - - - + + + +
 - - - + + + +
 - - - + + + +

z=2
 - - - + + + +
 - - - # + + +
 - - - # + + +
 - - 1 + 1 + +
 - - - + + + +
 - - - + + + +
 - - - + + + +

z=3
 - - - + + + +
 - - # # + + +
 - # # + + + +
 - # 1 * 1 # +
 - # # + + + +
 - - # # # + +
 - - - + + + +

z=4
 - - - + + + +
 - - - + + + +
 - - - + + + +
 - - - - # # +
 - - - - # + +
 - - - - # + +
 - - - + + + +

z=5
 - - - + + + +
 - - - + + + +
 - - - + + + +
 - - - # # + +
 - - - + + + +
 - - - + + + +
 - - - + + + +

z=6
 - - - + + + +
 - - - + + + +
 - - - + + + +
 - - - + + + +
 - - - + + + +
 - - - + + + +
 - - - + + + +
