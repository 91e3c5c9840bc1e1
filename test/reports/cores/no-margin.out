Best direction: x (releases with cores)

Axis  Trapped gaps  Trapped cubes  Cores  Inserts  To fill  Result
z                8              9      3        0        1  needs filling
y                5              5      1        0        3  needs filling
x                4              4      2        0        0  releases with cores

Order  Piece   Slides      Cubes
    1  core 1  -y (back)       9
    2  core 2  +y (front)      2
    3  half +  +x (right)     85
    4  half -  -x (left)      81

Nothing to fill.

Mold box, 6 x 6 x 6, seen from above with x=0 y=0 at the top left.
# is the part, and + and - are the halves. Trapped cubes are letters (inserts) or * (filling).
Digits are side cores, which come out first.

z=0
 - - - + + +
 - - - + + +
 - - - + + +
 - - - + + +
 - - - + + +
 - - - + + +

z=1
 - - - + + +
 - # # # + +
 - - - # # +
 - # # # # +
 - # # # # +
 - - - + + +

z=2
 - - 1 + + +
 - # 1 # # +
 - # # # # +
 - - - - # +
 - # 2 # # +
 - - 2 + + +

z=3
 - - 1 + + +
 - - 1 # + +
 - - 1 + + +
 - # 1 # + +
 - - # # # +
 - - - + + +

z=4
 - - 1 + + +
 - - 1 + + +
 - # 1 # + +
 - # # # # +
 - # # # + +
 - - - + + +

z=5
 - - - + + +
 - - - + + +
 - - - + + +
 - - - + + +
 - - - + + +
 - - - + + +
