Best direction: x (releases with cores)

Axis  Trapped gaps  Trapped cubes  Cores  Inserts  To fill  Result
x                7             13      2        0        0  releases with cores

Order  Piece   Slides      Cubes
    1  core 1  -y (back)      34
    2  core 2  +z (up)        10
    3  half +  +x (right)    168
    4  half -  -x (left)     164

Nothing to fill.

Mold box, 12 x 6 x 7, seen from above with x=0 y=0 at the top left.
# is the part, and + and - are the halves. Trapped cubes are letters (inserts) or * (filling).
Digits are side cores, which come out first.

z=0
 - - - - - - + + + + + +
 - - - - - - + + + + + +
 - - - - - - + + + + + +
 - - - - - - + + + + + +
 - - - - - - + + + + + +
 - - - - - - + + + + + +

z=1
 - - - - - - + + + + + +
 - # # # # # # # # # # +
 - # # # # # # # # # # +
 - # # # # # # # # # # +
 - # # # # # # # # # # +
 - - - - - - + + + + + +

z=2
 - - - - - - + + + + + +
 - # # # # # # # # # # +
 - - - - - - + + + + + +
 - # # # # # # # # # # +
 - # # # # # # # # # # +
 - - - - - - + + + + + +

z=3
 - - 1 1 1 1 1 1 + + + +
 - - - # 1 1 1 1 # + + +
 - - - - - 1 1 1 + + + +
 - - - - # 1 1 1 2 # + +
 - # # # # # # # # # # +
 - - - - - - + + + + + +

z=4
 - - 1 1 1 1 1 1 + + + +
 - # # # # # # # # # # +
 - - - - - - + + + + + +
 - - - - - - + + 2 + + +
 - # # # # # # # # # # +
 - - - - - - + + + + + +

z=5
 - - 1 1 1 1 1 1 + + + +
 - - 1 - - 1 + 1 + + + +
 - # 1 # # 1 # 1 # # + +
 - # # 2 # # # # 2 # # +
 - # # # # # # # # # # +
 - - - - - - + + + + + +

z=6
 - - - - - - + + + + + +
 - - - - - - + + + + + +
 - - - - - - + + + + + +
 - - - 2 2 2 2 2 2 + + +
 - - - - - - + + + + + +
 - - - - - - + + + + + +
