Best direction: x (releases with cores)

Axis  Trapped gaps  Trapped cubes  Cores  Inserts  To fill  Result
z                2              2      2        0        0  releases with cores
y                6              6      3        0        0  releases with cores
x                3              3      1        0        0  releases with cores

Order  Piece   Slides      Cubes
    1  core 1  +z (up)         5
    2  half +  +x (right)     75
    3  half -  -x (left)      56

Nothing to fill.

Mold box, 5 x 5 x 7, seen from above with x=0 y=0 at the top left.
# is the part, and + and - are the halves. Trapped cubes are letters (inserts) or * (filling).
Digits are side cores, which come out first.

z=0
 - - + + +
 - - + + +
 - - + + +
 - - + + +
 - - + + +

z=1
 - - + + +
 - # # # +
 - # # # +
 - # # # +
 - - + + +

z=2
 - - + + +
 - # # # +
 - # 1 # +
 - # # # +
 - - + + +

z=3
 - - + + +
 - # # # +
 - # 1 # +
 - # # # +
 - - + + +

z=4
 - - + + +
 - # # # +
 - - 1 + +
 - # # # +
 - - + + +

z=5
 - - + + +
 - # # # +
 - # 1 # +
 - # # # +
 - - + + +

z=6
 - - + + +
 - - + + +
 - - 1 + +
 - - + + +
 - - + + +
