Best direction: z (releases with cores)

Axis  Trapped gaps  Trapped cubes  Cores  Inserts  To fill  Result
z                4              4      3        0        0  releases with cores
y                4              4      3        0        0  releases with cores
x                4              4      3        0        0  releases with cores

Order  Piece   Slides      Cubes
    1  core 1  +x (right)      4
    2  core 2  +y (front)      2
    3  core 3  -y (back)       2
    4  half +  +z (up)        55
    5  half -  -z (down)      42

Nothing to fill.

Mold box, 5 x 5 x 5, seen from above with x=0 y=0 at the top left.
# is the part, and + and - are the halves. Trapped cubes are letters (inserts) or * (filling).
Digits are side cores, which come out first.

z=0
 - - - - -
 - - - - -
 - - - - -
 - - - - -
 - - - - -

z=1
 - - - - -
 - # # # -
 - # - # -
 - # # # -
 - - - - -

z=2
 + + 3 + +
 + # 3 # +
 + 1 1 1 1
 + # 2 # +
 + + 2 + +

z=3
 + + + + +
 + # # # +
 + # + # +
 + # # # +
 + + + + +

z=4
 + + + + +
 + + + + +
 + + + + +
 + + + + +
 + + + + +
