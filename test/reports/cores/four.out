Best direction: z (releases with cores)

Axis  Trapped gaps  Trapped cubes  Cores  Inserts  To fill  Result
z               14             14      4        0        0  releases with cores
y               14             14      4        0        0  releases with cores
x               14             14      4        0        0  releases with cores

Order  Piece   Slides      Cubes
    1  core 1  +x (right)     30
    2  core 2  +y (front)     29
    3  core 3  -y (back)      28
    4  core 4  -x (left)      27
    5  half +  +z (up)       150
    6  half -  -z (down)     143

Nothing to fill.

Mold box, 9 x 9 x 9, seen from above with x=0 y=0 at the top left.
# is the part, and + and - are the halves. Trapped cubes are letters (inserts) or * (filling).
Digits are side cores, which come out first.

z=0
 - - - - - - - - -
 - - - - - - - - -
 - - - - - - - - -
 - - - - - - - - -
 - - - - - - - - -
 - - - - - - - - -
 - - - - - - - - -
 - - - - - - - - -
 - - - - - - - - -

z=1
 - - - - - - - - -
 - # # # # # # # -
 - # - # # # - # -
 - # # # # # # # -
 - # - # # # - # -
 - # # # # # # # -
 - # - # # # - # -
 - # # # # # # # -
 - - - - - - - - -

z=2
 - - 3 3 3 3 3 - -
 - # 3 # # # # # -
 4 4 # # # # # 1 1
 4 # # # # # # # 1
 4 # # # # # # # 1
 4 # # # # # # # 1
 4 # # # # # # 1 1
 - # 2 # # # 2 # -
 - - 2 2 2 2 2 - -

z=3
 - - 3 3 3 3 3 - -
 - # # # # # # # -
 4 # # # # # # # 1
 4 # # # # # # # 1
 4 # # # # # # # 1
 4 # # # # # # # 1
 4 # # # # # # # 1
 - # # # # # # # -
 - - 2 2 2 2 2 - -

z=4
 + + 3 3 3 3 3 + +
 + # # # 3 # # # +
 4 # # # # # # # 1
 4 # # # # # # # 1
 4 # # # # # # 1 1
 4 # # # # # # # 1
 4 # # # # # # # 1
 + # # # # # # # +
 + + 2 2 2 2 2 + +

z=5
 + + 3 3 3 3 3 + +
 + # # # # # # # +
 4 # # # # # # # 1
 4 # # # # # # # 1
 4 # # # # # # # 1
 4 # # # # # # # 1
 4 # # # # # # # 1
 + # # # # # # # +
 + + 2 2 2 2 2 + +

z=6
 + + 3 3 3 3 3 + +
 + # # # # # 3 # +
 4 # # # # # # 1 1
 4 # # # # # # # 1
 4 # # # # # # # 1
 4 # # # # # # # 1
 4 4 # # # # # 1 1
 + # 2 # # # 2 # +
 + + 2 2 2 2 2 + +

z=7
 + + + + + + + + +
 + # # # # # # # +
 + # # # # # # # +
 + # # # # # # # +
 + # # # + # # # +
 + # # # # # # # +
 + # # # # # # # +
 + # # # # # # # +
 + + + + + + + + +

z=8
 + + + + + + + + +
 + + + + + + + + +
 + + + + + + + + +
 + + + + + + + + +
 + + + + + + + + +
 + + + + + + + + +
 + + + + + + + + +
 + + + + + + + + +
 + + + + + + + + +
