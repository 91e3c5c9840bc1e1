Best direction: z (releases with two halves)

Axis  Trapped gaps  Trapped cubes  Inserts  To fill  Result
z                0              0        0        0  releases with two halves
y                0              0        0        0  releases with two halves
x                0              0        0        0  releases with two halves

Order  Piece   Slides     Cubes
    1  half +  +z (up)       30
    2  half -  -z (down)     16

Nothing to fill.

Mold box, 4 x 4 x 3, seen from above with x=0 y=0 at the top left.
# is the part, and + and - are the halves. Trapped cubes are letters (inserts) or * (filling).

z=0
 - - - -
 - - - -
 - - - -
 - - - -

z=1
 + + + +
 + # + +
 + + # +
 + + + +

z=2
 + + + +
 + + + +
 + + + +
 + + + +
