Best direction: x (needs filling)

Axis  Trapped gaps  Trapped cubes  Inserts  To fill  Result
z               22             40        0       40  needs filling
y               24             36        0       36  needs filling
x                7             13        0       13  needs filling

Order  Piece   Slides      Cubes
    1  half +  +x (right)    181
    2  half -  -x (left)     182

Fill 13 cubes:
  x=4 y=1 z=3
  x=5 y=1 z=3
  x=6 y=1 z=3
  x=7 y=1 z=3
  x=5 y=3 z=3
  x=6 y=3 z=3
  x=7 y=3 z=3
  x=8 y=3 z=3
  x=2 y=2 z=5
  x=5 y=2 z=5
  x=7 y=2 z=5
  x=3 y=3 z=5
  x=8 y=3 z=5

Mold box, 12 x 6 x 7, seen from above with x=0 y=0 at the top left.
# is the part, and + and - are the halves. Trapped cubes are letters (inserts) or * (filling).

z=0
 - - - - - - + + + + + +
 - - - - - - + + + + + +
 - - - - - - + + + + + +
 - - - - - - + + + + + +
 - - - - - - + + + + + +
 - - - - - - + + + + + +

z=1
 - - - - - - + + + + + +
 - # # # # # # # # # # +
 - # # # # # # # # # # +
 - # # # # # # # # # # +
 - # # # # # # # # # # +
 - - - - - - + + + + + +

z=2
 - - - - - - + + + + + +
 - # # # # # # # # # # +
 - - - - - - + + + + + +
 - # # # # # # # # # # +
 - # # # # # # # # # # +
 - - - - - - + + + + + +

z=3
 - - - - - - + + + + + +
 - - - # * * * * # + + +
 - - - - - - + + + + + +
 - - - - # * * * * # + +
 - # # # # # # # # # # +
 - - - - - - + + + + + +

z=4
 - - - - - - + + + + + +
 - # # # # # # # # # # +
 - - - - - - + + + + + +
 - - - - - - + + + + + +
 - # # # # # # # # # # +
 - - - - - - + + + + + +

z=5
 - - - - - - + + + + + +
 - - - - - - + + + + + +
 - # * # # * # * # # + +
 - # # * # # # # * # # +
 - # # # # # # # # # # +
 - - - - - - + + + + + +

z=6
 - - - - - - + + + + + +
 - - - - - - + + + + + +
 - - - - - - + + + + + +
 - - - - - - + + + + + +
 - - - - - - + + + + + +
 - - - - - - + + + + + +
