Best direction: z (needs filling)

Axis  Trapped gaps  Trapped cubes  Inserts  To fill  Result
z                8              8        0        8  needs filling

Order  Piece   Slides     Cubes
    1  half +  +z (up)      122
    2  half -  -z (down)     90

Fill 8 cubes:
  x=2 y=2 z=2
  x=3 y=2 z=2
  x=4 y=2 z=2
  x=5 y=2 z=2
  x=6 y=2 z=2
  x=7 y=2 z=2
  x=8 y=2 z=2
  x=10 y=2 z=2

Mold box, 12 x 5 x 5, seen from above with x=0 y=0 at the top left.
# is the part, and + and - are the halves. Trapped cubes are letters (inserts) or * (filling).

z=0
 - - - - - - - - - - - -
 - - - - - - - - - - - -
 - - - - - - - - - - - -
 - - - - - - - - - - - -
 - - - - - - - - - - - -

z=1
 - - - - - - - - - - - -
 - # # # # # # # # # # -
 - # # # # # # # # # # -
 - # # # # # # # # # # -
 - - - - - - - - - - - -

z=2
 + + + + + + + + + + + +
 + # # # # # # # # # # +
 + # * * * * * * * + * +
 + # # # # # # # # # # +
 + + + + + + + + + + + +

z=3
 + + + + + + + + + + + +
 + # # # # # # # # # # +
 + # # # # # # # # + # +
 + # # # # # # # # # # +
 + + + + + + + + + + + +

z=4
 + + + + + + + + + + + +
 + + + + + + + + + + + +
 + + + + + + + + + + + +
 + + + + + + + + + + + +
 + + + + + + + + + + + +
