Best direction: z (needs filling)

Axis  Trapped gaps  Trapped cubes  Inserts  To fill  Result
z                6              6        1        3  needs filling

Order  Piece     Slides      Cubes
    1  half +    +z (up)        75
    2  half -    -z (down)      55
    3  insert A  +y (front)      3

Fill 3 cubes:
  x=2 y=1 z=2
  x=3 y=1 z=2
  x=5 y=2 z=2

Mold box, 7 x 5 x 5, seen from above with x=0 y=0 at the top left.
# is the part, and + and - are the halves. Trapped cubes are letters (inserts) or * (filling).

z=0
 - - - - - - -
 - - - - - - -
 - - - - - - -
 - - - - - - -
 - - - - - - -

z=1
 - - - - - - -
 - # # # # # -
 - # # # # # -
 - # # # # # -
 - - - - - - -

z=2
 + + + + + + +
 + # * * # # +
 + # # # # * +
 + # A A A # +
 + + + + + + +

z=3
 + + + + + + +
 + # # # # # +
 + # # # # # +
 + # # # # # +
 + + + + + + +

z=4
 + + + + + + +
 + + + + + + +
 + + + + + + +
 + + + + + + +
 + + + + + + +
