Best direction: x (needs filling)

Axis  Trapped gaps  Trapped cubes  Inserts  To fill  Result
x                2              5        1        2  needs filling

Order  Piece     Slides      Cubes
    1  half +    +x (right)     74
    2  half -    -x (left)      57
    3  insert A  +y (front)      3

Fill 2 cubes:
  x=2 y=1 z=2
  x=3 y=1 z=2

Mold box, 7 x 5 x 5, seen from above with x=0 y=0 at the top left.
# is the part, and + and - are the halves. Trapped cubes are letters (inserts) or * (filling).

z=0
 - - - + + + +
 - - - + + + +
 - - - + + + +
 - - - + + + +
 - - - + + + +

z=1
 - - - + + + +
 - # # # # # +
 - # # # # # +
 - # # # # # +
 - - - + + + +

z=2
 - - - + + + +
 - # * * # # +
 - # # # # + +
 - # A A A # +
 - - - + + + +

z=3
 - - - + + + +
 - # # # # # +
 - # # # # # +
 - # # # # # +
 - - - + + + +

z=4
 - - - + + + +
 - - - + + + +
 - - - + + + +
 - - - + + + +
 - - - + + + +
