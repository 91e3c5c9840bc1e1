Best direction: z (releases with inserts)

Axis  Trapped gaps  Trapped cubes  Inserts  To fill  Result
z               27             27       27        0  releases with inserts

Order  Piece      Slides      Cubes
    1  half +     +z (up)       233
    2  half -     -z (down)     225
    3  insert A   +x (right)      1
    4  insert B   +x (right)      1
    5  insert C   +x (right)      1
    6  insert D   +x (right)      1
    7  insert E   +x (right)      1
    8  insert F   +x (right)      1
    9  insert G   +x (right)      1
   10  insert H   +x (right)      1
   11  insert I   +x (right)      1
   12  insert J   +x (right)      1
   13  insert K   +x (right)      1
   14  insert L   +x (right)      1
   15  insert M   +x (right)      1
   16  insert N   +x (right)      1
   17  insert O   +x (right)      1
   18  insert P   +x (right)      1
   19  insert Q   +x (right)      1
   20  insert R   +x (right)      1
   21  insert S   +x (right)      1
   22  insert T   +x (right)      1
   23  insert U   +x (right)      1
   24  insert V   +x (right)      1
   25  insert W   +x (right)      1
   26  insert X   +x (right)      1
   27  insert Y   +x (right)      1
   28  insert Z   +x (right)      1
   29  insert AA  +x (right)      1

Nothing to fill.

Mold box, 3 x 3 x 57, seen from above with x=0 y=0 at the top left.
# is the part, and + and - are the halves. Trapped cubes are letters (inserts) or * (filling).

z=0
  -  -  -
  -  -  -
  -  -  -

z=1
  -  -  -
  -  #  -
  -  -  -

z=2
  -  -  -
  -  A  -
  -  -  -

z=3
  -  -  -
  -  #  -
  -  -  -

z=4
  -  -  -
  -  B  -
  -  -  -

z=5
  -  -  -
  -  #  -
  -  -  -

z=6
  -  -  -
  -  C  -
  -  -  -

z=7
  -  -  -
  -  #  -
  -  -  -

z=8
  -  -  -
  -  D  -
  -  -  -

z=9
  -  -  -
  -  #  -
  -  -  -

z=10
  -  -  -
  -  E  -
  -  -  -

z=11
  -  -  -
  -  #  -
  -  -  -

z=12
  -  -  -
  -  F  -
  -  -  -

z=13
  -  -  -
  -  #  -
  -  -  -

z=14
  -  -  -
  -  G  -
  -  -  -

z=15
  -  -  -
  -  #  -
  -  -  -

z=16
  -  -  -
  -  H  -
  -  -  -

z=17
  -  -  -
  -  #  -
  -  -  -

z=18
  -  -  -
  -  I  -
  -  -  -

z=19
  -  -  -
  -  #  -
  -  -  -

z=20
  -  -  -
  -  J  -
  -  -  -

z=21
  -  -  -
  -  #  -
  -  -  -

z=22
  -  -  -
  -  K  -
  -  -  -

z=23
  -  -  -
  -  #  -
  -  -  -

z=24
  -  -  -
  -  L  -
  -  -  -

z=25
  -  -  -
  -  #  -
  -  -  -

z=26
  -  -  -
  -  M  -
  -  -  -

z=27
  -  -  -
  -  #  -
  -  -  -

z=28
  +  +  +
  +  N  +
  +  +  +

z=29
  +  +  +
  +  #  +
  +  +  +

z=30
  +  +  +
  +  O  +
  +  +  +

z=31
  +  +  +
  +  #  +
  +  +  +

z=32
  +  +  +
  +  P  +
  +  +  +

z=33
  +  +  +
  +  #  +
  +  +  +

z=34
  +  +  +
  +  Q  +
  +  +  +

z=35
  +  +  +
  +  #  +
  +  +  +

z=36
  +  +  +
  +  R  +
  +  +  +

z=37
  +  +  +
  +  #  +
  +  +  +

z=38
  +  +  +
  +  S  +
  +  +  +

z=39
  +  +  +
  +  #  +
  +  +  +

z=40
  +  +  +
  +  T  +
  +  +  +

z=41
  +  +  +
  +  #  +
  +  +  +

z=42
  +  +  +
  +  U  +
  +  +  +

z=43
  +  +  +
  +  #  +
  +  +  +

z=44
  +  +  +
  +  V  +
  +  +  +

z=45
  +  +  +
  +  #  +
  +  +  +

z=46
  +  +  +
  +  W  +
  +  +  +

z=47
  +  +  +
  +  #  +
  +  +  +

z=48
  +  +  +
  +  X  +
  +  +  +

z=49
  +  +  +
  +  #  +
  +  +  +

z=50
  +  +  +
  +  Y  +
  +  +  +

z=51
  +  +  +
  +  #  +
  +  +  +

z=52
  +  +  +
  +  Z  +
  +  +  +

z=53
  +  +  +
  +  #  +
  +  +  +

z=54
  +  +  +
  + AA  +
  +  +  +

z=55
  +  +  +
  +  #  +
  +  +  +

z=56
  +  +  +
  +  +  +
  +  +  +
