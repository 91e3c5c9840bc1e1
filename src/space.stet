// Cubes, the directions in which they slide, and boxes of them.

pub table Axis | plus: Direction | minus: Direction {
  x            | :right          | :left
  y            | :front          | :back
  z            | :up             | :down
}

pub table Direction | label: Str {
  right             | "+x"
  left              | "-x"
  front             | "+y"
  back              | "-y"
  up                | "+z"
  down              | "-z"
}

pub spec fn is_sideways(side: Direction, axis: Axis) -> Bool {
  side != axis.plus and side != axis.minus
}

// The place of a unit cube.
pub data Point { x: Int, y: Int, z: Int }

pub fn Point.moved(self, direction: Direction, steps: Int) -> Point {
  match direction {
    :right => Point { ..self, x: @x + steps }
    :left => Point { ..self, x: @x - steps }
    :front => Point { ..self, y: @y + steps }
    :back => Point { ..self, y: @y - steps }
    :up => Point { ..self, z: @z + steps }
    :down => Point { ..self, z: @z - steps }
  }
}

pub spec fn Point.along(self, axis: Axis) -> Int {
  match axis {
    :x => @x
    :y => @y
    :z => @z
  }
}

pub spec fn has_no_repeats(cubes: [Point]) -> Bool {
  every cube: Point { cubes.count_of(cube) <= 1 }
}

pub type Length = Int where it >= 1

// A box of cubes that has one corner at (0, 0, 0), and these lengths.
pub data Bounds { x: Length, y: Length, z: Length }

pub fn Bounds.has(self, cube: Point) -> Bool {
  0 <= cube.x < @x and 0 <= cube.y < @y and 0 <= cube.z < @z
}

pub fn Bounds.length(self, axis: Axis) -> Length {
  match axis {
    :x => @x
    :y => @y
    :z => @z
  }
}

// How many cubes of the box are ahead of this one.
pub fn Bounds.room_ahead(self, cube: Point, direction: Direction) -> Int {
  match direction {
    :right => @x - 1 - cube.x
    :left => cube.x
    :front => @y - 1 - cube.y
    :back => cube.y
    :up => @z - 1 - cube.z
    :down => cube.z
  }
}

pub spec fn Bounds.is_on_face(self, cube: Point, side: Direction) -> Bool {
  @has(cube) and @room_ahead(cube, side) == 0
}

// The last cube of the box that this one slides through.
pub fn Bounds.exit(self, cube: Point, direction: Direction) -> Point {
  match direction {
    :right => Point { ..cube, x: @x - 1 }
    :left => Point { ..cube, x: 0 }
    :front => Point { ..cube, y: @y - 1 }
    :back => Point { ..cube, y: 0 }
    :up => Point { ..cube, z: @z - 1 }
    :down => Point { ..cube, z: 0 }
  }
}

// Every cube, in the order that a drawing has them: by layer, then by row, then from the left.
pub fn Bounds.cubes(self) -> Block {
  claim every cube: Point { result.will_visit(cube) == @has(cube) }

  Block.between(Point { x: 0, y: 0, z: 0 }, Point { x: @x - 1, y: @y - 1, z: @z - 1 })
}

// The outermost cubes on one side. Each column that runs in that direction ends in one of them.
pub fn Bounds.face(self, side: Direction) -> Block {
  claim every cube: Point { result.will_visit(cube) == @is_on_face(cube, side) }

  var low = Point { x: 0, y: 0, z: 0 }, high = Point { x: @x - 1, y: @y - 1, z: @z - 1 }
  match side {
    :right => low.x = high.x
    :left => high.x = 0
    :front => low.y = high.y
    :back => high.y = 0
    :up => low.z = high.z
    :down => high.z = 0
  }

  Block.between(low, high)
}

// Visits the cubes from one corner to the opposite one, including both.
pub type Block { pub readonly low: Point, pub readonly high: Point, pub readonly upcoming: Point }
  claim @low.x <= @upcoming.x <= @high.x and @low.y <= @upcoming.y <= @high.y
  claim @low.z <= @upcoming.z

fn Block.between(low: Point, high: Point) -> Block {
  proved require low.x <= high.x, low.y <= high.y

  Block { low, high, upcoming: low }
}

pub spec fn is_between(low: Point, cube: Point, high: Point) -> Bool {
  low.x <= cube.x <= high.x and low.y <= cube.y <= high.y and low.z <= cube.z <= high.z
}

// Whether these cubes are all between two corners, and touch all six sides of that block.
pub spec fn fits_tightly(cubes: [Point], low: Point, high: Point) -> Bool {
  (every cube in cubes { is_between(low, cube, high) })
    and (any cube in cubes { cube.x == low.x })
    and (any cube in cubes { cube.x == high.x })
    and (any cube in cubes { cube.y == low.y })
    and (any cube in cubes { cube.y == high.y })
    and (any cube in cubes { cube.z == low.z })
    and (any cube in cubes { cube.z == high.z })
}

// The smallest block that holds all these cubes.
pub fn Block.around(cubes: [Point]) -> Block {
  require cubes.size > 0
  claim every cube: Point {
    result.will_visit(cube) == is_between(result.low, cube, result.high)
  }

  claim fits_tightly(cubes, result.low, result.high)

  var low = cubes[0], high = cubes[0]
  for cube in cubes {
    low = Point { x: min(low.x, cube.x), y: min(low.y, cube.y), z: min(low.z, cube.z) }
    high = Point { x: max(high.x, cube.x), y: max(high.y, cube.y), z: max(high.z, cube.z) }
  }

  Block.between(low, high)
}

pub spec fn Block.will_visit(self, cube: Point) -> Bool {
  @low.x <= cube.x <= @high.x
    and @low.y <= cube.y <= @high.y
    and cube.z <= @high.z
    and (@upcoming.z, @upcoming.y, @upcoming.x) <= (cube.z, cube.y, cube.x)
}

pub Block is Iterator {
  fn next(edit self) -> Point? {
    // It visits each of its cubes once.
    claim if result is some(visited) { not @will_visit(visited) }
    claim every other: Point {
      (old self).will_visit(other)
        == (result is some(visited) and (other == visited or @will_visit(other)))
    }

    cube = @upcoming
    if cube.z > @high.z { return none }
    @upcoming = if cube.x < @high.x {
      Point { ..cube, x: cube.x + 1 }
    } else if cube.y < @high.y {
      Point { x: @low.x, y: cube.y + 1, z: cube.z }
    } else {
      Point { ..@low, z: cube.z + 1 }
    }

    cube
  }
}

// Whether a cube that slides from one place, in this direction, passes through the other.
pub spec fn is_ahead(from: Point, to: Point, direction: Direction) -> Bool {
  match direction {
    :right => to.x > from.x and to.y == from.y and to.z == from.z
    :left => to.x < from.x and to.y == from.y and to.z == from.z
    :front => to.y > from.y and to.x == from.x and to.z == from.z
    :back => to.y < from.y and to.x == from.x and to.z == from.z
    :up => to.z > from.z and to.x == from.x and to.y == from.y
    :down => to.z < from.z and to.x == from.x and to.y == from.y
  }
}

pub spec fn share_a_face(a: Point, b: Point) -> Bool { steps_between(a, b) == 1 }

pub spec fn steps_between(a: Point, b: Point) -> Int {
  apart(a.x, b.x) + apart(a.y, b.y) + apart(a.z, b.z)
}

spec fn apart(a: Int, b: Int) -> Int { max(a - b, b - a) }

pub spec fn share_a_column(a: Point, b: Point, axis: Axis) -> Bool {
  (axis == :x or a.x == b.x) and (axis == :y or a.y == b.y) and (axis == :z or a.z == b.z)
}
