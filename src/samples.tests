// Parts and plain definitions that several modules' tests share.
import random
import ./drawing
import ./parts { Part }
import ./space { Axis, Bounds, Direction, Point }

// Open at the top.
pub const cup = "###\n###\n###\n\n###\n#.#\n###\n"

// A hollow cube.
pub const sealed = "###\n###\n###\n\n###\n#.#\n###\n\n###\n###\n###\n"

// A deep cup, with a hole through its left and right walls.
pub const cross_drilled =
  "###\n###\n###\n\n###\n#.#\n###\n\n###\n#.#\n###\n\n###\n...\n###\n\n###\n#.#\n###\n"

// A block with pits of three cubes in its front, two in its back and one in its right side.
pub const three_pits = "#####\n#####\n#####\n\n#..##\n####.\n#...#\n\n#####\n#####\n#####\n"

// A block with a deep pit in its right side, and a shallow one in its top.
pub const deep_pit =
  "####\n####\n####\n\n####\n##..\n####\n\n####\n####\n####\n\n####\n#.##\n####\n"

// A block with an upright groove in its right side, and two pits in the groove.
pub const pitted_groove =
  "###\n##.\n###\n\n###\n#..\n###\n\n###\n##.\n###\n\n###\n#..\n###\n\n###\n##.\n###\n"

// A stack of cubes with 27 gaps, which is one more than there are letters.
pub const shelves = "#\n\n.\n\n".repeat(27) + "#\n"

// Makes a drawing from layers that have spaces between their rows. Each row is repeated to the
// right, and then ends with the margin.
pub fn from_layers(layers: [Str], repeats: Size = 1, margin: Str = "") -> Text {
  layers
    .map(layer => layer.words().map(row => "{row.repeat(repeats)}{margin}\n").join(""))
    .join("\n")
}

// A pipe that's open to the right, with this row above its bore. Each stretch of roof traps an
// insert, which has to wait for those to its right.
pub fn pipe_under(roof: Str) -> Text {
  wall = "#".repeat(roof.size + 1) + "\n"
  bore = ".".repeat(roof.size)
  [wall.repeat(3), "{wall}#{bore}\n{wall}", "{wall}#{roof}\n{wall}"].join("\n")
}

// A hollow rail, whose pattern is five cubes long.
pub fn rail(repeats: Size) -> Text {
  layers = [
    "##### ##### ##### #####",
    "##### ..... ##### #####",
    "..#.. ..... ...#. #####",
    "##### ..... ..... #####",
    "..... #.##. ##.## #####",
  ]
  from_layers(layers, repeats)
}

pub type Width = Int where 1 <= it <= 7
pub type Tenths = Int where 1 <= it <= 9

// Cubes scattered at random.
pub data Scatter { x: Width, y: Width, z: Width, density: Tenths, seed: u32 }

pub fn Scatter.drawing(self) -> Text {
  var rng = random.new(@seed), text = ""
  one_cube = rng.below(@x * @y * @z)  // A part can't be empty.
  for index in 0..@x * @y * @z {
    text.push(if index == one_cube or rng.below(10) < @density { '#' } else { '.' })
    if (index + 1) % @x == 0 { text.push('\n') }
    if (index + 1) % (@x * @y) == 0 { text.push('\n') }
  }

  text
}

pub fn Scatter.part(self) -> Part { drawing.parse(@drawing()) }

pub type LargeWidth = Int where 8 <= it <= 24

// A larger part: a block from which bars are cut at random, with some put back. Unlike a Scatter,
// it has long tunnels, overhangs and roomy hollows.
pub data Carving { x: LargeWidth, y: LargeWidth, z: LargeWidth, seed: u32 }

pub fn Carving.part(self) -> Part {
  var part = drawing.parse((("#".repeat(@x) + "\n").repeat(@y) + "\n").repeat(@z))
  var rng = random.new(@seed)
  for bar in 1..=60 {
    size = Bounds { x: 1 + rng.below(@x / 2), y: 1 + rng.below(@y / 2), z: 1 + rng.below(@z / 2) }
    x = 1 + rng.below(@x - size.x + 1)
    y = 1 + rng.below(@y - size.y + 1)
    z = 1 + rng.below(@z - size.z + 1)
    cubes = size.cubes().map(cube => Point { x: cube.x + x, y: cube.y + y, z: cube.z + z })
    part.set_all(cubes, bar % 3 == 0)
  }

  part
}

pub type PipeWidth = Int where 4 <= it <= 6
pub type HolePercent = Int where 3 <= it <= 30

// A square pipe that's open at both ends, with holes scattered over its wall.
pub data Pipe { along: Axis, width: PipeWidth, holes: HolePercent, seed: u32 }

pub fn Pipe.part(self, length: Int) -> Part {
  width = Int(@width)
  (x, y, z) = match @along {
    :x => (length, width, width)
    :y => (width, length, width)
    :z => (width, width, length)
  }

  var part = drawing.parse((("#".repeat(x) + "\n").repeat(y) + "\n").repeat(z))
  var rng = random.new(@seed)
  across = Direction.all.filter(way => way != @along.plus and way != @along.minus)
  bounds = part.bounds
  for cube in bounds.cubes() {
    is_bore = across.all(way => bounds.room_ahead(cube, way) > 1)
    if is_bore or rng.below(100) < @holes { part.set(cube, false) }
  }

  part
}

// If the mold opens along z, rounds are too slow for this one, and a side is cleared.
pub fn tangled_pipe() -> Part { Pipe { along: :x, width: 6, holes: 10, seed: 1 }.part(600) }

// Whether a cube could leave the box in this direction, if only the part were there.
pub fn sees_out(part: Part, cube: Point, direction: Direction) -> Bool {
  if not part.bounds.has(cube) { return true }
  not part.at(cube) and sees_out(part, cube.moved(direction, 1), direction)
}

// Grows a solid from one cube, and looks at whether it takes in the rest.
pub fn is_one_solid(cubes: [Point]) -> Bool {
  var joined: List<Point> = [cubes.first() else return false], rest = Set.of(cubes[1..])
  while joined.pop() is some(cube) {
    for neighbor in Direction.all.map(direction => cube.moved(direction, 1)) {
      if rest.has(neighbor) {
        _ = rest.swap_remove(neighbor)
        joined.push(neighbor)
      }
    }
  }

  rest.is_empty()
}
