// A slow, plain model of the rules for cores and halves. It shares no code with the planner.
import ./parts { Part }
import ./pieces { Piece, Pieces }
import ./samples { is_one_solid, sees_out }
import ./space { Axis, Direction, Point }

data Model { part: Part, trapped: Set<Point>, halves: List<Piece>, in_cores: Set<Point> = Set() }

// The cubes from this one to the edge of the box, going against a direction.
fn line_from(part: Part, start: Point, side: Direction) -> List<Point> {
  var line = List<Point>()
  while part.bounds.has(start.moved(side, -line.size)) { line.push(start.moved(side, -line.size)) }
  line
}

fn half_of(part: Part, axis: Axis, cube: Point) -> Direction? {
  if not sees_out(part, cube, axis.plus) {
    return if sees_out(part, cube, axis.minus) { axis.minus } else { none }
  }

  if not sees_out(part, cube, axis.minus) { return axis.plus }
  is_lower = line_from(part, cube, axis.plus).size < line_from(part, cube, axis.minus).size
  if is_lower { axis.minus } else { axis.plus }
}

fn Model.pin(self, start: Point, side: Direction, is_short: Bool) -> List<Point> {
  line = line_from(@part, start, side)
  open = line[..line.find_where(cube => @part.at(cube) or @in_cores.has(cube)) else line.size]
  first = open.find_where(cube => @trapped.has(cube)) else return []
  last = open.find_last_where(cube => @trapped.has(cube)) else return []
  run = open[first..].find_where(cube => not @trapped.has(cube)) else (open.size - first)
  copy open[..if is_short { first + run } else { last + 1 }]
}

fn is_within(value: Int, values: [Int]) -> Bool {
  values.any(each => each <= value) and values.any(each => each >= value)
}

fn Model.core(self, side: Direction, is_short: Bool) -> Set<Point> {
  wall = @part.bounds.cubes().filter(cube => not @part.bounds.has(cube.moved(side, 1)))
  pins = Set.of(wall.flat_map(start => @pin(start, side, is_short)))
  ends = wall.filter(cube => pins.has(cube))
  (xs, ys, zs) = (ends.map(end => end.x), ends.map(end => end.y), ends.map(end => end.z))
  plate =
    wall.filter(cube => is_within(cube.x, xs) and is_within(cube.y, ys) and is_within(cube.z, zs))
  pins.union(Set.of(plate))
}

fn Model.cuts_a_half(self, core: Set<Point>) -> Bool {
  @halves.any(half => not is_one_solid(half.cubes.filter(cube => not core.has(cube))))
}

fn Model.offer(self, side: Direction) -> Piece? {
  var core = @core(side, is_short: false)
  if @cuts_a_half(core) {
    core = @core(side, is_short: true)
    if @cuts_a_half(core) { return none }
  }

  if core.size == 0 { return none }
  Piece { side, cubes: @part.bounds.cubes().filter(cube => core.has(cube)) }
}

pub fn cores_and_halves(part: Part, axis: Axis, max_cores: Int) -> Pieces {
  empty = part.bounds.cubes().filter(cube => not part.at(cube))
  trapped = Set.of(empty.filter(cube => half_of(part, axis, cube) is none))
  halves = [axis.plus, axis.minus].map(side => Piece {
    side,
    cubes: empty.filter(cube => half_of(part, axis, cube) == side),
  })

  var model = Model { part, trapped, halves }, cores = List<Piece>()
  var sides: List<Direction> = [:right, :left, :front, :back, :up, :down]
  sides.retain(side => side != axis.plus and side != axis.minus)
  while cores.size < max_cores {
    offers = sides.filter_map(side => model.offer(side))
    scores = offers.map(offer => offer.cubes.count(cube => trapped.has(cube)))
    best = scores.find_where(score => score == scores.max()) else break
    model.in_cores.extend(offers[best].cubes)
    for edit half in model.halves { half.cubes.retain(cube => not model.in_cores.has(cube)) }
    sides.retain(side => side != offers[best].side)
    cores.push(offers[best])
  }

  Pieces { cores, halves: model.halves }
}
