// A mold that always comes apart. It's built a piece at a time, in the order of removal, and it
// refuses a piece that would hit anything. So the code that proposes pieces needn't be trusted.
import ./drawing { Part }
import ./grid { Grid }
import ./space { Direction, Point }

// A cube that no piece has taken has to be filled. A piece is known by its turn, counted from 0.
pub type Owner = part | filling | piece(turn: Int)

pub type Mold {
  pub readonly owners: Grid<Owner>,
  pub readonly pulls: List<Direction>,  // Where each piece slides, in the order of removal.
}

pub fn Mold.around(part: Part) -> Mold {
  Mold { owners: part.map(is_solid => if is_solid { Owner.part } else { :filling }), pulls: [] }
}

pub fn Mold.filling(self) -> Int { @owners.count(:filling) }

// Makes these cubes the next piece to come out, if they're unclaimed and can slide that way.
pub fn Mold.try_pull(edit self, cubes: [Point], direction: Direction) -> Bool {
  if not cubes.all(cube => @owners.at(cube) is :filling) { return false }
  turn = @pulls.size
  @owners.set_all(cubes, :piece(turn))
  if not can_slide(@owners, cubes, turn, direction) {
    @owners.set_all(cubes, :filling)
    return false
  }

  @pulls.push(direction)
  true
}

// A cube that's right behind another of its piece follows that one out, so it isn't walked.
fn can_slide(owners: Grid<Owner>, cubes: [Point], turn: Int, direction: Direction) -> Bool {
  for cube in cubes {
    next = cube.moved(direction, 1)
    is_follower = owners.bounds.has(next) and owners.at(next) == :piece(turn)
    if not is_follower and not has_only_pieces_ahead(owners, cube, direction) { return false }
  }

  true
}

fn has_only_pieces_ahead(owners: Grid<Owner>, cube: Point, direction: Direction) -> Bool {
  var ahead = cube.moved(direction, 1)
  while owners.bounds.has(ahead) {
    if owners.at(ahead) is not :piece(_) { return false }
    ahead = ahead.moved(direction, 1)
  }

  true
}
