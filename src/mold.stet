// A mold that always comes apart. It's built a piece at a time, in the order of removal, and it
// refuses a piece that would hit anything. So the code that proposes pieces only has to prove that
// each is one solid.
part proofs/mold

import ./grid { Grid }
import ./parts { Part }
import ./solids { is_one_solid }
import ./space { Direction, Point, has_no_repeats, is_ahead }

// A cube that no piece has taken has to be filled. A piece is known by its turn, counted from 0.
pub type Owner = part | filling | piece(turn: Int)

pub type Mold {
  pub readonly part: Part,
  pub readonly owners: Grid<Owner>,
  pub readonly pulls: List<Direction>,  // Where each piece slides, in the order of removal.
  pieces: ProofOnly<List<List<Point>>> = proof_only([]),
}
  claim @owners.bounds == @part.bounds
  // The part owns just the cubes that were drawn.
  claim every cube: Point {
    if @part.bounds.has(cube) { (@owners.at(cube) is :part) == @part.at(cube) }
  }
  // Every piece has a turn, and only slides through itself and pieces that have already left.
  claim every cube: Point {
    if @owners.bounds.has(cube) and @owners.at(cube) is :piece(turn) {
      0 <= turn < @pulls.size and is_clear(@owners, cube, @pulls[turn], turn)
    }
  }
  // The cubes that each piece owns are one solid.
  claim @pieces.size == @pulls.size
  claim every turn, piece in @pieces {
    is_one_solid(piece) and every cube: Point {
      piece.has(cube)
        == (@owners.bounds.has(cube) and @owners.at(cube) is :piece(owner) and owner == turn)
    }
  }

// Whether all that's ahead of a cube belongs to pieces that leave by this turn.
spec fn is_clear(owners: Grid<Owner>, cube: Point, direction: Direction, turn: Int) -> Bool {
  every other: Point {
    if owners.bounds.has(other) and is_ahead(cube, other, direction) {
      owners.at(other) is :piece(other_turn) and other_turn <= turn
    }
  }
}

pub fn Mold.around(part: Part) -> Mold {
  claim result.part == part and result.pulls.is_empty()

  owners = part.map(is_solid => if is_solid { Owner.part } else { :filling })
  Mold { part, owners, pulls: [] }
}

pub fn Mold.filling(self) -> Int { @owners.count(:filling) }

pub fn Mold.cubes_to_fill(self) -> List<Point> {
  // The count by which plans are compared is the number of these cubes.
  claim result.size == @filling()

  // Each cube of filling is listed once, and nothing else is.
  claim every cube: Point { result.count_of(cube) == Int(@is_unclaimed(cube)) }

  @owners.cubes_with(:filling)
}

pub spec fn Mold.is_unclaimed(self, cube: Point) -> Bool {
  @owners.bounds.has(cube) and @owners.at(cube) is :filling
}

pub spec fn Mold.is_in(self, cube: Point, turn: Int) -> Bool {
  @owners.bounds.has(cube) and @owners.at(cube) is :piece(owner) and owner == turn
}

// How many cubes of the box a piece owns.
pub spec fn Mold.size_of(self, turn: Int) -> Int { @owners.count(:piece(turn)) }

// Whether an earlier mold's pieces are as they were, and any new ones came out of its filling.
pub spec fn Mold.only_adds_to(self, before: Mold) -> Bool {
  @part == before.part and before.pulls.is_prefix_of(@pulls) and every cube: Point {
    if before.owners.bounds.has(cube) and @owners.at(cube) != before.owners.at(cube) {
      before.is_unclaimed(cube) and @owners.at(cube) is :piece(turn) and turn >= before.pulls.size
    }
  }
}

// Whether a cube has only these cubes and earlier pieces ahead of it.
pub spec fn Mold.lets_out(self, cubes: [Point], cube: Point, direction: Direction) -> Bool {
  every other: Point {
    if @owners.bounds.has(other) and is_ahead(cube, other, direction) {
      cubes.has(other) or @owners.at(other) is :piece(_)
    }
  }
}

// Whether these cubes could be the next piece to come out.
pub spec fn Mold.is_free(self, cubes: [Point], direction: Direction) -> Bool {
  every cube in cubes { @is_unclaimed(cube) and @lets_out(cubes, cube, direction) }
}

// Makes these cubes the next piece to come out, if they're unclaimed and can slide that way.
pub fn Mold.try_pull(edit self, cubes: [Point], direction: Direction) -> Bool {
  proved require is_one_solid(cubes)
  claim @part == old @part
  claim @pulls == if result { old @pulls + [direction] } else { old @pulls }

  // A piece that's free is never refused.
  claim if (old self).is_free(cubes, direction) { result }

  // A cube only changes its owner by going from the filling to the new piece.
  claim every cube: Point {
    if @owners.bounds.has(cube) {
      if result and cubes.has(cube) {
        (old @owners).at(cube) is :filling and @owners.at(cube) == :piece((old @pulls).size)
      } else {
        @owners.at(cube) == (old @owners).at(cube)
      }
    }
  }

  // No earlier piece shrinks, and the new one is as large as its list.
  claim every earlier in 0..(old @pulls).size { @size_of(earlier) >= (old self).size_of(earlier) }
  claim if result and has_no_repeats(cubes) { @size_of((old @pulls).size) >= cubes.size }

  if not cubes.all(cube => @owners.at(cube) is :filling) { return false }
  turn = @pulls.size
  @owners.set_all(cubes, :piece(turn))
  if not can_slide(@owners, @pulls, cubes, direction) {
    @owners.set_all(cubes, :filling)
    return false
  }

  @pulls.push(direction)
  @pieces = proof_only(@pieces + [cubes])
  true
}

// Adds a piece that the caller has proved to be free.
pub fn Mold.pull(edit self, cubes: [Point], direction: Direction) {
  proved require is_one_solid(cubes), @is_free(cubes, direction)
  claim @pulls == old @pulls + [direction]

  _ = @try_pull(cubes, direction)
}

pub spec fn only_pieces_ahead(owners: Grid<Owner>, cube: Point, direction: Direction) -> Bool {
  every other: Point {
    if owners.bounds.has(other) and is_ahead(cube, other, direction) {
      owners.at(other) is :piece(_)
    }
  }
}

// Whether each piece that has had its turn has only pieces in the way that it went.
spec fn have_slid_out(owners: Grid<Owner>, pulls: [Direction]) -> Bool {
  every cube: Point {
    if owners.bounds.has(cube) and owners.at(cube) is :piece(turn) and 0 <= turn < pulls.size {
      only_pieces_ahead(owners, cube, pulls[turn])
    }
  }
}

// A cube that reaches another of its piece follows that one out, so no stretch is walked twice.
fn can_slide(
  owners: Grid<Owner>,
  pulls: [Direction],
  cubes: [Point],
  direction: Direction,
) -> Bool {
  proved require have_slid_out(owners, pulls)
  proved require every cube in cubes { owners.bounds.has(cube) }
  proved require every cube: Point {
    if owners.bounds.has(cube) and owners.at(cube) == :piece(pulls.size) { cubes.has(cube) }
  }

  claim result == every cube in cubes { only_pieces_ahead(owners, cube, direction) }

  turn = pulls.size
  for cube in cubes {
    if is_blocked(owners, pulls, cube, direction) { return false }
  }

  prove every cube in cubes { only_pieces_ahead(owners, cube, direction) } by {
    followers_get_out(owners, cubes, turn, direction, cube)
  }

  true
}

// Whether a cube hits anything before it leaves the box or reaches another cube of the new piece.
fn is_blocked(owners: Grid<Owner>, pulls: [Direction], cube: Point, direction: Direction) -> Bool {
  proved require owners.bounds.has(cube), have_slid_out(owners, pulls)
  claim if result {
    not only_pieces_ahead(owners, cube, direction)
  } else {
    leaves_or_follows(owners, cube, pulls.size, direction)
  }

  var ahead = cube.moved(direction, 1)
  while owners.bounds.has(ahead) {
    invariant is_ahead(cube, ahead, direction)
    invariant only_pieces_between(owners, cube, ahead, direction)

    :piece(turn) = owners.at(ahead) else return true
    if turn == pulls.size { return false }

    // An earlier piece that slid this way has shown that the rest of the path is clear.
    if pulls.get(turn) == direction { return false }
    ahead = ahead.moved(direction, 1)
  }

  false
}
