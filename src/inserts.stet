// Frees trapped cubes with inserts, which slide off sideways once the halves are gone.
//
// The search is greedy, and takes large inserts first so that it needs few. It frees every cube
// that can be freed, but not always with the fewest inserts.
import ./grid { Grid }
import ./mold { Mold }
import ./solids
import ./space { Axis, Direction, Point }

// How much of a column an insert may take, looking in from one side.
type Reach =
  | up_to_the_part  // All its trapped cubes. Such an insert may be behind another.
  | first_gap       // Only the outermost run of them, so nothing can be in the way.

data Insert { side: Direction, cubes: List<Point> }

// The unclaimed cubes that the part doesn't hide from this side.
fn in_sight(mold: Mold, side: Direction, reach: Reach) -> List<Point> {
  var seen = List<Point>()
  for start in mold.owners.bounds.face(side) {
    var cube = start
    seen_before = seen.size
    while mold.owners.bounds.has(cube) {
      match mold.owners.at(cube) {
        :part => break
        :filling => seen.push(cube)
        :piece(_) => if reach is :first_gap and seen.size > seen_before { break }
      }

      cube = cube.moved(side, -1)
    }
  }

  seen
}

// Every solid that's in sight from a side, largest first. Those of different sides may overlap.
fn candidates(mold: Mold, axis: Axis, reach: Reach) -> List<Insert> {
  var found = List<Insert>()
  for side in Direction.all {
    if side == axis.plus or side == axis.minus { continue }
    for cubes in take solids.split(mold.owners.bounds, in_sight(mold, side, reach)) {
      found.push(Insert { side, cubes })
    }
  }

  found.sort_by_int(insert => -insert.cubes.size)
  found
}

// Pulls each candidate that can slide and that overlaps no larger one, and says if there was any.
// A large one that has to wait still reserves its cubes, or small ones would nibble it to bits.
fn pull_round(edit mold: Mold, axis: Axis, reach: Reach) -> Bool {
  var is_reserved = Grid.filled(mold.owners.bounds, false), has_pulled = false
  for insert in candidates(mold, axis, reach) {
    is_contested = insert.cubes.any(cube => is_reserved.at(cube))
    if not is_contested and mold.try_pull(insert.cubes, insert.side) { has_pulled = true }
    is_reserved.set_all(insert.cubes, true)
  }

  has_pulled
}

// Adds inserts to a mold whose halves open along this axis, until no more can slide.
pub fn add_all(edit mold: Mold, axis: Axis) {
  loop {
    if pull_round(edit mold, axis, :up_to_the_part) { continue }

    // Any candidates that are left block each other, so they have to be cut smaller.
    if not pull_round(edit mold, axis, :first_gap) { return }
  }
}
