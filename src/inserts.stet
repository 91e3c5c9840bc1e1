// Frees trapped cubes with inserts, which slide off sideways once the halves are gone.
//
// The search is greedy, and takes large inserts first so that it needs few. It frees every cube
// that can be freed, but not always with the fewest inserts.
import ./grid { Grid }
import ./mold { Mold }
import ./solids
import ./space { Axis, Direction, Point }

// The most inserts that a mold may have.
pub type Limit = Int where it >= 0, "can't be negative"

// How much of a column an insert may take, looking in from one side.
type Reach =
  | up_to_the_part  // All its trapped cubes. Such an insert may be behind another.
  | first_gap       // Only the outermost run of them, so nothing can be in the way.

data Insert { side: Direction, cubes: List<Point> }

// The unclaimed cubes that the part doesn't hide from this side.
fn in_sight(mold: Mold, side: Direction, reach: Reach) -> List<Point> {
  var seen = List<Point>()
  for start in mold.owners.bounds.face(side) {
    var cube = start
    seen_before = seen.size
    while mold.owners.bounds.has(cube) {
      match mold.owners.at(cube) {
        :part => break
        :filling => seen.push(cube)
        :piece(_) => if reach is :first_gap and seen.size > seen_before { break }
      }

      cube = cube.moved(side, -1)
    }
  }

  seen
}

// Every solid that's in sight from a side, largest first. Those of different sides may overlap.
fn candidates(mold: Mold, axis: Axis, reach: Reach) -> List<Insert> {
  var found = List<Insert>()
  for side in Direction.all {
    if side == axis.plus or side == axis.minus { continue }
    for cubes in take solids.split(mold.owners.bounds, in_sight(mold, side, reach)) {
      found.push(Insert { side, cubes })
    }
  }

  found.sort_by_int(insert => -insert.cubes.size)
  found
}

// Pulls each candidate that can slide and that overlaps no larger one, and returns those.
// A large one that has to wait still reserves its cubes, or small ones would nibble it to bits.
fn pull_round(edit mold: Mold, axis: Axis, reach: Reach) -> List<Insert> {
  var is_reserved = Grid.filled(mold.owners.bounds, false), pulled = List<Insert>()
  for insert in take candidates(mold, axis, reach) {
    is_contested = insert.cubes.any(cube => is_reserved.at(cube))
    is_reserved.set_all(insert.cubes, true)
    if not is_contested and mold.try_pull(insert.cubes, insert.side) { pulled.push(insert) }
  }

  pulled
}

fn pull_all(edit mold: Mold, axis: Axis) -> List<Insert> {
  var all = List<Insert>()
  loop {
    var pulled = pull_round(edit mold, axis, :up_to_the_part)

    // If the candidates that are left block each other, they have to be cut smaller.
    if pulled.is_empty() { pulled = pull_round(edit mold, axis, :first_gap) }
    if pulled.is_empty() { return all }
    all.append(pulled)
  }
}

// The turn of a piece of the unlimited mold that's in this one's way and hasn't been pulled yet.
fn find_blocker(mold: Mold, unlimited: Mold, insert: Insert, own_turn: Int) -> Int? {
  for cube in insert.cubes {
    var ahead = cube.moved(insert.side, 1)
    while mold.owners.bounds.has(ahead) {
      :piece(turn) = unlimited.owners.at(ahead) else panic("only pieces are ahead of a piece")
      if turn == own_turn { break }
      if mold.owners.at(ahead) is :filling { return turn }
      ahead = ahead.moved(insert.side, 1)
    }
  }

  none
}

// Of the inserts that a mold with no limit would have, keeps pulling the largest that can slide.
fn pull_largest(edit mold: Mold, axis: Axis, limit: Limit) {
  claim mold.pulls.size <= old mold.pulls.size + limit

  first_turn = mold.pulls.size
  var unlimited = copy mold
  all = pull_all(edit unlimited, axis)
  var queue = Heap.of(List.filled_by(all.size, at => at), (a, b) => goes_first(all, a, b))
  var waiting_for = List.filled_by(all.size, _ => List<Int>())
  while mold.pulls.size - first_turn < limit
      and queue.pop((a, b) => goes_first(all, a, b)) is some(at) {
    if find_blocker(mold, unlimited, all[at], first_turn + at) is some(turn) {
      waiting_for[turn - first_turn].push(at)
      continue
    }

    if not mold.try_pull(all[at].cubes, all[at].side) { panic("nothing was in this insert's way") }
    for freed in waiting_for[at] { queue.push(freed, (a, b) => goes_first(all, a, b)) }
  }
}

fn goes_first(all: [Insert], a: Int, b: Int) -> Bool {
  (-all[a].cubes.size, a) < (-all[b].cubes.size, b)
}

// Adds inserts to a mold whose halves open along this axis.
pub fn add(edit mold: Mold, axis: Axis, limit: Limit?) {
  if limit is some(most) {
    pull_largest(edit mold, axis, most)
  } else {
    _ = pull_all(edit mold, axis)
  }
}
