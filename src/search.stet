// Searches for inserts that free the trapped cubes, with no limit on their number or size.
//
// The search is greedy, and takes large inserts first so that it needs few. It frees every cube
// that can be freed, but not always with the fewest inserts. It works in rounds, each of which
// looks at the whole box. If those make too little headway, it clears a whole side at once.
part proofs/search

import ./grid { Grid }
import ./mold { Mold, only_pieces_ahead }
import ./parts { has_way_out }
import ./solids { Splitter, is_cut_off, is_one_solid }
import ./space {
  Axis, Bounds, Direction, Point, has_no_repeats, is_ahead, is_sideways, share_a_face,
}
import ./tangles

// A round is slow if the inserts that it leaves blocked have this many times the cubes that it
// frees. Rounds need fewer inserts on most parts, so a few slow ones are put up with. With lower
// numbers here, some random parts get more inserts.
const slow_ratio = 64
const max_slow_rounds = 8

// How much of a column an insert may take, looking in from one side.
type Reach =
  | up_to_the_part  // All its trapped cubes. Such an insert may be behind another.
  | outer_run       // Only the outermost run of them, so nothing can be in the way.

pub data Insert { side: Direction, cubes: List<Point> }

// How far its leading cube is from the side that it leaves by.
fn Insert.depth(self, bounds: Bounds) -> Int {
  @cubes.map(cube => bounds.room_ahead(cube, @side)).min() else panic("an insert has cubes")
}

fn cube_count(inserts: [Insert]) -> Int { inserts.sum(insert => insert.cubes.size) }

data Round { pulled: List<Insert>, still_blocked: List<Insert> }

type Progress = finished | too_slow

// Whether the earlier pieces are as they were, and any new ones slide sideways.
pub spec fn only_adds_inserts(before: Mold, after: Mold, axis: Axis) -> Bool {
  after.only_adds_to(before)
    and every turn in before.pulls.size..after.pulls.size { is_sideways(after.pulls[turn], axis) }
}

// Whether the part hides every unclaimed cube from this side.
spec fn is_spent(mold: Mold, side: Direction) -> Bool {
  every cube: Point {
    not (mold.is_unclaimed(cube) and has_way_out(mold.part, cube, side))
  }
}

pub spec fn is_finished(mold: Mold, axis: Axis) -> Bool {
  every side: Direction {
    if is_sideways(side, axis) { is_spent(mold, side) }
  }
}

// The unclaimed cubes that the part doesn't hide from this side.
pub fn in_sight(mold: Mold, side: Direction, reach: Reach) -> List<Point> {
  claim if result.is_empty() { is_spent(mold, side) }
  claim if reach is :outer_run { can_file_out(mold, result, side) }

  var seen = List<Point>()
  spec bounds = mold.owners.bounds
  for start in mold.owners.bounds.face(side) {
    invariant every each: Point {
      if seen.is_empty() and mold.is_unclaimed(each) and has_way_out(mold.part, each, side) {
        _rest.will_visit(bounds.exit(each, side))
      }
    }

    look_into_column(edit seen, mold, start, side, reach)
  }

  seen
}

fn look_into_column(
  edit seen: List<Point>,
  mold: Mold,
  start: Point,
  side: Direction,
  reach: Reach,
) {
  proved require mold.owners.bounds.is_on_face(start, side)
  proved require if reach is :outer_run { can_file_out(mold, seen, side) }
  claim if reach is :outer_run { can_file_out(mold, seen, side) }
  claim seen.size >= old seen.size
  claim every each: Point {
    if seen.is_empty() and mold.is_unclaimed(each) and has_way_out(mold.part, each, side) {
      mold.owners.bounds.exit(each, side) != start
    }
  }

  var cube = start
  seen_before = seen.size
  while mold.owners.bounds.has(cube) {
    invariant cube == start or is_ahead(cube, start, side)
    invariant if seen.size == seen_before { only_pieces_ahead(mold.owners, cube, side) }
    invariant if reach is :outer_run and seen.size > seen_before {
      follows(cube, seen[seen.size - 1], side)
    }

    match mold.owners.at(cube) {
      :part => break
      :filling => seen.push(cube)
      :piece(_) => if reach is :outer_run and seen.size > seen_before { break }
    }

    cube = cube.moved(side, -1)
  }
}

// Every solid that's in sight from a side, largest first. Those of different sides may overlap.
fn candidates(mold: Mold, axis: Axis, reach: Reach) -> List<Insert> {
  claim if result.is_empty() { is_finished(mold, axis) }
  claim every insert in result { is_candidate(insert, mold, axis, reach) }

  var found = List<Insert>(), splitter = Splitter(mold.owners.bounds)
  for tried, side in Direction.all {
    invariant every insert in found { is_candidate(insert, mold, axis, reach) }
    invariant every earlier in Direction.all[..tried] {
      if found.is_empty() and is_sideways(earlier, axis) { is_spent(mold, earlier) }
    }

    if side == axis.plus or side == axis.minus { continue }
    seen = in_sight(mold, side, reach)
    for cubes in take splitter.split(seen) {
      prove if reach is :outer_run { mold.is_free(cubes, side) } by {
        a_whole_solid_is_free(mold, seen, cubes, side)
      }

      found.push(Insert { side, cubes })
    }
  }

  found.sort_by_int(insert => -insert.cubes.size)
  found
}

// Pulls each candidate that can slide and that overlaps no larger one.
// A large one that has to wait still reserves its cubes, or small ones would nibble it to bits.
fn pull_round(edit mold: Mold, axis: Axis, reach: Reach) -> Round {
  claim if result.pulled.is_empty() and result.still_blocked.is_empty() { is_finished(mold, axis) }

  // Nothing blocks or contests the first of the :outer_run candidates.
  claim if reach is :outer_run and result.pulled.is_empty() { is_finished(mold, axis) }
  claim only_adds_inserts(old mold, mold, axis)
  claim every insert in result.pulled { is_well_formed(insert, axis) }
  claim every insert in result.still_blocked { is_well_formed(insert, axis) }

  var is_reserved = Grid.filled(mold.owners.bounds, false), pulled = List<Insert>()
  var blocked = List<Insert>()
  for at, insert in take candidates(mold, axis, reach) {
    invariant if at == 0 {
      identical(mold, old mold) and every cube: Point {
        if is_reserved.bounds.has(cube) { not is_reserved.at(cube) }
      }
    }

    invariant if at > 0 { pulled.size + blocked.size > 0 }
    invariant if reach is :outer_run and at > 0 { not pulled.is_empty() }
    invariant every each in blocked { is_well_formed(each, axis) }

    is_contested = insert.cubes.any(cube => is_reserved.at(cube))
    is_reserved.set_all(insert.cubes, true)
    if is_contested { continue }
    if mold.try_pull(insert.cubes, insert.side) {
      pulled.push(insert)
    } else {
      blocked.push(insert)
    }
  }

  // Taken from the outside in, a whole row of them leaves now, and doesn't need a round for each.
  blocked.sort_by_int(insert => insert.depth(mold.owners.bounds))
  var still_blocked = List<Insert>()
  spec pulled_at_once = pulled.size
  for at, insert in take blocked {
    invariant pulled.size + still_blocked.size == pulled_at_once + at

    if mold.try_pull(insert.cubes, insert.side) {
      pulled.push(insert)
    } else {
      still_blocked.push(insert)
    }
  }

  Round { pulled, still_blocked }
}

// Pulls all that's in sight from one side, and cuts the solids that block one another.
fn clear_side(edit mold: Mold, side: Direction, axis: ProofOnly<Axis>) -> List<Insert> {
  proved require is_sideways(side, axis)
  claim only_adds_inserts(old mold, mold, axis)
  claim every insert in result { is_well_formed(insert, axis) }

  var splitter = Splitter(mold.owners.bounds), pulled = List<Insert>()
  var batches: List<List<Point>> = [in_sight(mold, side, :up_to_the_part)]  // The last goes next.
  while batches.pop() is some(batch) {
    split = splitter.split(batch)
    if split.size > 1 {
      batches.append(tangles.batches(mold.owners.bounds, split, side).reversed())
    } else if split.first() is some(cubes) {
      if not mold.try_pull(cubes, side) { panic("nothing was in this batch's way") }
      pulled.push(Insert { side, cubes })
    }
  }

  pulled
}

// The first stage, which is all that most parts need. It gives up after too many slow rounds.
fn pull_by_rounds(edit mold: Mold, edit all: List<Insert>, axis: Axis) -> Progress {
  proved require every insert in all { is_well_formed(insert, axis) }
  claim if result is :finished { is_finished(mold, axis) }
  claim only_adds_inserts(old mold, mold, axis)
  claim every insert in all { is_well_formed(insert, axis) }

  var slow_rounds = 0
  while slow_rounds < max_slow_rounds {
    round = pull_round(edit mold, axis, :up_to_the_part)
    var pulled = take round.pulled

    // If the candidates that are left block each other, they have to be cut smaller.
    if pulled.is_empty() { pulled = pull_round(edit mold, axis, :outer_run).pulled }
    if pulled.is_empty() { return :finished }
    if cube_count(round.still_blocked) > slow_ratio * cube_count(pulled) { slow_rounds += 1 }
    all.append(pulled)
  }

  :too_slow
}

// The second stage. After each round, it clears the side of the largest insert that's blocked.
// A side that's been cleared has no more candidates, so that happens at most four times.
fn pull_by_sides(edit mold: Mold, edit all: List<Insert>, axis: Axis) {
  proved require every insert in all { is_well_formed(insert, axis) }
  claim is_finished(mold, axis) and only_adds_inserts(old mold, mold, axis)
  claim every insert in all { is_well_formed(insert, axis) }

  loop {
    round = pull_round(edit mold, axis, :up_to_the_part)
    if round.pulled.is_empty() and round.still_blocked.is_empty() { return }
    all.append(take round.pulled)
    if round.still_blocked.max_by(insert => insert.cubes.size) is some(largest) {
      all.append(clear_side(edit mold, largest.side, proof_only(axis)))
    }
  }
}

// Frees all that can be freed, and returns the inserts in the order that they were pulled.
pub fn pull_all(edit mold: Mold, axis: Axis) -> List<Insert> {
  claim is_finished(mold, axis) and only_adds_inserts(old mold, mold, axis)
  claim every insert in result { is_well_formed(insert, axis) }

  var all = List<Insert>()
  progress = pull_by_rounds(edit mold, edit all, axis)
  if progress is :too_slow { pull_by_sides(edit mold, edit all, axis) }
  all
}
