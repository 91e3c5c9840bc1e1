// Adds inserts to a mold, which slide off sideways once the cores and the halves are gone. The
// search finds those that a mold with no limit would have, and this picks which of them to keep.
import ./limits { InsertCount, InsertSize, Limits }
import ./lineup { Lineup }
import ./mold { Mold }
import ./search { is_finished, only_adds_inserts }
import ./space { Axis }

spec fn adds_no_small_piece(before: Mold, after: Mold, min_size: Int) -> Bool {
  every turn in before.pulls.size..after.pulls.size { after.size_of(turn) >= min_size }
}

// Of the inserts that a mold with no limit would have, pulls those that are large enough, in order.
fn pull_large_enough(edit mold: Mold, axis: Axis, min_size: InsertSize) {
  claim only_adds_inserts(old mold, mold, axis)
  claim adds_no_small_piece(old mold, mold, min_size)

  var unlimited = copy mold
  for insert in search.pull_all(edit unlimited, axis) {
    // The mold refuses one that's behind an insert that was filled, so it's filled too.
    if insert.cubes.size >= min_size { _ = mold.try_pull(insert.cubes, insert.side) }
  }
}

// Of the inserts that a mold with no limit would have, keeps pulling the largest that can slide.
fn pull_largest(edit mold: Mold, axis: Axis, max_inserts: InsertCount, min_size: InsertSize) {
  claim mold.pulls.size <= old mold.pulls.size + max_inserts
  claim only_adds_inserts(old mold, mold, axis)
  claim adds_no_small_piece(old mold, mold, min_size)

  first_turn = mold.pulls.size
  var unlimited = copy mold
  all = search.pull_all(edit unlimited, axis)
  var lineup = Lineup(unlimited, all)
  while mold.pulls.size - first_turn < max_inserts and lineup.pop() is some(index) {
    insert = all[index]
    if insert.cubes.size < min_size { break }  // No other that can slide is any larger.
    if not mold.try_pull(insert.cubes, insert.side) { panic("nothing was in this insert's way") }
  }
}

// Adds inserts to a mold whose halves open along this axis.
pub fn add(edit mold: Mold, axis: Axis, limits: Limits) {
  claim only_adds_inserts(old mold, mold, axis)
  claim adds_no_small_piece(old mold, mold, limits.min_insert_size)
  claim if limits.max_inserts is some(most) { mold.pulls.size <= old mold.pulls.size + most }
  claim if limits.max_inserts is none and limits.min_insert_size == 1 { is_finished(mold, axis) }

  // If no insert is wanted, none is looked for or tried, even on a copy of the mold.
  claim if limits.max_inserts == 0 { search.in_sight never called and Mold.try_pull never called }

  if limits.max_inserts == 0 { return }
  if limits.max_inserts is some(most) {
    pull_largest(edit mold, axis, most, limits.min_insert_size)
  } else if limits.min_insert_size > 1 {
    pull_large_enough(edit mold, axis, limits.min_insert_size)
  } else {
    _ = search.pull_all(edit mold, axis)
  }
}
