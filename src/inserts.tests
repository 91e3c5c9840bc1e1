import ./drawing
import ./insert_model
import ./limits { CoreCount }
import ./parts { Part }
import ./pieces
import ./plans { plan_along }
import ./samples { Carving, Pipe, Scatter, sees_out }
import ./soundness { checked_inserts, expect_a_sound_plan }
import ./space { Direction, Point }

// A limit on the number of inserts.

test "a limit is spent on the largest inserts, even those found late" {
  // A groove around a wide post takes inserts of 10 and 2, and the dimple above it takes one of 1.
  slab = "####\n".repeat(4)
  groove = "....\n.##.\n.##.\n....\n"
  dimple = "####\n###.\n####\n####\n"
  text = [slab, groove, slab, dimple, slab].join("\n")
  expect checked_inserts(text, Limits { max_inserts: 2 }) == ([(:right, 10), (:left, 2)], 1)
}

test "of two inserts that are as large, a limit keeps the earlier" {
  notched = "###\n\n.#.\n\n###\n"
  expect checked_inserts(notched) == ([(:right, 1), (:left, 1)], 0)
  plan = plan_along(drawing.parse(notched), :z, Limits { max_inserts: 1 })
  expect pieces.by_kind(plan).inserts.map(insert => insert.side) == [:right]
  expect plan.mold.cubes_to_fill() == [Point { x: 1, y: 1, z: 2 }]
}

test "each insert that's allowed saves filling, until none is left to save" (
  scatter: Scatter,
  axis: Axis,
) {
  part = scatter.part()
  unlimited = plan_along(part, axis, Limits {})
  var filling_before = unlimited.trapped_cubes + 1
  for limit in 0..=unlimited.insert_count() {
    plan = plan_along(part, axis, Limits { max_inserts: limit })
    expect_a_sound_plan(part, plan)
    expect plan.insert_count() == limit and plan.mold.filling() < filling_before
    filling_before = plan.mold.filling()
  }

  expect filling_before == unlimited.mold.filling()
  expect plan_along(part, axis, Limits { max_inserts: Int.max_value() }).insert_count()
    == unlimited.insert_count()
}

test "a limit keeps the largest insert that can slide, and the earliest in a tie" (
  scatter: Scatter,
  axis: Axis,
) {
  part = scatter.part()
  unlimited = plan_along(part, axis, Limits {})
  limits = Limits { max_inserts: unlimited.insert_count() }
  expect pieces.by_kind(plan_along(part, axis, limits))
    == insert_model.pieces_left(part.bounds, pieces.by_kind(unlimited), limits)
}

test "a long pipe's filling is just its hidden cubes, under a limit that has room too" (
  pipe: Pipe,
  axis: Axis,
) {
  set_time_limit(120s)
  part = pipe.part(1000)
  mold = plan_along(part, axis, Limits { max_inserts: each(none, Int.max_value()) }).mold
  expect not mold.cubes_to_fill().any(cube => Direction.all.any(way => sees_out(part, cube, way)))
}

// A least size of insert.

fn three_pits_with(limits: Limits) -> (List<(Direction, Int)>, Int) {
  checked_inserts(samples.three_pits, limits)
}

test "an insert below the least size is filled, and one of just that size is kept" {
  expect three_pits_with(Limits { min_insert_size: 1 })
    == ([(:front, 3), (:back, 2), (:right, 1)], 0)
  expect three_pits_with(Limits { min_insert_size: 2 }) == ([(:front, 3), (:back, 2)], 1)
  expect three_pits_with(Limits { min_insert_size: 3 }) == ([(:front, 3)], 3)
  expect three_pits_with(Limits { min_insert_size: each(4, Int.max_value()) }) == ([], 6)
}

test "a limit is never spent on an insert that's too small" {
  sized = Limits { min_insert_size: 2 }
  expect three_pits_with(Limits { ..sized, max_inserts: 3 }) == ([(:front, 3), (:back, 2)], 1)
  expect three_pits_with(Limits { ..sized, max_inserts: 1 }) == ([(:front, 3)], 3)
  expect three_pits_with(Limits { ..sized, max_inserts: 0 }) == ([], 6)
}

test "the inserts behind one that's too small are filled with it" {
  pipe = samples.pipe_under("####.###.#.##")
  max_inserts: InsertCount? = each(none, 4)
  expect checked_inserts(pipe, Limits { max_inserts })
    == ([(:right, 2), (:right, 1), (:right, 3), (:right, 4)], 0)
  expect checked_inserts(pipe, Limits { max_inserts, min_insert_size: 2 }) == ([(:right, 2)], 8)
}

test "the inserts that are large enough keep their order, unless there's a limit too" {
  // A groove takes inserts of 13 and 3, and the two pits above it are found in between.
  slab = "#####\n".repeat(5)
  groove = ".....\n.###.\n.###.\n.###.\n.....\n"
  pits = "#..##\n#####\n####.\n#####\n#####\n"
  text = [slab, groove, slab, pits, slab].join("\n")
  expect checked_inserts(text) == ([(:right, 13), (:back, 2), (:right, 1), (:left, 3)], 0)
  expect checked_inserts(text, Limits { min_insert_size: 2 })
    == ([(:right, 13), (:back, 2), (:left, 3)], 1)
  expect checked_inserts(text, Limits { max_inserts: 4, min_insert_size: 2 })
    == ([(:right, 13), (:left, 3), (:back, 2)], 1)
}

fn expect_small_inserts_filled(part: Part, axis: Axis, max_cores: CoreCount, min_size: InsertSize) {
  unlimited = plan_along(part, axis, Limits { max_cores })
  counts: List<InsertCount?> = [none, 2, unlimited.insert_count()]
  for max_inserts in counts {
    limits = Limits { max_cores, max_inserts, min_insert_size: min_size }
    plan = plan_along(part, axis, limits)
    kept = pieces.by_kind(plan)
    expect_a_sound_plan(part, plan)
    expect kept.inserts.all(insert => insert.cubes.size >= min_size)
    expect kept == insert_model.pieces_left(part.bounds, pieces.by_kind(unlimited), limits)
  }
}

test "a least size leaves the pieces that the model does" (
  scatter: Scatter,
  axis: Axis,
  max_cores: CoreCount,
) {
  for min_size in 1..=4 {
    expect_small_inserts_filled(scatter.part(), axis, max_cores, min_size)
  }
}

type SmallSize = Int where 2 <= it <= 30

test "a least size leaves a larger part the pieces that the model does" (
  carving: Carving,
  axis: Axis,
  max_cores: CoreCount,
  min_size: SmallSize,
) {
  set_time_limit(120s)
  expect_small_inserts_filled(carving.part(), axis, max_cores, min_size)
}
