import ./core_model
import ./drawing
import ./insert_model
import ./limits { InsertCount, InsertSize }
import ./pieces
import ./samples { Carving, Scatter }
import ./soundness {
  checked_inserts, expect_a_sound_plan, expect_only_hidden_cubes_filled, expect_true_counts,
}
import ./space { Direction, Point }

fn survey_of(text: Str) -> Survey { survey(drawing.parse(text), [:z, :y, :x], Limits {}) }

test "the cores come first, then the halves, and then the inserts" {
  plan = plan_along(drawing.parse(samples.three_pits), :z, Limits { max_cores: 1 })
  expect List.filled_by(plan.mold.pulls.size, turn => plan.kind(turn))
    == [:core(0), :plus_half, :minus_half, :insert(0), :insert(1)]
  expect plan.insert_count() == 2
}

test "a cup is molded along its own axis, whichever way it's turned" {
  expect survey_of(samples.cup).chosen().axis == :z
  expect survey_of("###\n###\n\n###\n#.#\n\n###\n###").chosen().axis == :y
  expect survey_of("##\n##\n##\n\n##\n#.\n##\n\n##\n##\n##").chosen().axis == :x
}

test "with the same filling and inserts, fewer trapped cubes win" {
  found = survey_of(samples.deep_pit)
  expect found.tried.map(plan => (plan.insert_count(), plan.trapped_cubes))
    == [(1, 2), (2, 3), (1, 1)]
  expect found.chosen().axis == :x
}

test "fewer inserts win over fewer trapped cubes" {
  // A block with two dimples in its right side, and a slot of three cubes in its top.
  slab = "#####\n".repeat(3)
  dimple = "#####\n####.\n#####\n"
  found = survey_of([slab, dimple, slab, dimple, "#####\n#...#\n#####\n"].join("\n"))
  expect found.tried.map(plan => (plan.insert_count(), plan.trapped_cubes))
    == [(2, 2), (3, 5), (1, 3)]
  expect found.chosen().axis == :x
}

test "a complete tie goes to the axis that's listed first" {
  axes: Axes = [each(Axis.all), each(Axis.all), each(Axis.all)]
  expect survey(drawing.parse(samples.sealed), axes, Limits {}).chosen_at == 0
}

test "a sealed hollow has to be filled" {
  expect survey_of(samples.sealed).tried.map(plan => plan.mold.filling()) == [1, 1, 1]
}

test "a groove all around takes two inserts" {
  spool = "###\n###\n###\n\n...\n.#.\n...\n\n###\n###\n###"
  expect checked_inserts(spool) == ([(:right, 7), (:left, 1)], 0)
}

test "each pocket leaves by the side that takes it whole" {
  pockets = "#####\n#####\n#####\n\n.#...\n.#.##\n#####\n\n#####\n#####\n#####"
  expect checked_inserts(pockets) == ([(:back, 4), (:left, 2)], 0)
}

test "a large insert waits for a small one that's in its way" {
  roofed = "######\n######\n######\n\n######\n#.....\n######\n\n######\n####.#\n######"
  expect checked_inserts(roofed) == ([(:right, 1), (:right, 3)], 0)
}

test "inserts that block each other are cut apart" {
  // A trench that's open to the right is roofed by a ring, and by an island inside the ring.
  floor = "######\n".repeat(7)
  trench = "######\n" + "#.....\n".repeat(5) + "######\n"
  roof = "......\n.#####\n.#...#\n.#.#.#\n.#...#\n.#####\n......\n"
  expect checked_inserts([floor, trench, roof].join("\n"))
    == ([(:right, 13), (:right, 1), (:right, 3)], 0)
}

test "every plan is sound, and the chosen one needs the least filling" (scatter: Scatter) {
  part = scatter.part()
  found = survey(part, [:z, :y, :x], Limits {})
  for plan in found.tried {
    expect_a_sound_plan(part, plan)
    expect_only_hidden_cubes_filled(part, plan.mold)
    expect_true_counts(part, plan)
    expect found.chosen().mold.filling() <= plan.mold.filling()
  }
}

test "under a limit, the filling decides the axis" {
  part = drawing.parse(samples.deep_pit)
  found = survey(part, [:z, :y, :x], Limits { max_inserts: 0 })
  expect found.tried.map(plan => plan.mold.filling()) == [2, 3, 1]
  expect found.chosen().axis == :x
  expect survey(part, [:y], Limits { max_inserts: 1 }).chosen().mold.filling() == 1
  expect survey(part, [:y, :z], Limits { max_inserts: 1 }).chosen().axis == :z
}

test "a limit is spent on the largest inserts, even those found late" {
  // A groove around a wide post takes inserts of 10 and 2, and the dimple above it takes one of 1.
  slab = "####\n".repeat(4)
  groove = "....\n.##.\n.##.\n....\n"
  dimple = "####\n###.\n####\n####\n"
  text = [slab, groove, slab, dimple, slab].join("\n")
  expect checked_inserts(text, Limits { max_inserts: 2 }) == ([(:right, 10), (:left, 2)], 1)
}

test "of two inserts that are as large, a limit keeps the earlier" {
  notched = "###\n\n.#.\n\n###\n"
  expect checked_inserts(notched) == ([(:right, 1), (:left, 1)], 0)
  mold = plan_along(drawing.parse(notched), :z, Limits { max_inserts: 1 }).mold
  expect mold.pulls[2..] == [:right]
  expect mold.cubes_to_fill() == [Point { x: 1, y: 1, z: 2 }]
}

test "each insert that's allowed saves filling, until none is left to save" (
  scatter: Scatter,
  axis: Axis,
) {
  part = scatter.part()
  unlimited = plan_along(part, axis, Limits {})
  var filling_before = unlimited.trapped_cubes + 1
  for limit in 0..=unlimited.insert_count() {
    plan = plan_along(part, axis, Limits { max_inserts: limit })
    expect_a_sound_plan(part, plan)
    expect plan.insert_count() == limit and plan.mold.filling() < filling_before
    filling_before = plan.mold.filling()
  }

  expect filling_before == unlimited.mold.filling()
  expect plan_along(part, axis, Limits { max_inserts: Int.max_value() }).insert_count()
    == unlimited.insert_count()
}

test "a limit keeps the largest insert that can slide, and the earliest in a tie" (
  scatter: Scatter,
  axis: Axis,
) {
  part = scatter.part()
  unlimited = plan_along(part, axis, Limits {})
  limits = Limits { max_inserts: unlimited.insert_count() }
  expect pieces.by_kind(plan_along(part, axis, limits))
    == insert_model.pieces_left(part.bounds, pieces.by_kind(unlimited), limits)
}

fn expect_sound_plans(part: Part, axis: Axis, max_cores: CoreCount) {
  unlimited = plan_along(part, axis, Limits { max_cores })
  expect unlimited.core_count <= max_cores
  expect_a_sound_plan(part, unlimited)
  expect_only_hidden_cubes_filled(part, unlimited.mold)
  expect_true_counts(part, unlimited)
  for max_inserts in [unlimited.insert_count() / 2, unlimited.insert_count()] {
    limits = Limits { max_cores, max_inserts }
    limited = plan_along(part, axis, limits)
    expect limited.insert_count() == max_inserts
    expect_a_sound_plan(part, limited)
    expect pieces.by_kind(limited)
      == insert_model.pieces_left(part.bounds, pieces.by_kind(unlimited), limits)
  }
}

test "a larger part's plans are sound, with a limit and without" (carving: Carving, axis: Axis) {
  set_time_limit(120s)
  expect_sound_plans(carving.part(), axis, max_cores: 0)
}

test "the plans are sound for a pipe so long that a side is cleared" {
  set_time_limit(120s)
  expect_sound_plans(samples.tangled_pipe(), :z, max_cores: 0)
}

test "with the same filling and inserts, fewer cores win over fewer trapped cubes" {
  found = survey(drawing.parse(samples.cross_drilled), [:z, :y, :x], Limits { max_cores: 4 })
  expect found.tried.map(plan => (plan.insert_count(), plan.core_count, plan.trapped_cubes))
    == [(0, 2, 2), (0, 3, 6), (0, 1, 3)]
  expect found.chosen().axis == :x
}

test "fewer inserts win over fewer cores" {
  // A core for the two pits in this groove would cut a half, if the mold opened along the groove.
  part = drawing.parse(samples.pitted_groove)
  found = survey(part, [:z, :y], Limits { max_cores: 4 })
  expect found.tried.map(plan => (plan.insert_count(), plan.core_count)) == [(2, 0), (0, 1)]
  expect found.chosen().axis == :y
}

test "plans with cores are sound, with a limit on inserts and without" (
  scatter: Scatter,
  axis: Axis,
  max_cores: CoreCount,
) {
  expect_sound_plans(scatter.part(), axis, max_cores)
}

test "a larger part's plans with cores are sound" (carving: Carving, axis: Axis) {
  set_time_limit(120s)
  expect_sound_plans(carving.part(), axis, max_cores: 4)
}

fn expect_the_model_agrees(part: Part, axis: Axis, max_cores: CoreCount) {
  plan = plan_along(part, axis, Limits { max_cores, max_inserts: 0 })
  expect pieces.by_kind(plan) == core_model.cores_and_halves(part, axis, max_cores)
}

test "the cores and halves are the model's" (scatter: Scatter, axis: Axis) {
  for max_cores in 0..=4 { expect_the_model_agrees(scatter.part(), axis, max_cores) }
}

test "a larger part's cores and halves are the model's" (carving: Carving, axis: Axis) {
  set_time_limit(120s)
  expect_the_model_agrees(carving.part(), axis, max_cores: 4)
}

fn three_pits_with(limits: Limits) -> (List<(Direction, Int)>, Int) {
  checked_inserts(samples.three_pits, limits)
}

test "an insert below the least size is filled, and one of just that size is kept" {
  expect three_pits_with(Limits { min_insert_size: 1 })
    == ([(:front, 3), (:back, 2), (:right, 1)], 0)
  expect three_pits_with(Limits { min_insert_size: 2 }) == ([(:front, 3), (:back, 2)], 1)
  expect three_pits_with(Limits { min_insert_size: 3 }) == ([(:front, 3)], 3)
  expect three_pits_with(Limits { min_insert_size: each(4, Int.max_value()) }) == ([], 6)
}

test "a limit is never spent on an insert that's too small" {
  sized = Limits { min_insert_size: 2 }
  expect three_pits_with(Limits { ..sized, max_inserts: 3 }) == ([(:front, 3), (:back, 2)], 1)
  expect three_pits_with(Limits { ..sized, max_inserts: 1 }) == ([(:front, 3)], 3)
  expect three_pits_with(Limits { ..sized, max_inserts: 0 }) == ([], 6)
}

test "the inserts behind one that's too small are filled with it" {
  pipe = samples.pipe_under("####.###.#.##")
  max_inserts: InsertCount? = each(none, 4)
  expect checked_inserts(pipe, Limits { max_inserts })
    == ([(:right, 2), (:right, 1), (:right, 3), (:right, 4)], 0)
  expect checked_inserts(pipe, Limits { max_inserts, min_insert_size: 2 }) == ([(:right, 2)], 8)
}

fn expect_small_inserts_filled(part: Part, axis: Axis, max_cores: CoreCount, min_size: InsertSize) {
  unlimited = plan_along(part, axis, Limits { max_cores })
  counts: List<InsertCount?> = [none, 2, unlimited.insert_count()]
  for max_inserts in counts {
    limits = Limits { max_cores, max_inserts, min_insert_size: min_size }
    plan = plan_along(part, axis, limits)
    kept = pieces.by_kind(plan)
    expect_a_sound_plan(part, plan)
    expect kept.inserts.all(insert => insert.cubes.size >= min_size)
    expect kept == insert_model.pieces_left(part.bounds, pieces.by_kind(unlimited), limits)
  }
}

test "a least size leaves the pieces that the model does" (
  scatter: Scatter,
  axis: Axis,
  max_cores: CoreCount,
) {
  for min_size in 1..=4 {
    expect_small_inserts_filled(scatter.part(), axis, max_cores, min_size)
  }
}

type SmallSize = Int where 2 <= it <= 30

test "a least size leaves a larger part the pieces that the model does" (
  carving: Carving,
  axis: Axis,
  max_cores: CoreCount,
  min_size: SmallSize,
) {
  set_time_limit(120s)
  expect_small_inserts_filled(carving.part(), axis, max_cores, min_size)
}

test "the inserts that are large enough keep their order, unless there's a limit too" {
  // A groove takes inserts of 13 and 3, and the two pits above it are found in between.
  slab = "#####\n".repeat(5)
  groove = ".....\n.###.\n.###.\n.###.\n.....\n"
  pits = "#..##\n#####\n####.\n#####\n#####\n"
  text = [slab, groove, slab, pits, slab].join("\n")
  expect checked_inserts(text) == ([(:right, 13), (:back, 2), (:right, 1), (:left, 3)], 0)
  expect checked_inserts(text, Limits { min_insert_size: 2 })
    == ([(:right, 13), (:back, 2), (:left, 3)], 1)
  expect checked_inserts(text, Limits { max_inserts: 4, min_insert_size: 2 })
    == ([(:right, 13), (:left, 3), (:back, 2)], 1)
}
