import ./drawing
import ./insert_model
import ./pieces
import ./samples { Carving, Scatter }
import ./soundness { expect_a_sound_plan, expect_only_hidden_cubes_filled, expect_true_counts }

fn survey_of(text: Str) -> Survey { survey(drawing.parse(text), [:z, :y, :x], Limits {}) }

// The choice of an axis.

test "a cup is molded along its own axis, whichever way it's turned" {
  expect survey_of(samples.cup).chosen().axis == :z
  expect survey_of("###\n###\n\n###\n#.#\n\n###\n###").chosen().axis == :y
  expect survey_of("##\n##\n##\n\n##\n#.\n##\n\n##\n##\n##").chosen().axis == :x
}

test "under a limit, the filling decides the axis" {
  part = drawing.parse(samples.deep_pit)
  found = survey(part, [:z, :y, :x], Limits { max_inserts: 0 })
  expect found.tried.map(plan => plan.mold.filling()) == [2, 3, 1]
  expect found.chosen().axis == :x
  expect survey(part, [:y], Limits { max_inserts: 1 }).chosen().mold.filling() == 1
  expect survey(part, [:y, :z], Limits { max_inserts: 1 }).chosen().axis == :z
}

test "fewer inserts win over fewer cores" {
  // A core for the two pits in this groove would cut a half, if the mold opened along the groove.
  part = drawing.parse(samples.pitted_groove)
  found = survey(part, [:z, :y], Limits { max_cores: 4 })
  expect found.tried.map(plan => (plan.insert_count(), plan.core_count)) == [(2, 0), (0, 1)]
  expect found.chosen().axis == :y
}

test "fewer inserts win over fewer trapped cubes" {
  // A block with two dimples in its right side, and a slot of three cubes in its top.
  slab = "#####\n".repeat(3)
  dimple = "#####\n####.\n#####\n"
  found = survey_of([slab, dimple, slab, dimple, "#####\n#...#\n#####\n"].join("\n"))
  expect found.tried.map(plan => (plan.insert_count(), plan.trapped_cubes))
    == [(2, 2), (3, 5), (1, 3)]
  expect found.chosen().axis == :x
}

test "with the same filling and inserts, fewer cores win over fewer trapped cubes" {
  found = survey(drawing.parse(samples.cross_drilled), [:z, :y, :x], Limits { max_cores: 4 })
  expect found.tried.map(plan => (plan.insert_count(), plan.core_count, plan.trapped_cubes))
    == [(0, 2, 2), (0, 3, 6), (0, 1, 3)]
  expect found.chosen().axis == :x
}

test "with the same filling and inserts, fewer trapped cubes win" {
  found = survey_of(samples.deep_pit)
  expect found.tried.map(plan => (plan.insert_count(), plan.trapped_cubes))
    == [(1, 2), (2, 3), (1, 1)]
  expect found.chosen().axis == :x
}

test "a complete tie goes to the axis that's listed first" {
  axes: Axes = [each(Axis.all), each(Axis.all), each(Axis.all)]
  expect survey(drawing.parse(samples.sealed), axes, Limits {}).chosen_at == 0
}

// The soundness of whole plans.

test "the cores come first, then the halves, and then the inserts" {
  plan = plan_along(drawing.parse(samples.three_pits), :z, Limits { max_cores: 1 })
  expect List.filled_by(plan.mold.pulls.size, turn => plan.kind(turn))
    == [:core(0), :plus_half, :minus_half, :insert(0), :insert(1)]
  expect plan.insert_count() == 2
}

test "a sealed hollow has to be filled" {
  expect survey_of(samples.sealed).tried.map(plan => plan.mold.filling()) == [1, 1, 1]
}

test "every plan is sound, and the chosen one needs the least filling" (scatter: Scatter) {
  part = scatter.part()
  found = survey(part, [:z, :y, :x], Limits {})
  for plan in found.tried {
    expect_a_sound_plan(part, plan)
    expect_only_hidden_cubes_filled(part, plan.mold)
    expect_true_counts(part, plan)
    expect found.chosen().mold.filling() <= plan.mold.filling()
  }
}

fn expect_sound_plans(part: Part, axis: Axis, max_cores: CoreCount) {
  unlimited = plan_along(part, axis, Limits { max_cores })
  expect unlimited.core_count <= max_cores
  expect_a_sound_plan(part, unlimited)
  expect_only_hidden_cubes_filled(part, unlimited.mold)
  expect_true_counts(part, unlimited)
  for max_inserts in [unlimited.insert_count() / 2, unlimited.insert_count()] {
    limits = Limits { max_cores, max_inserts }
    limited = plan_along(part, axis, limits)
    expect limited.insert_count() == max_inserts
    expect_a_sound_plan(part, limited)
    expect pieces.by_kind(limited)
      == insert_model.pieces_left(part.bounds, pieces.by_kind(unlimited), limits)
  }
}

test "a larger part's plans are sound, with a limit and without" (carving: Carving, axis: Axis) {
  set_time_limit(120s)
  expect_sound_plans(carving.part(), axis, max_cores: 0)
}

test "the plans are sound for a pipe so long that a side is cleared" {
  set_time_limit(120s)
  expect_sound_plans(samples.tangled_pipe(), :z, max_cores: 0)
}

test "plans with cores are sound, with a limit on inserts and without" (
  scatter: Scatter,
  axis: Axis,
  max_cores: CoreCount,
) {
  expect_sound_plans(scatter.part(), axis, max_cores)
}

test "a larger part's plans with cores are sound" (carving: Carving, axis: Axis) {
  set_time_limit(120s)
  expect_sound_plans(carving.part(), axis, max_cores: 4)
}
