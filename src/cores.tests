import ./core_model
import ./drawing
import ./limits { Limits }
import ./pieces
import ./plans { plan_along }
import ./samples { Carving, Scatter }

fn trapped_in(part: Part) -> Grid<Bool> {
  var is_trapped = Grid.filled(part.bounds, false)
  is_trapped.set_all(columns.divide(part, :z).trapped, true)
  is_trapped
}

// The size of a side's first core and its count of trapped cubes, when the mold opens upward.
fn measure(text: Str, side: Direction, reach: Reach) -> (Int, Int)? {
  part = drawing.parse(text)
  core = try core_from(Mold.around(part), trapped_in(part), side, reach)
  (core.cubes.size, core.trapped_cubes)
}

test "a side that reaches no trapped cube has no core" {
  expect measure(each(samples.cup, samples.sealed), each(Direction.all), each(Reach.all)) is none
}

test "a pin goes to the deepest trapped cube, or else to the end of the first run" {
  shelves = ".#.##.\n\n......\n\n.#.##."
  expect measure(shelves, :right, :deepest) == (6, 3)
  expect measure(shelves, :right, :outer_run) == (4, 2)
  expect measure(shelves, :left, :outer_run) == (3, 1)
}

test "a pin stops at the part" {
  expect measure("####\n\n.#..\n\n####", :right, :deepest) == (3, 2)
}

test "a plate is the smallest rectangle that holds the pins" {
  pitted = "#####\n\n#.###\n\n###.#\n\n#####"
  expect measure(pitted, each(:front, :back), each(Reach.all)) == (3 * 2 + 2, 2)
}

test "a side that offered nothing is tried again after another's core" {
  part = drawing.parse(
    "..#\n.##\n#..\n\n...\n...\n###\n\n###\n.##\n##.\n\n..#\n.##\n#.#\n\n#.#\n###\n#.#"
  )
  var division = columns.divide(part, :z), mold = Mold.around(part)
  expect offer_from(mold, division, trapped_in(part), :left) is none
  add(edit mold, edit division, :z, 4)
  expect mold.pulls == [:right, :left]
}

fn expect_the_model_agrees(part: Part, axis: Axis, max_cores: CoreCount) {
  plan = plan_along(part, axis, Limits { max_cores, max_inserts: 0 })
  expect pieces.by_kind(plan) == core_model.cores_and_halves(part, axis, max_cores)
}

test "the cores and halves are the model's" (scatter: Scatter, axis: Axis) {
  for max_cores in 0..=4 { expect_the_model_agrees(scatter.part(), axis, max_cores) }
}

test "a larger part's cores and halves are the model's" (carving: Carving, axis: Axis) {
  set_time_limit(120s)
  expect_the_model_agrees(carving.part(), axis, max_cores: 4)
}
