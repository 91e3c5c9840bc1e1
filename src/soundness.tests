// Checks a plan against the rules that must always hold, in slow and plain ways.
import ./drawing
import ./limits { Limits }
import ./mold { Mold }
import ./parts { Part }
import ./pieces { Piece, Pieces }
import ./plans { Plan }
import ./samples { is_one_solid, sees_out }
import ./space { Axis, Bounds, Direction, Point }

fn is_trapped(part: Part, cube: Point, axis: Axis) -> Bool {
  not (part.at(cube) or sees_out(part, cube, axis.plus) or sees_out(part, cube, axis.minus))
}

// Acts out the removal: each piece in turn moves a step at a time until it's clear of the box.
fn expect_it_comes_apart(part: Part, mold: Mold) {
  var present = Set.of(part.bounds.cubes().list())
  for piece in pieces.in_order(mold) {
    for cube in piece.cubes { _ = present.swap_remove(cube) }
    for steps in 1..=max(part.bounds.x, max(part.bounds.y, part.bounds.z)) {
      expect not piece.cubes.any(cube => present.has(cube.moved(piece.side, steps)))
    }
  }

  for cube in part.bounds.cubes() {
    expect part.at(cube) == (mold.owners.at(cube) is :part)
    expect present.has(cube) == (mold.owners.at(cube) is :part | :filling)
  }
}

// One step takes some of the core out of the box, and the rest only to where the core just was.
fn expect_it_leaves_the_closed_mold(bounds: Bounds, core: Piece) {
  moved = core.cubes.map(cube => cube.moved(core.side, 1))
  inside = moved.filter(cube => bounds.has(cube))
  expect inside.size < moved.size and Set.of(core.cubes).has_all(Set.of(inside))
}

pub fn expect_a_sound_plan(part: Part, plan: Plan) {
  Plan { axis, mold, .. } = plan
  expect_it_comes_apart(part, mold)
  expect mold.filling() == part.bounds.cubes().filter(cube => mold.owners.at(cube) is :filling).size

  all = pieces.in_order(mold)
  Pieces { cores, halves, inserts } = pieces.by_kind(plan)
  expect all == cores + halves + inserts
  expect cores.size == plan.core_count and inserts.size == plan.insert_count()
  expect all.all(piece => is_one_solid(piece.cubes))
  expect halves.map(half => half.side) == [axis.plus, axis.minus]
  expect (cores + inserts).all(piece => piece.side != axis.plus and piece.side != axis.minus)
  expect inserts.all(insert => insert.cubes.all(cube => is_trapped(part, cube, axis)))
  for core in cores { expect_it_leaves_the_closed_mold(part.bounds, core) }
}

pub fn expect_only_hidden_cubes_filled(part: Part, mold: Mold) {
  for cube in part.bounds.cubes() {
    is_hidden = not part.at(cube) and not Direction.all.any(way => sees_out(part, cube, way))
    expect is_hidden == (mold.owners.at(cube) is :filling)
  }
}

// Counts the trapped cubes one by one, and each gap by the cube at its far end.
pub fn expect_true_counts(part: Part, plan: Plan) {
  trapped = part.bounds.cubes().filter(cube => is_trapped(part, cube, plan.axis))
  expect plan.trapped_cubes == trapped.size
  expect plan.gap_count == trapped.count(cube => part.at(cube.moved(plan.axis.plus, 1)))
}

// Checks the plan that opens upward, and returns the direction and the size of each of its inserts,
// and its count of cubes to fill.
pub fn checked_inserts(text: Str, limits: Limits = Limits {}) -> (List<(Direction, Int)>, Int) {
  part = drawing.parse(text)
  plan = plans.plan_along(part, :z, limits)
  expect_a_sound_plan(part, plan)
  if limits == Limits {} { expect_only_hidden_cubes_filled(part, plan.mold) }
  inserts = pieces.by_kind(plan).inserts.map(insert => (insert.side, Int(insert.cubes.size)))
  (inserts, plan.mold.filling())
}
