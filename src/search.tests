import ./drawing
import ./inserts
import ./limits { Limits }
import ./parts { Part }
import ./plans
import ./samples { Carving, Pipe, Scatter, sees_out }

fn without_inserts(part: Part, axis: Axis, max_cores: Size = 0) -> Mold {
  plans.survey(part, [axis], Limits { max_cores, max_inserts: 0 }).chosen().mold
}

fn with_inserts(take mold: Mold, axis: Axis) -> Mold {
  _ = pull_all(edit mold, axis)
  mold
}

// The slow model, which goes on with rounds however little they free.
fn by_rounds_alone(take mold: Mold, axis: Axis) -> Mold {
  loop {
    if pull_round(edit mold, axis, :up_to_the_part).pulled.is_empty()
        and pull_round(edit mold, axis, :outer_run).pulled.is_empty() {
      return mold
    }
  }
}

fn inserts_saved(part: Part, axis: Axis, max_cores: Size = 0) -> Int {
  open = without_inserts(part, axis, max_cores)
  (slow, quick) = (by_rounds_alone(open, axis), with_inserts(open, axis))
  expect quick.cubes_to_fill() == slow.cubes_to_fill()
  slow.pulls.size - quick.pulls.size
}

fn expect_each_side_clears(part: Part, axis: Axis) {
  open = without_inserts(part, axis)
  for side in Direction.all.filter(side => side != axis.plus and side != axis.minus) {
    var mold = copy open
    pulled = clear_side(edit mold, side, proof_only(axis))
    expect mold.cubes_to_fill()
      == open.cubes_to_fill().filter(cube => not sees_out(part, cube, side))
    expect cube_count(pulled) == open.filling() - mold.filling()
  }
}

test "clearing a side frees just what's in sight from it" (scatter: Scatter, axis: Axis) {
  expect_each_side_clears(scatter.part(), axis)
}

test "a pipe's sides can be cleared too" (pipe: Pipe, axis: Axis) {
  expect_each_side_clears(pipe.part(100), axis)
}

test "a part that rounds finish quickly gets just their inserts" {
  seed = u32(each(0..10))
  parts = [
    Scatter { x: 7, y: 7, z: 7, density: 3, seed }.part(),
    Carving { x: 24, y: 24, z: 24, seed }.part(),
    Pipe { along: :x, width: 5, holes: 15, seed }.part(40),
  ]
  for part in parts {
    open = without_inserts(part, :z)
    (slow, quick) = (by_rounds_alone(open, :z), with_inserts(open, :z))
    expect quick.owners == slow.owners and quick.pulls == slow.pulls
  }
}

test "a long pipe gets fewer inserts than rounds alone would give it" {
  set_time_limit(120s)
  pipe = Pipe { along: :x, width: each(5, 6), holes: each(5, 10), seed: 1 }
  expect inserts_saved(pipe.part(2000), :z) > 0
}

test "the tangled sample has a side cleared, which saves inserts" {
  expect inserts_saved(samples.tangled_pipe(), :z) > 0
}

test "a long row of waiting inserts leaves without a cut" {
  expect inserts_saved(drawing.parse(samples.rail(200)), :z, max_cores: 4) == 0
}

test "a long pipe's filling is just its hidden cubes, under a limit that has room too" (
  pipe: Pipe,
  axis: Axis,
) {
  set_time_limit(120s)
  part = pipe.part(1000)
  var mold = without_inserts(part, axis)
  inserts.add(edit mold, axis, Limits { max_inserts: each(none, Int.max_value()) })
  expect not mold.cubes_to_fill().any(cube => Direction.all.any(way => sees_out(part, cube, way)))
}
