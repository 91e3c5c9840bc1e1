import ./drawing
import ./limits { Limits }
import ./parts { Part }
import ./plans
import ./samples { Carving, Pipe, Scatter, sees_out }
import ./soundness { checked_inserts }

fn without_inserts(part: Part, axis: Axis, max_cores: Size = 0) -> Mold {
  plans.plan_along(part, axis, Limits { max_cores, max_inserts: 0 }).mold
}

fn with_inserts(take mold: Mold, axis: Axis) -> Mold {
  _ = pull_all(edit mold, axis)
  mold
}

// The slow model, which goes on with rounds however little they free.
fn by_rounds_alone(take mold: Mold, axis: Axis) -> Mold {
  loop {
    if pull_round(edit mold, axis, :up_to_the_part).pulled.is_empty()
        and pull_round(edit mold, axis, :outer_run).pulled.is_empty() {
      return mold
    }
  }
}

fn inserts_saved(part: Part, axis: Axis, max_cores: Size = 0) -> Int {
  open = without_inserts(part, axis, max_cores)
  (slow, quick) = (by_rounds_alone(open, axis), with_inserts(open, axis))
  expect quick.cubes_to_fill() == slow.cubes_to_fill()
  slow.pulls.size - quick.pulls.size
}

fn expect_each_side_clears(part: Part, axis: Axis) {
  open = without_inserts(part, axis)
  for side in Direction.all.filter(side => side != axis.plus and side != axis.minus) {
    var mold = copy open
    pulled = clear_side(edit mold, side, proof_only(axis))
    expect mold.cubes_to_fill()
      == open.cubes_to_fill().filter(cube => not sees_out(part, cube, side))
    expect cube_count(pulled) == open.filling() - mold.filling()
  }
}

test "a groove all around takes two inserts" {
  spool = "###\n###\n###\n\n...\n.#.\n...\n\n###\n###\n###"
  expect checked_inserts(spool) == ([(:right, 7), (:left, 1)], 0)
}

test "each pocket leaves by the side that takes it whole" {
  pockets = "#####\n#####\n#####\n\n.#...\n.#.##\n#####\n\n#####\n#####\n#####"
  expect checked_inserts(pockets) == ([(:back, 4), (:left, 2)], 0)
}

test "a large insert waits for a small one that's in its way" {
  roofed = "######\n######\n######\n\n######\n#.....\n######\n\n######\n####.#\n######"
  expect checked_inserts(roofed) == ([(:right, 1), (:right, 3)], 0)
}

test "inserts that block each other are cut apart" {
  // A trench that's open to the right is roofed by a ring, and by an island inside the ring.
  floor = "######\n".repeat(7)
  trench = "######\n" + "#.....\n".repeat(5) + "######\n"
  roof = "......\n.#####\n.#...#\n.#.#.#\n.#...#\n.#####\n......\n"
  expect checked_inserts([floor, trench, roof].join("\n"))
    == ([(:right, 13), (:right, 1), (:right, 3)], 0)
}

test "clearing a side frees just what's in sight from it" (scatter: Scatter, axis: Axis) {
  expect_each_side_clears(scatter.part(), axis)
}

test "a pipe's sides can be cleared too" (pipe: Pipe, axis: Axis) {
  expect_each_side_clears(pipe.part(100), axis)
}

test "a part that rounds finish quickly gets just their inserts" {
  seed = u32(each(0..10))
  parts = [
    Scatter { x: 7, y: 7, z: 7, density: 3, seed }.part(),
    Carving { x: 24, y: 24, z: 24, seed }.part(),
    Pipe { along: :x, width: 5, holes: 15, seed }.part(40),
  ]
  for part in parts {
    open = without_inserts(part, :z)
    (slow, quick) = (by_rounds_alone(open, :z), with_inserts(open, :z))
    expect quick.owners == slow.owners and quick.pulls == slow.pulls
  }
}

test "a long pipe gets fewer inserts than rounds alone would give it" {
  set_time_limit(120s)
  pipe = Pipe { along: :x, width: each(5, 6), holes: each(5, 10), seed: 1 }
  expect inserts_saved(pipe.part(2000), :z) > 0
}

test "the tangled sample has a side cleared, which saves inserts" {
  expect inserts_saved(samples.tangled_pipe(), :z) > 0
}

test "a long row of waiting inserts leaves without a cut" {
  expect inserts_saved(drawing.parse(samples.rail(200)), :z, max_cores: 4) == 0
}
