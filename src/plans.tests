import ./samples { Scatter }
import ./space { Point }

fn survey_of(text: Str) -> Survey { survey(drawing.parse(text), [:z, :y, :x]) }

fn cubes_of(mold: Mold, turn: Int) -> List<Point> {
  mold.owners.bounds.cubes().filter(cube => mold.owners.at(cube) == :piece(turn))
}

// Acts out the removal: each piece in turn moves a step at a time until it's clear of the box.
fn expect_it_comes_apart(part: Part, mold: Mold) {
  var present = Set.of(part.bounds.cubes().list())
  for turn, direction in mold.pulls {
    piece = cubes_of(mold, turn)
    for cube in piece { _ = present.swap_remove(cube) }
    for steps in 1..=max(part.bounds.x, max(part.bounds.y, part.bounds.z)) {
      expect not piece.any(cube => present.has(cube.moved(direction, steps)))
    }
  }

  for cube in part.bounds.cubes() {
    expect part.at(cube) == (mold.owners.at(cube) is :part)
    expect present.has(cube) == (mold.owners.at(cube) is :part | :filling)
  }
}

test "a cup is molded along its own axis, whichever way it's turned" {
  expect survey_of(samples.cup).chosen().axis == :z
  expect survey_of("###\n###\n\n###\n#.#\n\n###\n###").chosen().axis == :y
  expect survey_of("##\n##\n##\n\n##\n#.\n##\n\n##\n##\n##").chosen().axis == :x
}

test "a sealed hollow has to be filled" {
  expect survey_of(samples.sealed).tried.map(plan => plan.mold.filling()) == [1, 1, 1]
}

test "every plan comes apart, and the chosen one needs the least filling" (scatter: Scatter) {
  part = scatter.part()
  found = survey(part, [:z, :y, :x])
  for plan in found.tried {
    expect_it_comes_apart(part, plan.mold)
    expect plan.mold.pulls[..2] == [plan.axis.plus, plan.axis.minus]
    expect found.chosen().mold.filling() <= plan.mold.filling()
  }
}
