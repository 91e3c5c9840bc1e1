import ./drawing
import ./samples { Scatter, sees_out }

test "a cup traps nothing along its own axis" {
  cup = drawing.parse(samples.cup)
  expect divide(cup, :z).trapped == []
  expect divide(cup, each(:x, :y)).trapped == [Point { x: 2, y: 2, z: 2 }]
}

test "a column can have several gaps" {
  division = divide(drawing.parse(".#..##.#."), :x)
  expect division.gap_count == 2
  expect division.trapped.map(cube => cube.x) == [3, 4, 7]
}

test "each empty cube goes to a half that can pull it, or else is trapped" (
  scatter: Scatter,
  axis: Axis,
) {
  part = scatter.part()
  Division { plus_half, minus_half, trapped, .. } = divide(part, axis)
  expect plus_half.all(cube => sees_out(part, cube, axis.plus))
  expect minus_half.all(cube => sees_out(part, cube, axis.minus))
  expect not trapped.any(
    cube => sees_out(part, cube, axis.plus) or sees_out(part, cube, axis.minus)
  )
  expect (plus_half + minus_half + trapped).sorted_by(cube => (cube.z, cube.y, cube.x))
    == part.bounds.cubes().filter(cube => not part.at(cube))
}
