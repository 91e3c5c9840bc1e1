import ./space { Direction }

test "each cube has a value of its own" {
  bounds = Bounds { x: each(1, 2), y: each(1, 3), z: each(1, 4) }
  var grid = Grid.filled(bounds, Point { x: -1, y: -1, z: -1 })
  for cube in bounds.cubes() { grid.set(cube, cube) }
  expect grid.values == bounds.cubes().list()
}

test "a face is the cubes that one step takes out of the box" {
  bounds = Bounds { x: each(1, 2), y: each(1, 3), z: each(1, 4) }
  side = each(Direction.all)
  expect bounds.face(side).list()
    == bounds.cubes().filter(cube => not bounds.has(cube.moved(side, 1)))
}
