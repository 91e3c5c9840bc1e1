import ./grid { Grid }
import ./space { Bounds, Direction, Point }

// Splits cubes into the solids that they form. Only cubes that share a face are joined.
pub fn split(bounds: Bounds, cubes: [Point]) -> List<List<Point>> {
  var is_waiting = Grid.filled(bounds, false), solids = List<List<Point>>()
  is_waiting.set_all(cubes, true)
  for seed in cubes {
    if is_waiting.at(seed) { solids.push(take_solid(edit is_waiting, seed)) }
  }

  solids
}

fn take_solid(edit is_waiting: Grid<Bool>, seed: Point) -> List<Point> {
  var solid: List<Point> = [seed], visited = 0
  is_waiting.set(seed, false)
  while visited < solid.size {
    for direction in Direction.all {
      neighbor = solid[visited].moved(direction, 1)
      if is_waiting.bounds.has(neighbor) and is_waiting.at(neighbor) {
        is_waiting.set(neighbor, false)
        solid.push(neighbor)
      }
    }

    visited += 1
  }

  solid
}

test "a shared face joins two cubes, and a shared edge doesn't" {
  cubes =
    [(0, 0, 0), (1, 1, 0), (0, 0, 1), (2, 1, 0), (2, 2, 0)].map(((x, y, z)) => Point { x, y, z })
  expect split(Bounds { x: 3, y: 3, z: 2 }, cubes).map(solid => solid.size) == [2, 3]
}
