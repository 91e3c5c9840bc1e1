part proofs/solids

import ./grid { Grid }
import ./space { Bounds, Direction, Point, has_no_repeats, is_ahead, is_between, share_a_face }

// Whether none of the cubes that are outside this group is joined to it.
pub spec fn is_cut_off(group: [Point], cubes: [Point]) -> Bool {
  every member in group {
    every cube in cubes {
      if share_a_face(member, cube) { group.has(cube) }
    }
  }
}

// Whether there are cubes, and they can't fall apart: no group of just some of them is cut off.
pub spec fn is_one_solid(cubes: [Point]) -> Bool {
  opaque
  cubes.size > 0 and every group: List<Point> {
    if group.has(cubes[0]) and is_cut_off(group, cubes) {
      every cube in cubes { group.has(cube) }
    }
  }
}

// Keeps one grid for many splits, so that splitting a few cubes doesn't cost the whole box.
pub type Splitter { is_waiting: Grid<Bool> }
  claim every cube: Point { not is_marked(@is_waiting, cube) }

pub fn Splitter.new(bounds: Bounds) -> Splitter {
  Splitter { is_waiting: Grid.filled(bounds, false) }
}

// Splits cubes into the solids that they form. Only cubes that share a face are joined.
pub fn Splitter.split(edit self, cubes: [Point]) -> List<List<Point>> {
  claim every solid in result { is_one_solid(solid) and is_cut_off(solid, cubes) }
  claim every solid in result {
    every cube in solid { cubes.has(cube) }
  }

  // No cube is lost or repeated.
  claim result.is_empty() == cubes.is_empty()
  claim every solid in result { has_no_repeats(solid) }
  claim every cube: Point {
    result.flat_map(solid => solid).count_of(cube) == Int(cubes.has(cube))
  }

  var solids = List<List<Point>>()
  @is_waiting.set_all(cubes, true)
  for at, seed in cubes {
    invariant every cube: Point {
      solids.flat_map(solid => solid).count_of(cube) + Int(is_marked(@is_waiting, cube))
        == Int(cubes.has(cube))
    }

    invariant every cube: Point {
      if is_marked(@is_waiting, cube) { cubes.has(cube) }
    }

    invariant every cube in cubes[..at] { not is_marked(@is_waiting, cube) }
    invariant every a in cubes {
      every b in cubes {
        if share_a_face(a, b) { is_marked(@is_waiting, a) == is_marked(@is_waiting, b) }
      }
    }

    invariant every solid in solids { is_one_solid(solid) and is_cut_off(solid, cubes) }

    if @is_waiting.at(seed) { solids.push(take_solid(edit @is_waiting, seed)) }
  }

  solids
}

pub fn hold_together(bounds: Bounds, cubes: [Point]) -> Bool {
  claim result == is_one_solid(cubes)

  seed = cubes.first() else return false
  var is_waiting = Grid.filled(bounds, false)
  is_waiting.set_all(cubes, true)
  solid = take_solid(edit is_waiting, seed)
  prove solid.has(cubes[0]) and is_cut_off(solid, cubes)
  prove if every cube in cubes { solid.has(cube) } { is_one_solid(cubes) } by {
    order_is_ignored(solid, cubes)
  }

  not cubes.any(cube => is_waiting.at(cube))
}

spec fn is_marked(grid: Grid<Bool>, cube: Point) -> Bool { grid.bounds.has(cube) and grid.at(cube) }

fn take_solid(edit is_waiting: Grid<Bool>, seed: Point) -> List<Point> {
  proved require is_marked(is_waiting, seed)
  claim is_waiting.bounds == old is_waiting.bounds
  claim is_one_solid(result) and result.first() == seed
  claim every cube: Point {
    result.count_of(cube) + Int(is_marked(is_waiting, cube)) == Int(is_marked(old is_waiting, cube))
  }

  claim every cube in result {
    every other: Point {
      if share_a_face(cube, other) { not is_marked(is_waiting, other) }
    }
  }

  var solid: List<Point> = [seed], visited = 0
  is_waiting.set(seed, false)
  while visited < solid.size {
    // It only grows by a neighbor of one of its cubes, so it's one solid throughout.
    invariant is_one_solid(solid) and solid.first() == seed

    for tried, direction in Direction.all {
      // Each cube that was waiting is still waiting, or else is in the solid once.
      invariant every cube: Point {
        solid.count_of(cube) + Int(is_marked(is_waiting, cube))
          == Int(is_marked(old is_waiting, cube))
      }

      invariant every at in 0..visited {
        every other: Point {
          if share_a_face(solid[at], other) { not is_marked(is_waiting, other) }
        }
      }

      invariant every other: Point {
        every way in Direction.all[..tried] {
          if share_a_face(solid[visited], other) and is_ahead(solid[visited], other, way) {
            not is_marked(is_waiting, other)
          }
        }
      }

      neighbor = solid[visited].moved(direction, 1)
      if is_waiting.bounds.has(neighbor) and is_waiting.at(neighbor) {
        proof a_solid_can_grow(solid, solid[visited], neighbor)
        is_waiting.set(neighbor, false)
        solid.push(neighbor)
      }
    }

    visited += 1
  }

  solid
}

test "a shared face joins two cubes, and a shared edge doesn't" {
  cubes =
    [(0, 0, 0), (1, 1, 0), (0, 0, 1), (2, 1, 0), (2, 2, 0)].map(((x, y, z)) => Point { x, y, z })
  var splitter = Splitter(Bounds { x: 3, y: 3, z: 2 })
  expect splitter.split(cubes).map(solid => solid.size) == [2, 3]
}

test "cubes hold together only if there are some, and faces join them all" {
  bounds = Bounds { x: 2, y: 2, z: 1 }
  cubes = [(0, 0), (1, 1), (1, 0)].map(((x, y)) => Point { x, y, z: 0 })
  expect [0, 1, 2, 3].map(count => hold_together(bounds, cubes[..count]))
    == [false, true, false, true]
}
