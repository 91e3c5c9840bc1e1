part of solids

proof fn a_solid_can_grow(solid: [Point], member: Point, added: Point) {
  require is_one_solid(solid), solid.has(member), share_a_face(member, added)
  claim is_one_solid(solid + [added])
}

// This tries the definition itself: cubes that meet at an edge or a corner, or not at all, fail it.
pub proof fn a_pair_needs_a_face(a: Point, b: Point) {
  require a != b, is_one_solid([a, b])
  claim share_a_face(a, b)

  prove share_a_face(a, b) or is_cut_off([a], [a, b])
}

// Whether these cubes are one whole face of the box, and unbroken columns that stand on it.
pub spec fn is_comb(bounds: Bounds, cubes: [Point], side: Direction) -> Bool {
  (every cube: Point {
    if bounds.is_on_face(cube, side) { cubes.has(cube) }
  })
    and every cube in cubes {
      bounds.has(cube) and every other: Point {
        if bounds.has(other) and is_ahead(cube, other, side) { cubes.has(other) }
      }
    }
}

spec fn corner(bounds: Bounds, side: Direction) -> Point {
  bounds.exit(Point { x: 0, y: 0, z: 0 }, side)
}

pub proof fn a_comb_is_one_solid(bounds: Bounds, cubes: [Point], side: Direction) {
  require is_comb(bounds, cubes, side)
  claim is_one_solid(cubes)

  prove bounds.is_on_face(corner(bounds, side), side)
  prove every group: List<Point> {
    if is_cut_off(group, cubes) {
      every cube in cubes { group.has(cube) == group.has(corner(bounds, side)) }
    }
  } by {
    prove every cube in cubes { group.has(cube) == group.has(corner(bounds, side)) } by {
      goes_with_the_corner(bounds, cubes, side, group, cube)
    }
  }
}

// Walks from a cube along its column to the face, and then across the face to its corner.
proof fn goes_with_the_corner(
  bounds: Bounds,
  cubes: [Point],
  side: Direction,
  group: [Point],
  cube: Point,
) {
  require is_comb(bounds, cubes, side), is_cut_off(group, cubes), cubes.has(cube)
  decreases space.steps_between(cube, corner(bounds, side))
  claim group.has(cube) == group.has(corner(bounds, side))

  goal = corner(bounds, side)
  if cube != goal {
    way = if not bounds.is_on_face(cube, side) {
      side
    } else if cube.x != goal.x {
      :left
    } else if cube.y != goal.y {
      :back
    } else {
      :down
    }

    next = cube.moved(way, 1)
    goes_with_the_corner(bounds, cubes, side, group, next)
  }
}
