part of solids

proof fn a_solid_can_grow(solid: [Point], member: Point, added: Point) {
  require is_one_solid(solid), solid.has(member), share_a_face(member, added)
  claim is_one_solid(solid + [added])
}

// This tries the definition itself: cubes that meet at an edge or a corner, or not at all, fail it.
pub proof fn a_pair_needs_a_face(a: Point, b: Point) {
  require a != b, is_one_solid([a, b])
  claim share_a_face(a, b)

  prove share_a_face(a, b) or is_cut_off([a], [a, b])
}

proof fn order_is_ignored(solid: [Point], cubes: [Point]) {
  require is_one_solid(solid), solid.first() == cubes.first()
  require every cube: Point { solid.has(cube) == cubes.has(cube) }
  claim is_one_solid(cubes)
}

// Whether these cubes are a rectangle in one face of the box, and unbroken columns that stand on
// it.
pub spec fn is_comb(
  bounds: Bounds,
  cubes: [Point],
  side: Direction,
  low: Point,
  high: Point,
) -> Bool {
  is_between(low, low, high)
    and (every cube: Point {
      if is_between(low, cube, high) { bounds.is_on_face(cube, side) and cubes.has(cube) }
    })
    and every cube in cubes {
      bounds.has(cube) and is_between(low, bounds.exit(cube, side), high) and every other: Point {
        if bounds.has(other) and is_ahead(cube, other, side) { cubes.has(other) }
      }
    }
}

pub proof fn a_comb_is_one_solid(
  bounds: Bounds,
  cubes: [Point],
  side: Direction,
  low: Point,
  high: Point,
) {
  require is_comb(bounds, cubes, side, low, high)
  claim is_one_solid(cubes)

  prove every group: List<Point> {
    if is_cut_off(group, cubes) {
      every cube in cubes { group.has(cube) == group.has(low) }
    }
  } by {
    prove every cube in cubes { group.has(cube) == group.has(low) } by {
      goes_with_the_corner(bounds, cubes, side, low, high, group, cube)
    }
  }
}

// Walks from a cube along its column to the rectangle, and then across that to its low corner.
proof fn goes_with_the_corner(
  bounds: Bounds,
  cubes: [Point],
  side: Direction,
  low: Point,
  high: Point,
  group: [Point],
  cube: Point,
) {
  require is_comb(bounds, cubes, side, low, high), is_cut_off(group, cubes), cubes.has(cube)
  decreases space.steps_between(cube, low)
  claim group.has(cube) == group.has(low)

  if cube != low {
    way = if not bounds.is_on_face(cube, side) {
      side
    } else if cube.x != low.x {
      :left
    } else if cube.y != low.y {
      :back
    } else {
      :down
    }

    next = cube.moved(way, 1)
    goes_with_the_corner(bounds, cubes, side, low, high, group, next)
  }
}
