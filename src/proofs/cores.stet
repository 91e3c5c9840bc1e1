part of cores

spec fn is_in_pin(bounds: Bounds, cube: Point, tip: Point, side: Direction) -> Bool {
  bounds.has(cube) and (cube == tip or is_ahead(tip, cube, side))
}

// Whether a pin could reach this far in without meeting the part or a piece.
spec fn is_open(mold: Mold, tip: Point, side: Direction) -> Bool {
  every cube: Point {
    if is_in_pin(mold.owners.bounds, cube, tip, side) { mold.is_unclaimed(cube) }
  }
}

spec fn is_clear_of_walls(bounds: Bounds, cubes: [Point]) -> Bool {
  every cube in cubes {
    0 < cube.x < bounds.x - 1 and 0 < cube.y < bounds.y - 1 and 0 < cube.z < bounds.z - 1
  }
}

spec fn is_clear_of_other_walls(bounds: Bounds, cube: Point, side: Direction) -> Bool {
  bounds.has(cube)
    and (side == :left or cube.x > 0)
    and (side == :right or cube.x < bounds.x - 1)
    and (side == :back or cube.y > 0)
    and (side == :front or cube.y < bounds.y - 1)
    and (side == :down or cube.z > 0)
    and (side == :up or cube.z < bounds.z - 1)
}

// No plate reaches an edge of the box, so it's never in the way of another.
spec fn other_walls_are_whole(mold: Mold) -> Bool {
  every side: Direction {
    if not mold.pulls.has(side) { is_wall_whole(mold, side) }
  }
}

spec fn is_wall_whole(mold: Mold, side: Direction) -> Bool {
  every cube: Point {
    if mold.owners.bounds.is_on_face(cube, side) { mold.is_unclaimed(cube) }
  }
}

spec fn has_room_for_a_core(mold: Mold, is_trapped: Grid<Bool>, side: Direction) -> Bool {
  is_wall_whole(mold, side) and every cube: Point {
    if is_trapped.bounds.has(cube) and is_trapped.at(cube) {
      is_clear_of_other_walls(mold.owners.bounds, cube, side)
    }
  }
}

spec fn is_spare(side: Direction, mold: Mold, axis: Axis) -> Bool {
  is_sideways(side, axis) and not mold.pulls.has(side)
}

spec fn is_plate(bounds: Bounds, low: Point, high: Point, side: Direction) -> Bool {
  is_between(low, low, high)
    and bounds.is_on_face(low, side)
    and is_clear_of_other_walls(bounds, low, side)
    and bounds.is_on_face(high, side)
    and is_clear_of_other_walls(bounds, high, side)
}

spec fn has_plate_and_pins(
  bounds: Bounds,
  cubes: [Point],
  low: Point,
  high: Point,
  tips: [Point],
  side: Direction,
) -> Bool {
  every cube: Point {
    cubes.has(cube)
      == (is_between(low, cube, high)
        or (not bounds.is_on_face(cube, side)
          and any tip in tips { is_in_pin(bounds, cube, tip, side) }))
  }
}

// Whether these cubes are one solid that's in just this wall, and holds all that's ahead of it.
spec fn is_core_shaped(bounds: Bounds, cubes: [Point], side: Direction) -> Bool {
  is_one_solid(cubes)
    and (any cube in cubes { bounds.is_on_face(cube, side) })
    and every cube in cubes {
      is_clear_of_other_walls(bounds, cube, side) and every other: Point {
        if bounds.has(other) and is_ahead(cube, other, side) { cubes.has(other) }
      }
    }
}

spec fn Core.fits(self, mold: Mold) -> Bool {
  is_core_shaped(mold.owners.bounds, @cubes, @side)
    and every cube in @cubes { mold.is_unclaimed(cube) }
}

spec fn is_rest_of(rest: [Point], half: [Point], core: Core) -> Bool {
  is_one_solid(rest) and every cube: Point {
    rest.has(cube) == (half.has(cube) and not core.cubes.has(cube))
  }
}

spec fn Offer.is_sound(self, mold: Mold, division: Division) -> Bool {
  @core.fits(mold)
    and is_rest_of(@plus_half, division.plus_half, @core)
    and is_rest_of(@minus_half, division.minus_half, @core)
}

proof fn pins_on_a_plate_make_a_core(
  bounds: Bounds,
  cubes: [Point],
  low: Point,
  high: Point,
  tips: [Point],
  side: Direction,
) {
  require is_plate(bounds, low, high, side),
    has_plate_and_pins(bounds, cubes, low, high, tips, side)
  require every tip in tips {
    is_clear_of_other_walls(bounds, tip, side) and is_between(low, bounds.exit(tip, side), high)
  }

  claim is_core_shaped(bounds, cubes, side)

  solids.a_comb_is_one_solid(bounds, cubes, side, low, high)
}

proof fn nothing_in_a_wall_is_trapped(part: Part, axis: Axis, division: Division) {
  require is_walled(part), division.is_of(part, axis)
  claim is_clear_of_walls(part.bounds, division.trapped)
}

// Later pieces can't get in a core's way, since they take none of its cubes.
pub proof fn cores_stay_free(before: Mold, after: Mold, count: Int) {
  require leave_the_closed_mold(before, count), after.only_adds_to(before)
  claim leave_the_closed_mold(after, count)
}
