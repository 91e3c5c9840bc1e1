part of search

spec fn is_well_formed(insert: Insert, axis: Axis) -> Bool {
  is_one_solid(insert.cubes) and has_no_repeats(insert.cubes) and is_sideways(insert.side, axis)
}

spec fn is_candidate(insert: Insert, mold: Mold, axis: Axis, reach: Reach) -> Bool {
  is_well_formed(insert, axis)
    and if reach is :outer_run { mold.is_free(insert.cubes, insert.side) }
}

spec fn follows(cube: Point, leader: Point, side: Direction) -> Bool {
  is_ahead(cube, leader, side) and share_a_face(cube, leader)
}

// Whether each of these cubes is unclaimed, and either has a clear way out or follows another.
spec fn can_file_out(mold: Mold, cubes: [Point], side: Direction) -> Bool {
  every cube in cubes {
    mold.is_unclaimed(cube)
      and (only_pieces_ahead(mold.owners, cube, side)
        or any leader in cubes { follows(cube, leader, side) })
  }
}

// A cube is joined to the one that it follows, so splitting into solids doesn't part them.
proof fn a_whole_solid_is_free(mold: Mold, seen: [Point], solid: [Point], side: Direction) {
  require can_file_out(mold, seen, side), is_cut_off(solid, seen)
  require every cube in solid { seen.has(cube) }
  claim mold.is_free(solid, side)

  prove every cube in solid { mold.lets_out(solid, cube, side) } by {
    files_out(mold, solid, side, cube)
  }
}

proof fn files_out(mold: Mold, cubes: [Point], side: Direction, cube: Point) {
  require can_file_out(mold, cubes, side), cubes.has(cube)
  decreases mold.owners.bounds.room_ahead(cube, side)
  claim mold.lets_out(cubes, cube, side)

  if cubes.first_where(each => follows(cube, each, side)) is some(leader) {
    files_out(mold, cubes, side, leader)
  }
}
