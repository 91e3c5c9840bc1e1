part of mold

spec fn only_pieces_between(
  owners: Grid<Owner>,
  from: Point,
  to: Point,
  direction: Direction,
) -> Bool {
  every other: Point {
    if owners.bounds.has(other)
        and is_ahead(from, other, direction)
        and is_ahead(other, to, direction) {
      owners.at(other) is :piece(_)
    }
  }
}

spec fn follows(owners: Grid<Owner>, cube: Point, leader: Point, direction: Direction) -> Bool {
  is_ahead(cube, leader, direction) and only_pieces_between(owners, cube, leader, direction)
}

spec fn leaves_or_follows(
  owners: Grid<Owner>,
  cube: Point,
  turn: Int,
  direction: Direction,
) -> Bool {
  only_pieces_ahead(owners, cube, direction) or any leader: Point {
    owners.bounds.has(leader)
      and owners.at(leader) is :piece(owner)
      and owner == turn
      and follows(owners, cube, leader, direction)
  }
}

// A cube that follows another of its piece has nothing ahead of it that the other hasn't.
proof fn followers_get_out(
  owners: Grid<Owner>,
  cubes: [Point],
  turn: Int,
  direction: Direction,
  cube: Point,
) {
  require owners.bounds.has(cube), cubes.has(cube)
  require every each in cubes { owners.bounds.has(each) }
  require every each: Point {
    if owners.bounds.has(each) and owners.at(each) == :piece(turn) { cubes.has(each) }
  }

  require every each in cubes { leaves_or_follows(owners, each, turn, direction) }

  decreases owners.bounds.room_ahead(cube, direction)
  claim only_pieces_ahead(owners, cube, direction)

  if cubes.first_where(
    each => owners.at(each) is :piece(_) and follows(owners, cube, each, direction)
  ) is some(leader) {
    followers_get_out(owners, cubes, turn, direction, leader)
  }
}

pub proof fn pieces_have_a_way_out(mold: Mold) {
  claim every cube: Point {
    if mold.owners.bounds.has(cube) and mold.owners.at(cube) is :piece(turn) {
      parts.has_way_out(mold.part, cube, mold.pulls[turn])
    }
  }
}
