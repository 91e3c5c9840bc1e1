part of mold

// A cube that follows another of its piece has nothing ahead of it that the other hasn't.
proof fn followers_get_out(
  owners: Grid<Owner>,
  cubes: [Point],
  turn: Int,
  direction: Direction,
  cube: Point,
) {
  require owners.bounds.has(cube), cubes.has(cube)
  require every each in cubes { owners.bounds.has(each) }
  require every each: Point {
    if owners.bounds.has(each) and owners.at(each) == :piece(turn) { cubes.has(each) }
  }

  require every each in cubes {
    is_follower(owners, each, turn, direction) or only_pieces_ahead(owners, each, direction)
  }

  decreases owners.bounds.room_ahead(cube, direction)
  claim only_pieces_ahead(owners, cube, direction)

  if is_follower(owners, cube, turn, direction) {
    followers_get_out(owners, cubes, turn, direction, cube.moved(direction, 1))
  }
}
