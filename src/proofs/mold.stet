part of mold

spec fn room_ahead(owners: Grid<Owner>, cube: Point, direction: Direction) -> Int {
  match direction {
    :right => owners.bounds.x - cube.x
    :left => cube.x
    :front => owners.bounds.y - cube.y
    :back => cube.y
    :up => owners.bounds.z - cube.z
    :down => cube.z
  }
}

// A cube that follows another of its piece has nothing ahead of it that the other hasn't.
proof fn followers_get_out(
  owners: Grid<Owner>,
  cubes: [Point],
  turn: Int,
  direction: Direction,
  cube: Point,
) {
  require owners.bounds.has(cube), cubes.has(cube)
  require every each in cubes { owners.bounds.has(each) }
  require every each: Point {
    if owners.bounds.has(each) and owners.at(each) == :piece(turn) { cubes.has(each) }
  }

  require every each in cubes {
    is_follower(owners, each, turn, direction) or only_pieces_ahead(owners, each, direction)
  }

  decreases room_ahead(owners, cube, direction)
  claim only_pieces_ahead(owners, cube, direction)

  if is_follower(owners, cube, turn, direction) {
    followers_get_out(owners, cubes, turn, direction, cube.moved(direction, 1))
  }
}
