part of columns

// Whether these are the cubes of one whole column, in order.
spec fn is_column(part: Part, axis: Axis, column: [Point]) -> Bool {
  column.size == part.bounds.length(axis) and every at, cube in column {
    part.bounds.has(cube) and cube.along(axis) == at and share_a_column(column[0], cube, axis)
  }
}

proof fn ways_out_of_a_column(part: Part, axis: Axis, column: [Point], at: Int) {
  require is_column(part, axis, column), 0 <= at < column.size
  claim has_way_out(part, column[at], axis.plus)
    == every each in at..column.size { not part.at(column[each]) }
  claim has_way_out(part, column[at], axis.minus)
    == every each in 0..=at { not part.at(column[each]) }

  prove every other: Point {
    if part.bounds.has(other) and share_a_column(column[at], other, axis) {
      column[other.along(axis)] == other
    }
  }
}

// Each half has one whole wall of the box, and the rest of it stands on that wall in columns.
pub proof fn each_half_is_one_solid(part: Part, axis: Axis, division: Division) {
  require is_walled(part), division.is_of(part, axis)
  claim is_one_solid(division.plus_half) and is_one_solid(division.minus_half)

  (plus, minus) = (part.bounds.face(axis.plus), part.bounds.face(axis.minus))
  solids.a_comb_is_one_solid(part.bounds, division.plus_half, axis.plus, plus.low, plus.high)
  solids.a_comb_is_one_solid(part.bounds, division.minus_half, axis.minus, minus.low, minus.high)
}
