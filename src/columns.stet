// Examines each column along an axis, to find what the two halves can take and what's trapped.
part proofs/columns

import ./parts { Part, has_way_out, is_walled }
import ./solids { is_one_solid }
import ./space { Axis, Point, share_a_column }

// The space around a part, when the mold opens along one axis.
pub data Division {
  plus_half: List<Point> = [],
  minus_half: List<Point> = [],
  trapped: List<Point> = [],
  gap_count: Int = 0,  // A gap is a run of trapped cubes in one column.
}

pub type Share = plus_half | minus_half | trapped

// Where a cube belongs, if it's in the space around the part.
pub spec fn share_of(part: Part, axis: Axis, cube: Point) -> Share? {
  if not part.bounds.has(cube) or part.at(cube) { return none }
  match (has_way_out(part, cube, axis.plus), has_way_out(part, cube, axis.minus)) {
    (true, true) => if cube.along(axis) < part.bounds.length(axis) / 2 {
      :minus_half
    } else {
      :plus_half
    }
    (true, false) => :plus_half
    (false, true) => :minus_half
    (false, false) => :trapped
  }
}

spec fn Division.gives(self, cube: Point, share: Share) -> Bool {
  match share {
    :plus_half => @plus_half.has(cube)
    :minus_half => @minus_half.has(cube)
    :trapped => @trapped.has(cube)
  }
}

fn Division.add_column(edit self, part: Part, column: [Point], axis: ProofOnly<Axis>) {
  proved require is_column(part, axis, column)
  claim every cube: Point {
    every share: Share {
      @gives(cube, share)
        == ((old self).gives(cube, share)
          or (column.has(cube) and share_of(part, axis, cube) == share))
    }
  }

  (some(first), some(last)) = (
    column.find_where(cube => part.at(cube)),
    column.find_last_where(cube => part.at(cube)),
  ) else {
    prove every at, cube in column {
      share_of(part, axis, cube) == if at < column.size / 2 { Share.minus_half } else { :plus_half }
    } by {
      ways_out_of_a_column(part, axis, column, at)
    }

    // Beside the part, the halves meet in the middle of the box.
    @minus_half.extend(column[..column.size / 2])
    @plus_half.extend(column[column.size / 2..])
    return
  }

  prove every at, cube in column {
    part.at(cube)
      or share_of(part, axis, cube)
        == if at < first { Share.minus_half } else if at > last { :plus_half } else { :trapped }
  } by {
    ways_out_of_a_column(part, axis, column, at)
  }

  @minus_half.extend(column[..first])
  @plus_half.extend(column[last + 1..])
  for at in first..last {
    invariant every cube: Point {
      @trapped.has(cube)
        == ((old @trapped).has(cube) or (column[first..at].has(cube) and not part.at(cube)))
    }

    if part.at(column[at]) { continue }
    @trapped.push(column[at])
    if part.at(column[at + 1]) { @gap_count += 1 }
  }
}

pub spec fn Division.is_of(self, part: Part, axis: Axis) -> Bool {
  every cube: Point {
    @plus_half.has(cube) == (share_of(part, axis, cube) == :plus_half)
      and @minus_half.has(cube) == (share_of(part, axis, cube) == :minus_half)
      and @trapped.has(cube) == (share_of(part, axis, cube) == :trapped)
  }
}

pub fn divide(part: Part, axis: Axis) -> Division {
  claim result.is_of(part, axis)

  var division = Division {}
  for start in part.bounds.face(axis.minus) {
    invariant every cube: Point {
      every share: Share {
        division.gives(cube, share)
          == (share_of(part, axis, cube) == share
            and not _rest.will_visit(part.bounds.exit(cube, axis.minus)))
      }
    }

    column = List.filled_by(part.bounds.length(axis), steps => start.moved(axis.plus, steps))
    prove every cube: Point {
      if part.bounds.has(cube) and part.bounds.exit(cube, axis.minus) == start {
        column[cube.along(axis)] == cube
      }
    }

    division.add_column(part, column, proof_only(axis))
  }

  division
}
