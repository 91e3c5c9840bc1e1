// Examines each column along an axis, to find what the two halves can take and what's trapped.
import ./drawing { Part }
import ./space { Axis, Point }

// The space around a part, when the mold opens along one axis.
pub data Division {
  plus_half: List<Point> = [],
  minus_half: List<Point> = [],
  trapped: List<Point> = [],
  gap_count: Int = 0,  // A gap is a run of trapped cubes in one column.
}

fn Division.add_column(edit self, part: Part, column: [Point]) {
  (some(first), some(last)) = (
    column.find_where(cube => part.at(cube)),
    column.find_last_where(cube => part.at(cube)),
  ) else {
    // Beside the part, the halves meet in the middle of the box.
    @minus_half.extend(column[..column.size / 2])
    @plus_half.extend(column[column.size / 2..])
    return
  }

  @minus_half.extend(column[..first])
  @plus_half.extend(column[last + 1..])
  for at in first..last {
    if part.at(column[at]) { continue }
    @trapped.push(column[at])
    if part.at(column[at + 1]) { @gap_count += 1 }
  }
}

pub fn divide(part: Part, axis: Axis) -> Division {
  var division = Division {}
  for start in part.bounds.face(axis.minus) {
    column = List.filled_by(part.bounds.length(axis), steps => start.moved(axis.plus, steps))
    division.add_column(part, column)
  }

  division
}
