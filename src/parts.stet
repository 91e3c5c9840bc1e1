// The part to be cast, as it lies in its mold box.
import ./grid { Grid }
import ./space { Axis, Direction, Point, is_ahead }

// Says of each cube in the mold box whether it belongs to the part.
pub type Part = Grid<Bool>

// Whether the part keeps clear of all six sides of the box. That wall holds each half together.
pub spec fn is_walled(part: Part) -> Bool {
  (every axis: Axis { part.bounds.length(axis) >= 2 }) and every cube: Point {
    every side: Direction {
      if part.bounds.is_on_face(cube, side) { not part.at(cube) }
    }
  }
}

// Whether this is an empty cube that a straight pull would free, if only the part were there.
pub spec fn has_way_out(part: Part, cube: Point, direction: Direction) -> Bool {
  part.bounds.has(cube) and not part.at(cube) and every other: Point {
    if part.bounds.has(other) and is_ahead(cube, other, direction) { not part.at(other) }
  }
}
