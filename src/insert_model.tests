// A slow, plain model of which inserts the limits keep. It shares no code with the planner.
import ./limits { Limits }
import ./pieces { Piece, Pieces }
import ./space { Bounds, Point }

// Whether only the insert itself, and cubes that have gone, are ahead of it.
fn could_slide(bounds: Bounds, insert: Piece, gone: Set<Point>) -> Bool {
  own = Set.of(insert.cubes)
  for cube in insert.cubes {
    var ahead = cube
    while bounds.has(ahead) {
      if not own.has(ahead) and not gone.has(ahead) { return false }
      ahead = ahead.moved(insert.side, 1)
    }
  }

  true
}

// The pieces that are left of a plan with no limit on inserts. An insert goes next if it's large
// enough, can slide, and is the earliest such, or under a limit on their count, the largest.
pub fn pieces_left(bounds: Bounds, unlimited: Pieces, limits: Limits) -> Pieces {
  var waiting = unlimited.inserts.filter(insert => insert.cubes.size >= limits.min_insert_size)
  if limits.max_inserts is not none { waiting.sort_by(insert => -insert.cubes.size) }
  var gone = Set.of((unlimited.cores + unlimited.halves).flat_map(piece => piece.cubes))
  var inserts = List<Piece>()
  for _ in 0..(limits.max_inserts else unlimited.inserts.size) {
    next = waiting.find_where(insert => could_slide(bounds, insert, gone)) else break
    gone.extend(waiting[next].cubes)
    inserts.push(waiting.remove(next))
  }

  Pieces { ..unlimited, inserts }
}
