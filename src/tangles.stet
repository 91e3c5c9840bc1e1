// Orders solids that all slide the same way, and cuts those that block one another. The work
// depends on their cubes alone, and not on the size of the box.
import ./space { Bounds, Direction, Point }

// One cube of one solid.
data Place { solid: Int, index: Int }

// What a cube is waiting for, and which cube is waiting for it.
data CubeState {
  point: Point,
  is_blocked: Bool = false,  // Whether the next cube ahead is another solid's, and is still there.
  blocks: Place? = none,
}

// How far a solid has got in leaving. Its cubes are listed, and leave, from the outside in.
data SolidState {
  cubes: List<CubeState>,
  gone: Int = 0,   // How many are in a batch.
  clear: Int = 0,  // How many are known not to be blocked.
}

data Tangle {
  solids: List<SolidState>,
  to_try: List<Int>,  // The solids that may have come free.
  batches: List<List<Point>> = [],
}

// Links each cube to the next one behind it, if that's another solid's. Returns the cubes that
// block one, starting with the one whose blocked cube is outermost.
fn Tangle.link(edit self, bounds: Bounds, side: Direction) -> List<Place> {
  var places = List<Place>()
  for solid, each in @solids {
    for index in 0..each.cubes.size { places.push(Place { solid, index }) }
  }

  places.sort_by_int(place => bounds.room_ahead(@state(place).point, side))
  var last_in_column = Map<Point, Place>(), blockers = List<Place>()
  for place in places {
    ahead = last_in_column.put(bounds.exit(@state(place).point, side), place) else continue
    if ahead.solid == place.solid { continue }
    @state(place).is_blocked = true
    @state(ahead).blocks = place
    blockers.push(ahead)
  }

  blockers
}

fn Tangle.state(self, place: Place) -> edit CubeState { @solids[place.solid].cubes[place.index] }

// Makes a batch of a solid's next cubes, up to this end.
fn Tangle.release(edit self, solid: Int, end: Int) {
  var batch = List<Point>()
  for index in @solids[solid].gone..end {
    CubeState { point, blocks, .. } = @state(Place { solid, index })
    batch.push(point)
    if blocks is some(behind) {
      @state(behind).is_blocked = false
      @to_try.push(behind.solid)
    }
  }

  @solids[solid].gone = end
  @batches.push(batch)
}

// Releases each solid that can leave without a cut, and those that this frees in turn.
fn Tangle.release_whole(edit self) {
  while @to_try.pop() is some(at) {
    edit solid = @solids[at]
    size = solid.cubes.size
    while solid.clear < size and not solid.cubes[solid.clear].is_blocked { solid.clear += 1 }
    if solid.clear == size and solid.gone < size { @release(at, size) }
  }
}

// Divides two or more solids into batches, none of which is in the way of an earlier one. If the
// solids can all leave whole, each is a batch. A batch that was cut may be in several solids.
pub fn batches(bounds: Bounds, solids: [List<Point>], side: Direction) -> List<List<Point>> {
  require solids.size >= 2

  var tangle = Tangle {
    solids: solids.map(points => SolidState {
      cubes: points
        .sorted_by(point => bounds.room_ahead(point, side))
        .map(point => CubeState { point }),
    }),
    to_try: List.filled_by(solids.size, at => Int(at)),
  }

  blockers = tangle.link(bounds, side)
  tangle.release_whole()

  // What's cut off may be a tangle too. Halving keeps its cubes from coming back here many times.
  largest_cut = solids.sum(points => points.size) / 2

  // Nothing further out is still blocked, so the clear cubes of this solid include the blocker.
  for blocker in blockers {
    while tangle.solids[blocker.solid].gone <= blocker.index {
      SolidState { gone, clear, .. } = tangle.solids[blocker.solid]
      tangle.release(blocker.solid, min(clear, gone + largest_cut))
      tangle.release_whole()
    }
  }

  tangle.batches
}
