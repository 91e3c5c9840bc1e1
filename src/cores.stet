// Frees trapped cubes with side cores, which slide out before the mold opens. A core is a plate in
// one wall of the box, with straight pins that reach in from it.
import ./grid { Grid }
import ./mold { Mold }
import ./space { Block, Bounds, Direction, Point }

// How far a core's pins go.
type Reach =
  | deepest    // To the last trapped cube before the part or an earlier core.
  | first_run  // To the end of the first unbroken run of trapped cubes.

data Core { side: Direction, cubes: List<Point>, trapped_cubes: Int }

// The inner end of the pin that starts at this cube of the wall, if that line has one.
fn pin_tip(
  mold: Mold,
  is_trapped: Grid<Bool>,
  start: Point,
  side: Direction,
  reach: Reach,
) -> Point? {
  var cube = start, tip: Point? = none
  while mold.owners.bounds.has(cube) and mold.owners.at(cube) is :filling {
    if is_trapped.at(cube) { tip = cube } else if reach is :first_run and tip is not none { break }

    cube = cube.moved(side, -1)
  }

  tip
}

fn plate_and_pins(bounds: Bounds, tips: [Point], side: Direction) -> List<Point> {
  plate = Block.around(tips.map(tip => bounds.exit(tip, side)))
  var cubes = List<Point>()
  for cube in plate { cubes.push(cube) }
  for tip in tips {
    // A pin's outer end is in the plate already.
    for steps in 0..bounds.room_ahead(tip, side) { cubes.push(tip.moved(side, steps)) }
  }

  cubes
}

// A side without pins has no core.
fn core_from(mold: Mold, is_trapped: Grid<Bool>, side: Direction, reach: Reach) -> Core? {
  var tips = List<Point>()
  for start in mold.owners.bounds.face(side) {
    if pin_tip(mold, is_trapped, start, side, reach) is some(tip) { tips.push(tip) }
  }

  if tips.is_empty() { return none }
  cubes = plate_and_pins(mold.owners.bounds, tips, side)
  trapped_cubes = cubes.count(cube => is_trapped.at(cube))
  Core { side, cubes, trapped_cubes }
}
