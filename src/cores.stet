// Frees trapped cubes with side cores, which slide out before the mold opens. A core is a plate in
// one wall of the box, with straight pins that reach in from it.
import ./columns { Division }
import ./grid { Grid }
import ./mold { Mold }
import ./solids
import ./space { Axis, Block, Bounds, Direction, Point }

// The most cores that a mold may have.
pub type Limit = Int where 0 <= it <= 4, "has to be from 0 to 4"

// How far a core's pins go.
type Reach =
  | deepest    // To the last trapped cube before the part or an earlier core.
  | first_run  // To the end of the first unbroken run of trapped cubes.

data Core { side: Direction, cubes: List<Point>, trapped_cubes: Int }

// A core, and what it would leave of the halves.
data Offer { core: Core, plus_half: List<Point>, minus_half: List<Point> }

// The inner end of the pin that starts at this cube of the wall, if that line has one.
fn pin_tip(
  mold: Mold,
  is_trapped: Grid<Bool>,
  start: Point,
  side: Direction,
  reach: Reach,
) -> Point? {
  var cube = start, tip: Point? = none
  while mold.owners.bounds.has(cube) and mold.owners.at(cube) is :filling {
    if is_trapped.at(cube) { tip = cube } else if reach is :first_run and tip is not none { break }

    cube = cube.moved(side, -1)
  }

  tip
}

fn plate_and_pins(bounds: Bounds, tips: [Point], side: Direction) -> List<Point> {
  plate = Block.around(tips.map(tip => bounds.exit(tip, side)))
  var cubes = List<Point>()
  for cube in plate { cubes.push(cube) }
  for tip in tips {
    // A pin's outer end is in the plate already.
    for steps in 0..bounds.room_ahead(tip, side) { cubes.push(tip.moved(side, steps)) }
  }

  cubes
}

// A side without pins has no core.
fn core_from(mold: Mold, is_trapped: Grid<Bool>, side: Direction, reach: Reach) -> Core? {
  var tips = List<Point>()
  for start in mold.owners.bounds.face(side) {
    if pin_tip(mold, is_trapped, start, side, reach) is some(tip) { tips.push(tip) }
  }

  if tips.is_empty() { return none }
  cubes = plate_and_pins(mold.owners.bounds, tips, side)
  trapped_cubes = cubes.count(cube => is_trapped.at(cube))
  Core { side, cubes, trapped_cubes }
}

// What a half keeps, unless the core would leave it in several solids.
fn rest_of(bounds: Bounds, half: [Point], core: Core) -> List<Point>? {
  var is_taken = Grid.filled(bounds, false)
  is_taken.set_all(core.cubes, true)
  rest = half.filter(cube => not is_taken.at(cube))
  if solids.hold_together(bounds, rest) { rest } else { none }
}

fn offer_from(mold: Mold, division: Division, is_trapped: Grid<Bool>, side: Direction) -> Offer? {
  for reach in [Reach.deepest, :first_run] {
    core = try core_from(mold, is_trapped, side, reach)
    plus_half = rest_of(mold.owners.bounds, division.plus_half, core) else continue
    minus_half = rest_of(mold.owners.bounds, division.minus_half, core) else continue
    return Offer { core, plus_half, minus_half }
  }

  none
}

// A tie goes to the side that's listed first.
fn best_offer(mold: Mold, division: Division, axis: Axis) -> Offer? {
  var is_trapped = Grid.filled(mold.owners.bounds, false), best: Offer? = none
  is_trapped.set_all(division.trapped, true)
  for side in Direction.all {
    if side == axis.plus or side == axis.minus or mold.pulls.has(side) { continue }
    offer = offer_from(mold, division, is_trapped, side) else continue
    if offer.core.trapped_cubes > (best?.core.trapped_cubes else 0) { best = offer }
  }

  best
}

// Adds cores to a mold that has no pieces yet, and takes their cubes out of the division's halves.
pub fn add(edit mold: Mold, edit division: Division, axis: Axis, limit: Limit) {
  while mold.pulls.size < limit {
    offer = best_offer(mold, division, axis) else return
    mold.pull(offer.core.cubes, offer.core.side)
    division.plus_half = offer.plus_half
    division.minus_half = offer.minus_half
  }
}
