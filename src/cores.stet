// Frees trapped cubes with side cores, which slide out before the mold opens. A core is a plate in
// one wall of the box, with straight pins that reach in from it.
part proofs/cores

import ./columns { Division, share_of }
import ./grid { Grid }
import ./limits { CoreCount }
import ./mold { Mold }
import ./parts { Part, is_walled }
import ./solids { is_comb, is_one_solid }
import ./space { Axis, Block, Bounds, Direction, Point, is_ahead, is_between, is_sideways }

// How far a core's pins go.
type Reach =
  | deepest    // To the last trapped cube before the part or an earlier core.
  | outer_run  // To the end of the outermost unbroken run of trapped cubes.

data Core { side: Direction, cubes: List<Point>, trapped_cubes: Int }

// A core, and what it would leave of the halves.
data Offer { core: Core, plus_half: List<Point>, minus_half: List<Point> }

// Whether each of a mold's first pieces reaches the outside, and has nothing but itself in its way.
pub spec fn leave_the_closed_mold(mold: Mold, count: Int) -> Bool {
  0 <= count <= mold.pulls.size
    and (every turn in 0..count {
      any cube: Point {
        mold.is_in(cube, turn) and mold.owners.bounds.is_on_face(cube, mold.pulls[turn])
      }
    })
    and every cube: Point {
      if mold.owners.bounds.has(cube)
          and mold.owners.at(cube) is :piece(turn)
          and 0 <= turn < count {
        every other: Point {
          if mold.owners.bounds.has(other) and is_ahead(cube, other, mold.pulls[turn]) {
            mold.is_in(other, turn)
          }
        }
      }
    }
}

pub spec fn are_different_sides(sides: [Direction], axis: Axis) -> Bool {
  every turn, side in sides {
    is_sideways(side, axis) and every earlier in 0..turn { sides[earlier] != side }
  }
}

// Whether each half is one solid, and has just those cubes of its share that no core has.
pub spec fn has_the_rest(division: Division, mold: Mold, axis: Axis) -> Bool {
  is_one_solid(division.plus_half) and is_one_solid(division.minus_half) and every cube: Point {
    division.plus_half.has(cube)
        == (mold.is_unclaimed(cube) and share_of(mold.part, axis, cube) == :plus_half)
      and division.minus_half.has(cube)
        == (mold.is_unclaimed(cube) and share_of(mold.part, axis, cube) == :minus_half)
  }
}

// The inner end of the pin that starts at this cube of the wall, if that line has one.
fn pin_tip(
  mold: Mold,
  is_trapped: Grid<Bool>,
  start: Point,
  side: Direction,
  reach: Reach,
) -> Point? {
  proved require mold.owners.bounds.is_on_face(start, side)
  claim if result is some(found) {
    is_trapped.bounds.has(found) and is_trapped.at(found) and is_open(mold, found, side)
  }

  var cube = start, tip: Point? = none
  while mold.owners.bounds.has(cube) and mold.owners.at(cube) is :filling {
    invariant every other: Point {
      if mold.owners.bounds.has(other) and is_ahead(cube, other, side) { mold.is_unclaimed(other) }
    }

    if is_trapped.at(cube) { tip = cube } else if reach is :outer_run and tip is not none { break }
    cube = cube.moved(side, -1)
  }

  tip
}

// Leaves out the pin's outer end, which is in the plate.
fn add_pin(edit cubes: List<Point>, bounds: Bounds, tip: Point, side: Direction) {
  proved require bounds.has(tip)
  claim every cube: Point {
    cubes.has(cube)
      == ((old cubes).has(cube)
        or (is_in_pin(bounds, cube, tip, side) and not bounds.is_on_face(cube, side)))
  }

  for steps in 0..bounds.room_ahead(tip, side) {
    invariant every cube: Point {
      cubes.has(cube)
        == ((old cubes).has(cube)
          or (is_in_pin(bounds, cube, tip, side)
            and bounds.room_ahead(cube, side) > bounds.room_ahead(tip, side) - steps))
    }

    cubes.push(tip.moved(side, steps))
  }
}

fn plate_and_pins(bounds: Bounds, tips: [Point], side: Direction) -> List<Point> {
  proved require every tip in tips { is_clear_of_other_walls(bounds, tip, side) }
  claim is_core_shaped(bounds, result, side)
  claim every cube in result {
    bounds.is_on_face(cube, side) or any tip in tips { is_in_pin(bounds, cube, tip, side) }
  }

  plate = Block.around(tips.map(tip => bounds.exit(tip, side)))
  var cubes = List<Point>()
  for cube in plate {
    invariant every each: Point {
      cubes.has(each) == (is_between(plate.low, each, plate.high) and not _rest.will_visit(each))
    }

    cubes.push(cube)
  }

  for tip in tips { add_pin(edit cubes, bounds, tip, side) }

  proof pins_on_a_plate_make_a_core(bounds, cubes, plate.low, plate.high, tips, side)
  cubes
}

// A side without pins has no core.
fn core_from(mold: Mold, is_trapped: Grid<Bool>, side: Direction, reach: Reach) -> Core? {
  proved require has_room_for_a_core(mold, is_trapped, side)
  claim if result is some(core) { core.side == side and core.fits(mold) }

  var tips = List<Point>()
  for start in mold.owners.bounds.face(side) {
    invariant every tip in tips {
      is_clear_of_other_walls(mold.owners.bounds, tip, side) and is_open(mold, tip, side)
    }

    if pin_tip(mold, is_trapped, start, side, reach) is some(tip) { tips.push(tip) }
  }

  if tips.is_empty() { return none }
  cubes = plate_and_pins(mold.owners.bounds, tips, side)
  trapped_cubes = cubes.count(cube => is_trapped.at(cube))
  Core { side, cubes, trapped_cubes }
}

// What a half keeps, unless the core would leave it in several solids.
fn rest_of(bounds: Bounds, half: [Point], core: Core) -> List<Point>? {
  claim if result is some(kept) { is_rest_of(kept, half, core) }

  var is_taken = Grid.filled(bounds, false)
  is_taken.set_all(core.cubes, true)
  rest = half.filter(cube => not is_taken.at(cube))
  if solids.hold_together(bounds, rest) { rest } else { none }
}

fn offer_from(mold: Mold, division: Division, is_trapped: Grid<Bool>, side: Direction) -> Offer? {
  proved require has_room_for_a_core(mold, is_trapped, side)
  claim if result is some(offer) { offer.core.side == side and offer.is_sound(mold, division) }

  for reach in [Reach.deepest, :outer_run] {
    core = try core_from(mold, is_trapped, side, reach)
    plus_half = rest_of(mold.owners.bounds, division.plus_half, core) else continue
    minus_half = rest_of(mold.owners.bounds, division.minus_half, core) else continue
    return Offer { core, plus_half, minus_half }
  }

  none
}

// A tie goes to the side that's listed first.
fn best_offer(mold: Mold, division: Division, axis: Axis) -> Offer? {
  proved require other_walls_are_whole(mold),
    is_clear_of_walls(mold.owners.bounds, division.trapped)
  claim if result is some(chosen) {
    is_spare(chosen.core.side, mold, axis) and chosen.is_sound(mold, division)
  }

  var is_trapped = Grid.filled(mold.owners.bounds, false), best: Offer? = none
  is_trapped.set_all(division.trapped, true)
  for side in Direction.all {
    if side == axis.plus or side == axis.minus or mold.pulls.has(side) { continue }
    offer = offer_from(mold, division, is_trapped, side) else continue
    if offer.core.trapped_cubes > (best?.core.trapped_cubes else 0) { best = offer }
  }

  best
}

fn pull(edit mold: Mold, core: Core) {
  proved require core.fits(mold),
    other_walls_are_whole(mold),
    leave_the_closed_mold(mold, mold.pulls.size)
  claim mold.part == old mold.part and mold.pulls == old mold.pulls + [core.side]
  claim every cube: Point {
    mold.is_unclaimed(cube) == ((old mold).is_unclaimed(cube) and not core.cubes.has(cube))
  }

  claim other_walls_are_whole(mold)
  claim leave_the_closed_mold(mold, mold.pulls.size)

  mold.pull(core.cubes, core.side)
}

// Adds cores to a mold that has no pieces yet, and takes their cubes out of the division's halves.
pub fn add(edit mold: Mold, edit division: Division, axis: Axis, max_cores: CoreCount) {
  proved require is_walled(mold.part), mold.pulls.is_empty(), division.is_of(mold.part, axis)
  claim mold.part == old mold.part and mold.pulls.size <= max_cores
  claim are_different_sides(mold.pulls, axis)
  claim leave_the_closed_mold(mold, mold.pulls.size)
  claim has_the_rest(division, mold, axis)

  proof columns.each_half_is_one_solid(mold.part, axis, division)
  proof nothing_in_a_wall_is_trapped(mold.part, axis, division)
  while mold.pulls.size < max_cores {
    // This is why a plate needs no test for an earlier core in its way.
    invariant other_walls_are_whole(mold)

    offer = best_offer(mold, division, axis) else return
    pull(edit mold, offer.core)
    division.plus_half = offer.plus_half
    division.minus_half = offer.minus_half
  }
}
