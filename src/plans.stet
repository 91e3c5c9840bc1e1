// Makes a plan for each axis that the mold might open along, and chooses among them.
import ./columns { Division, share_of }
import ./drawing { Part, has_way_out, is_walled }
import ./inserts { Limit, is_sideways }
import ./mold { Mold }
import ./space { Axis, Direction, Point }

// The first two pieces of a plan's mold are its halves, plus and then minus.
pub const half_count = 2

pub data Plan { axis: Axis, mold: Mold, gap_count: Int, trapped_cubes: Int }

pub fn Plan.insert_count(self) -> Int { @mold.pulls.size - half_count }

// Whether the halves come off first, with all that they can take, and the rest slide sideways.
spec fn Plan.is_halves_then_inserts(self) -> Bool {
  [@axis.plus, @axis.minus].is_prefix_of(@mold.pulls)
    and (every turn in half_count..@mold.pulls.size { is_sideways(@mold.pulls[turn], @axis) })
    and every cube: Point {
      (@mold.owners.bounds.has(cube) and @mold.owners.at(cube) is :piece(0) | :piece(1))
        == (has_way_out(@mold.part, cube, @axis.plus) or has_way_out(@mold.part, cube, @axis.minus))
    }
}

// Whether no straight pull could free any of the filling.
spec fn Plan.fills_only_hidden_cubes(self) -> Bool {
  every cube: Point {
    every way: Direction {
      not (@mold.is_unclaimed(cube) and has_way_out(@mold.part, cube, way))
    }
  }
}

pub type Axes = List<Axis> where it.size > 0

pub data Survey { tried: List<Plan>, chosen_at: Int }

pub fn Survey.chosen(self) -> read Plan { @tried[@chosen_at] }

fn two_halves(part: Part, axis: Axis, division: Division) -> Mold {
  proved require is_walled(part), division.is_of(part, axis)
  claim result.part == part

  // Both halves always slide off, and they leave just the trapped cubes behind.
  claim result.pulls == [axis.plus, axis.minus]
  claim every cube: Point {
    result.is_unclaimed(cube) == (share_of(part, axis, cube) == :trapped)
  }

  proof columns.each_half_is_one_solid(part, axis, division)
  var mold = Mold.around(part)
  mold.pull(division.plus_half, axis.plus)
  mold.pull(division.minus_half, axis.minus)
  mold
}

fn plan_along(part: Part, axis: Axis, max_inserts: Limit?) -> Plan {
  proved require is_walled(part)
  claim result.axis == axis and result.mold.part == part
  claim if max_inserts is some(most) { result.insert_count() <= most }
  claim if max_inserts is none { result.fills_only_hidden_cubes() }
  claim result.is_halves_then_inserts()

  division = columns.divide(part, axis)
  var mold = two_halves(part, axis, division)
  inserts.add(edit mold, axis, max_inserts)
  Plan { axis, mold, gap_count: division.gap_count, trapped_cubes: division.trapped.size }
}

// Filling changes the part, so it counts first, however many inserts it takes to avoid.
fn Plan.cost(self) -> (Int, Int, Int) { (@mold.filling(), @insert_count(), @trapped_cubes) }

// A tie goes to the axis that's listed first.
pub fn survey(part: Part, axes: Axes, max_inserts: Limit? = none) -> Survey {
  proved require is_walled(part)
  claim result.tried.size == axes.size
  claim every at, plan in result.tried { plan.axis == axes[at] and plan.mold.part == part }
  claim every plan in result.tried { plan.is_halves_then_inserts() }

  // A limit on inserts is kept, and without one no cube is filled needlessly.
  claim every plan in result.tried {
    if max_inserts is some(most) {
      plan.insert_count() <= most
    } else {
      plan.fills_only_hidden_cubes()
    }
  }

  claim 0 <= result.chosen_at < result.tried.size
  claim every plan in result.tried { result.chosen().mold.filling() <= plan.mold.filling() }

  // No other plan gets the same filling with fewer inserts.
  claim every plan in result.tried {
    if plan.mold.filling() == result.chosen().mold.filling() {
      result.chosen().insert_count() <= plan.insert_count()
    }
  }

  // Of the plans that tie on both, it has the fewest trapped cubes, and is the first with so few.
  claim every at, plan in result.tried {
    if plan.mold.filling() == result.chosen().mold.filling()
        and plan.insert_count() == result.chosen().insert_count() {
      (result.chosen().trapped_cubes, result.chosen_at) <= (plan.trapped_cubes, at)
    }
  }

  tried = axes.map(axis => plan_along(part, axis, max_inserts))
  chosen_at = tried.find_min_by(plan => plan.cost()) else panic("there's always an axis")
  Survey { tried, chosen_at }
}
