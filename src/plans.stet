// Makes a plan for each axis that the mold might open along, and chooses among them.
import ./columns { Division, share_of }
import ./cores
import ./inserts
import ./limits { CoreCount, Limits }
import ./mold { Mold, Owner, pieces_have_a_way_out }
import ./parts { Part, has_way_out, is_walled }
import ./space { Axis, Direction, Point, is_sideways }

const half_count = 2

pub data Plan { axis: Axis, mold: Mold, core_count: Size, gap_count: Int, trapped_cubes: Int }

// The kinds of piece, in the order that they come out. Cores and inserts are each counted from 0.
pub type Kind = core(index: Int) | plus_half | minus_half | insert(index: Int)

fn Plan.first_insert_turn(self) -> Int { @core_count + half_count }

pub fn Plan.insert_count(self) -> Int { @mold.pulls.size - @first_insert_turn() }

pub fn Plan.kind(self, turn: Int) -> Kind {
  if turn < @core_count { return :core(turn) }
  if turn >= @first_insert_turn() { return :insert(turn - @first_insert_turn()) }
  if turn == @core_count { :plus_half } else { :minus_half }
}

// Whether the halves come off right after the cores, with all that they can take but what a core
// has, and every other piece slides sideways.
spec fn Plan.is_cores_halves_inserts(self) -> Bool {
  @core_count + half_count <= @mold.pulls.size
    and @mold.pulls[@core_count] == @axis.plus
    and @mold.pulls[@core_count + 1] == @axis.minus
    and (every turn, side in @mold.pulls { @is_half(:piece(turn)) or is_sideways(side, @axis) })
    and every cube: Point {
      if @mold.owners.bounds.has(cube) and not @is_core(@mold.owners.at(cube)) {
        @is_half(@mold.owners.at(cube))
          == (has_way_out(@mold.part, cube, @axis.plus)
            or has_way_out(@mold.part, cube, @axis.minus))
      }
    }
}

spec fn Plan.is_core(self, owner: Owner) -> Bool { owner is :piece(turn) and turn < @core_count }

spec fn Plan.is_half(self, owner: Owner) -> Bool {
  owner is :piece(turn) and @core_count <= turn < @core_count + half_count
}

spec fn Plan.has_no_insert_below(self, min_size: Int) -> Bool {
  every turn in @core_count + half_count..@mold.pulls.size { @mold.size_of(turn) >= min_size }
}

// Whether no straight pull could free any of the filling.
spec fn Plan.fills_only_hidden_cubes(self) -> Bool {
  every cube: Point {
    every way: Direction {
      not (@mold.is_unclaimed(cube) and has_way_out(@mold.part, cube, way))
    }
  }
}

// Whether every empty cube that no straight pull could free is filled.
spec fn Plan.fills_all_hidden_cubes(self) -> Bool {
  every cube: Point {
    if @mold.part.bounds.has(cube) and not @mold.part.at(cube) {
      @mold.is_unclaimed(cube) or any way: Direction { has_way_out(@mold.part, cube, way) }
    }
  }
}

// Whether there are no more cores than this, each of which has a side to itself and can be pulled
// while every other piece is in place.
spec fn Plan.has_sound_cores(self, most: Int) -> Bool {
  @core_count <= most
    and cores.leave_the_closed_mold(@mold, @core_count)
    and cores.are_different_sides(@mold.pulls[..@core_count], @axis)
}

pub type Axes = List<Axis> where it.size > 0

pub data Survey { tried: List<Plan>, chosen_at: Int, limits: Limits }

pub fn Survey.chosen(self) -> read Plan { @tried[@chosen_at] }

fn pull_halves(edit mold: Mold, axis: Axis, division: Division) {
  proved require cores.has_the_rest(division, mold, axis)
  claim mold.only_adds_to(old mold)

  // Both halves always slide off, and they leave just the trapped cubes behind.
  claim mold.pulls == old mold.pulls + [axis.plus, axis.minus]
  claim every cube: Point {
    mold.is_unclaimed(cube)
      == ((old mold).is_unclaimed(cube) and share_of(mold.part, axis, cube) == :trapped)
  }

  mold.pull(division.plus_half, axis.plus)
  mold.pull(division.minus_half, axis.minus)
}

pub fn plan_along(part: Part, axis: Axis, limits: Limits) -> Plan {
  proved require is_walled(part)
  claim result.axis == axis and result.mold.part == part
  claim if limits.max_inserts is some(most) { result.insert_count() <= most }
  claim if limits.max_inserts is none and limits.min_insert_size == 1 {
    result.fills_only_hidden_cubes()
  }

  claim result.fills_all_hidden_cubes()
  claim result.is_cores_halves_inserts()
  claim result.has_sound_cores(limits.max_cores)
  claim result.has_no_insert_below(limits.min_insert_size)

  var division = columns.divide(part, axis), mold = Mold.around(part)
  cores.add(edit mold, edit division, axis, limits.max_cores)
  core_count = mold.pulls.size
  spec with_cores = mold
  pull_halves(edit mold, axis, division)
  inserts.add(edit mold, axis, limits)
  proof cores.cores_stay_free(with_cores, mold, core_count)
  proof pieces_have_a_way_out(mold)
  Plan {
    axis,
    mold,
    core_count,
    gap_count: division.gap_count,
    trapped_cubes: division.trapped.size,
  }
}

// Filling changes the part, so it counts first, however many inserts it takes to avoid.
fn Plan.cost(self) -> (Int, Int, Int, Int) {
  (@mold.filling(), @insert_count(), @core_count, @trapped_cubes)
}

// A tie goes to the axis that's listed first.
pub fn survey(part: Part, axes: Axes, limits: Limits) -> Survey {
  proved require is_walled(part)
  claim result.tried.size == axes.size
  claim every at, plan in result.tried { plan.axis == axes[at] and plan.mold.part == part }
  claim every plan in result.tried { plan.is_cores_halves_inserts() }
  claim every plan in result.tried { plan.has_sound_cores(limits.max_cores) }
  claim every plan in result.tried { plan.fills_all_hidden_cubes() }
  claim every plan in result.tried { plan.has_no_insert_below(limits.min_insert_size) }

  // A limit on inserts is kept, and without one no cube is filled needlessly.
  claim every plan in result.tried {
    if limits.max_inserts is some(most) {
      plan.insert_count() <= most
    } else if limits.min_insert_size == 1 {
      plan.fills_only_hidden_cubes()
    }
  }

  claim 0 <= result.chosen_at < result.tried.size
  claim every plan in result.tried { result.chosen().mold.filling() <= plan.mold.filling() }

  // No other plan gets the same filling with fewer inserts.
  claim every plan in result.tried {
    if plan.mold.filling() == result.chosen().mold.filling() {
      result.chosen().insert_count() <= plan.insert_count()
    }
  }

  // Of the plans that tie on both, it has the fewest cores, then the fewest trapped cubes, and is
  // the first with so few.
  claim every at, plan in result.tried {
    if plan.mold.filling() == result.chosen().mold.filling()
        and plan.insert_count() == result.chosen().insert_count() {
      (result.chosen().core_count, result.chosen().trapped_cubes, result.chosen_at)
        <= (plan.core_count, plan.trapped_cubes, at)
    }
  }

  tried = axes.map(axis => plan_along(part, axis, limits))
  chosen_at = tried.find_min_by(plan => plan.cost()) else panic("there's always an axis")
  Survey { tried, chosen_at, limits }
}

// Unless the inserts are limited, cores never change which cubes the chosen plan fills.
pub proof fn cores_keep_the_filling(part: Part, axes: Axes, max_cores: CoreCount, cube: Point) {
  require is_walled(part)
  claim if survey(part, axes, Limits { max_cores }) returns cored
      and survey(part, axes, Limits { max_cores: 0 }) returns plain {
    cored.chosen().mold.is_unclaimed(cube) == plain.chosen().mold.is_unclaimed(cube)
  }
}
