// Groups a mold's filling into lumps, and finds which of them are joined to the part.
import ./mold { Mold }
import ./solids { Splitter, is_cut_off, is_one_solid }
import ./space { Direction, Point, share_a_face }

pub data Lump { cubes: List<Point>, is_attached: Bool }

pub spec fn cubes_in(lumps: [Lump]) -> [Point] { lumps.flat_map(lump => lump.cubes) }

spec fn is_beside_part(mold: Mold, cube: Point) -> Bool {
  any other: Point {
    mold.part.bounds.has(other) and mold.part.at(other) and share_a_face(cube, other)
  }
}

fn touches_part(mold: Mold, cube: Point) -> Bool {
  claim result == is_beside_part(mold, cube)

  Direction.all.any(direction => mold.owners.at(cube.moved(direction, 1)) is :part)
}

pub fn find(mold: Mold) -> List<Lump> {
  // They hold each cube of filling once, and nothing else, and as many as the plans are judged by.
  claim every cube: Point {
    cubes_in(result).count_of(cube) == Int(mold.is_unclaimed(cube))
  }

  claim cubes_in(result).size == mold.filling()

  // A lump is one solid that touches no other filling, and any one of its cubes can attach it.
  claim every lump in result {
    is_one_solid(lump.cubes) and is_cut_off(lump.cubes, mold.cubes_to_fill())
  }

  claim every lump in result {
    lump.is_attached == any cube in lump.cubes { is_beside_part(mold, cube) }
  }

  to_fill = mold.cubes_to_fill()
  var splitter = Splitter(mold.owners.bounds)
  split = splitter.split(to_fill)
  spec all = split
  var lumps = List<Lump>()
  for at, cubes in take split {
    invariant cubes_in(lumps) == all[..at].flat_map(solid => solid)
    invariant every lump in lumps { is_one_solid(lump.cubes) and is_cut_off(lump.cubes, to_fill) }
    invariant every lump in lumps {
      lump.is_attached == any cube in lump.cubes { is_beside_part(mold, cube) }
    }

    is_attached = cubes.any(cube => touches_part(mold, cube))
    lumps.push(Lump { cubes, is_attached })
  }

  prove is_permutation(cubes_in(lumps), to_fill)
  lumps
}
