import ./samples { Scatter }
import ./solids { Splitter }

// Takes one layer, with a letter for each solid, and numbers the batches in which they slide left.
fn numbered(rows: [Str]) -> List<Text> {
  bounds = Bounds { x: rows[0].size, y: rows.size, z: 1 }
  drawn = bounds.cubes().filter(cube => rows[cube.y][cube.x] != '.')
  found = batches(bounds, drawn.group_by(cube => rows[cube.y][cube.x]).values(), :left)
  var marked = List.filled_by(rows.size, _ => Text())
  for cube in bounds.cubes() {
    batch = found.find_where(cubes => cubes.has(cube))
    marked[cube.y].add(if batch is some(at) { "{at + 1}" } else { "." })
  }

  marked
}

test "a solid waits for those in its way, even if they start further in" {
  expect numbered(["aaaaa.d", ".b.ca.."]) == ["33333.4", ".1.23.."]
}

test "a solid that's both ahead of an island and behind it is cut where it's blocked" {
  expect numbered(["aaa.....", "a.aaaaaa", "a.b.aaaa"]) == ["111.....", "1.111333", "1.2.3333"]
}

test "no cut takes more than half of the cubes" { expect numbered(["aaaaaaba"]) == ["11112234"] }

test "each cube is in one batch, and none is in the way of an earlier batch" (
  scatter: Scatter,
  side: Direction,
) {
  part = scatter.part()
  cubes = part.cubes_with(true)
  var splitter = Splitter(part.bounds)
  split = splitter.split(cubes)
  if split.size < 2 { return }
  var left = Set.of(cubes)
  for batch in batches(part.bounds, split, side) {
    expect not batch.is_empty() and split.any(solid => batch.all(cube => solid.has(cube)))
    for cube in batch {
      expect left.has(cube)
      _ = left.swap_remove(cube)
    }

    for cube in batch {
      for steps in 1..=part.bounds.room_ahead(cube, side) {
        expect not left.has(cube.moved(side, steps))
      }
    }
  }

  expect left.is_empty()
}
