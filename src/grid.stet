import ./space { Bounds, Point }

// One value for each cube in a box.
pub type Grid<T: Plain> { pub readonly bounds: Bounds, values: List<T> }
  claim @values.size == @bounds.x * @bounds.y * @bounds.z

fn index_of(bounds: Bounds, cube: Point) -> Int { (cube.z * bounds.y + cube.y) * bounds.x + cube.x }

pub fn Grid.filled(bounds: Bounds, value: T) -> Grid<T> {
  Grid { bounds, values: List.filled(bounds.x * bounds.y * bounds.z, value) }
}

pub fn Grid.at(self, cube: Point) -> T {
  require @bounds.has(cube)

  @values[index_of(@bounds, cube)]
}

pub fn Grid.set(edit self, cube: Point, value: T) {
  require @bounds.has(cube)

  @values[index_of(@bounds, cube)] = value
}
