import ./space { Bounds, Point }

// One value for each cube in a box.
pub type Grid<T: Plain + Equal> { pub readonly bounds: Bounds, values: List<T> }
  claim @values.size == @bounds.x * @bounds.y * @bounds.z

fn index_of(bounds: Bounds, cube: Point) -> Int { (cube.z * bounds.y + cube.y) * bounds.x + cube.x }

pub fn Grid.filled(bounds: Bounds, value: T) -> Grid<T> {
  Grid { bounds, values: List.filled(bounds.x * bounds.y * bounds.z, value) }
}

pub fn Grid.at(self, cube: Point) -> T {
  require @bounds.has(cube)

  @values[index_of(@bounds, cube)]
}

pub fn Grid.set(edit self, cube: Point, value: T) {
  require @bounds.has(cube)

  @values[index_of(@bounds, cube)] = value
}

pub fn Grid.set_all(edit self, cubes: [Point], value: T) {
  for cube in cubes { @set(cube, value) }
}

pub fn Grid.map<T: Plain + Equal, U: Plain + Equal>(self, convert: fn(T) -> U) -> Grid<U> {
  Grid { bounds: @bounds, values: @values.map(convert) }
}

// How many cubes have this value.
pub fn Grid.count(self, wanted: T) -> Int { @values.count(value => value == wanted) }
