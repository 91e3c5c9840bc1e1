import ./space { Bounds, Point, has_no_repeats }

// One value for each cube in a box.
pub type Grid<T: Plain + Equal> { pub readonly bounds: Bounds, values: List<T> }
  claim @values.size == @bounds.x * @bounds.y * @bounds.z

spec fn place(bounds: Bounds, cube: Point) -> Int {
  (cube.z * bounds.y + cube.y) * bounds.x + cube.x
}

fn index_of(bounds: Bounds, cube: Point) -> Int {
  claim result == place(bounds, cube)

  (cube.z * bounds.y + cube.y) * bounds.x + cube.x
}

proof fn place_is_in_range(bounds: Bounds, cube: Point) {
  about place(bounds, cube)

  require bounds.has(cube)

  claim 0 <= place(bounds, cube) < bounds.x * bounds.y * bounds.z
}

proof fn places_differ(bounds: Bounds, a: Point, b: Point) {
  about place(bounds, a), place(bounds, b)

  require bounds.has(a), bounds.has(b), a != b

  claim place(bounds, a) != place(bounds, b)
}

pub fn Grid.filled(bounds: Bounds, value: T) -> Grid<T> {
  claim result.bounds == bounds
  claim every cube: Point {
    if bounds.has(cube) { result.at(cube) == value }
  }

  Grid { bounds, values: List.filled(bounds.x * bounds.y * bounds.z, value) }
}

pub fn Grid.at(self, cube: Point) -> T {
  require @bounds.has(cube)

  @values[index_of(@bounds, cube)]
}

pub fn Grid.set(edit self, cube: Point, value: T) {
  require @bounds.has(cube)
  claim @bounds == old @bounds
  claim every other: Point {
    if @bounds.has(other) {
      @at(other) == if other == cube { value } else { (old self).at(other) }
    }
  }

  claim every counted: T {
    @count(counted)
      == (old self).count(counted) - Int((old self).at(cube) == counted) + Int(value == counted)
  }

  @values[index_of(@bounds, cube)] = value
}

pub fn Grid.set_all(edit self, cubes: [Point], value: T) {
  claim every cube in cubes { @bounds.has(cube) }
  claim @bounds == old @bounds
  claim every other: Point {
    if @bounds.has(other) {
      @at(other) == if cubes.has(other) { value } else { (old self).at(other) }
    }
  }

  // A value that isn't overwritten loses no cubes, and the new one gains each that's new to it.
  claim every kept: T {
    if every cube in cubes { (old self).at(cube) != kept } {
      @count(kept) >= (old self).count(kept)
    }
  }

  claim if has_no_repeats(cubes) and every cube in cubes { (old self).at(cube) != value } {
    @count(value) == (old self).count(value) + cubes.size
  }

  for cube in cubes { @set(cube, value) }
}

pub fn Grid.map<T: Plain + Equal, U: Plain + Equal>(self, convert: fn(T) -> U) -> Grid<U> {
  claim result.bounds == @bounds
  claim every cube: Point {
    if @bounds.has(cube) { result.at(cube) == convert(@at(cube)) }
  }

  Grid { bounds: @bounds, values: @values.map(convert) }
}

// How many cubes have this value.
pub fn Grid.count(self, wanted: T) -> Int { @values.count(value => value == wanted) }

// The cubes that have this value, in the order of a drawing.
pub fn Grid.cubes_with(self, wanted: T) -> List<Point> {
  claim result.size == @count(wanted)
  claim every cube: Point {
    result.count_of(cube) == Int(@bounds.has(cube) and @at(cube) == wanted)
  }

  var found = List<Point>()
  spec var done = 0
  for cube in @bounds.cubes() {
    invariant _rest.low == @bounds.cubes().low and _rest.high == @bounds.cubes().high
    invariant done == place(@bounds, _rest.upcoming) and 0 <= done <= @values.size
    invariant @bounds.has(_rest.upcoming) or done == @values.size
    invariant found.size == @values[..done].count(value => value == wanted)
    invariant every other: Point {
      found.count_of(other)
        == Int(@bounds.has(other) and @at(other) == wanted and not _rest.will_visit(other))
    }

    if @at(cube) == wanted { found.push(cube) }
    spec done += 1
  }

  found
}
