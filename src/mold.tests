import ./drawing

// Cubes in the drawing's only row.
fn at_columns(columns: [Int]) -> List<Point> { columns.map(x => Point { x, y: 1, z: 1 }) }

test "a piece can't pass through the part" {
  var mold = Mold.around(drawing.parse("#.#"))
  expect not mold.try_pull(at_columns([2]), each(:left, :right))
  expect mold.owners.at(Point { x: 2, y: 1, z: 1 }) == :filling and mold.pulls == []
}

test "a piece waits for what's in its way" {
  var mold = Mold.around(drawing.parse("#..."))
  expect not mold.try_pull(at_columns([2, 3]), :right)
  expect not mold.try_pull(at_columns([2, 3, 5]), :right)
  expect mold.try_pull(at_columns([4, 5]), :right)
  expect mold.try_pull(at_columns([2, 3]), :right)
  expect at_columns([1, 2, 3, 4, 5]).map(cube => mold.owners.at(cube))
    == [:part, :piece(1), :piece(1), :piece(0), :piece(0)]
}

test "a piece can't take a cube from the part or from another piece" {
  var mold = Mold.around(drawing.parse("#"))
  expect mold.filling() == 26
  expect not mold.try_pull(at_columns([1, 2]), :right)
  expect mold.try_pull(at_columns([2]), :right)
  expect not mold.try_pull(at_columns([2]), :right)
  expect mold.filling() == 25 and mold.pulls == [:right]
}
