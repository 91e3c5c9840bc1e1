import ./drawing
import ./grid { Grid }
import ./limits { CoreCount, Limits }
import ./samples { Scatter }
import ./space { Axis, Bounds }

fn report_of(text: Str) -> Text {
  write(plans.survey(drawing.parse(text), [:z, :y, :x], Limits {}))
}

test "inserts are lettered as a spreadsheet's columns are" {
  expect [0, 25, 26, 27, 52, 701, 702].map(letters) == ["A", "Z", "AA", "AB", "BA", "ZZ", "AAA"]
}

test "each axis gets its verdict" {
  expect report_of(samples.cup).lines()[..6] == [
    "Best direction: z (releases with two halves)",
    "",
    "Axis  Trapped gaps  Trapped cubes  Inserts  To fill  Result",
    "z                0              0        0        0  releases with two halves",
    "y                1              1        1        0  releases with inserts",
    "x                1              1        1        0  releases with inserts",
  ]
  expect report_of(samples.cup).contains("\nNothing to fill.\n")
}

test "filling that would hang in the air is pointed out" {
  blank = ".....\n".repeat(5)
  dot = ".....\n.....\n..#..\n.....\n.....\n"
  ring = "..#..\n.....\n#...#\n.....\n..#..\n"
  expect report_of([dot, blank, ring, blank, dot].join("\n"))
    .contains("Fill 1 cube:\n  x=3 y=3 z=3 (not joined to the part)\n")
}

test "filling that's joined to the part only through other filling gets no warning" {
  // The middle of this hollow is two steps from every wall.
  slab = "#####\n".repeat(5)
  walls = "#####\n" + "#...#\n".repeat(3) + "#####\n"
  printed = report_of([slab, walls, walls, walls, slab].join("\n"))
  expect printed.contains("Fill 27 cubes:\n") and printed.contains("  x=3 y=3 z=3\n")
  expect not printed.contains("not joined")
}

// Six specks hide the cube at (3, 3, 3) from afar, and the part has one more cube.
fn report_of_specks_and(extra: Point) -> Text {
  var part = Grid.filled(Bounds { x: 7, y: 7, z: 7 }, false)
  part.set_all(Direction.all.map(way => Point { x: 3, y: 3, z: 3 }.moved(way, 2)), true)
  part.set(extra, true)
  write(plans.survey(part, [:z], Limits {}))
}

test "any one face joins filling to the part, and an edge doesn't" {
  beside = Point { x: 3, y: 3, z: 3 }.moved(each(Direction.all), 1)
  expect report_of_specks_and(beside).contains("Fill 1 cube:\n  x=3 y=3 z=3\n")
  expect report_of_specks_and(Point { x: 4, y: 4, z: 3 })
    .contains("Fill 1 cube:\n  x=3 y=3 z=3 (not joined to the part)\n")
}

test "each lump of filling is warned of by itself" {
  dot = "........\n........\n..#.....\n........\n........\n"
  lid = "........\n........\n.....#..\n........\n........\n"
  ring = "..#.....\n.....#..\n#...#.#.\n.....#..\n..#.....\n"
  expect report_of([dot, lid, ring, lid, dot].join("\n"))
    .contains("Fill 2 cubes:\n  x=3 y=3 z=3 (not joined to the part)\n  x=6 y=3 z=3\n")
}

// The words of each line of the paragraph that begins this way, without its heading.
fn paragraph(text: Str, start: Str) -> List<List<Text>> {
  found = text.split_text("\n\n").first_where(each => each.starts_with(start)) else return []
  found.lines()[1..].map(line => line.words().map(word => "{word}"))
}

fn counts_of(plan: Plan, shows_cores: Bool) -> Text {
  to_fill = plan.mold.cubes_to_fill().size
  core_count = if shows_cores { " {plan.core_count}" } else { "" }
  "{plan.axis.name} {plan.gap_count} {plan.trapped_cubes}{core_count} {plan.insert_count()} {to_fill}"
}

// Names a direction by what a step does to a cube's place.
fn sign_and_axis(direction: Direction) -> Text {
  Point { x, y, z } = Point { x: 0, y: 0, z: 0 }.moved(direction, 1)
  sign = if x + y + z > 0 { "+" } else { "-" }
  axis = if x != 0 { "x" } else if y != 0 { "y" } else { "z" }
  sign + axis
}

fn expect_it_reads_back(survey: Survey) {
  mold = survey.chosen().mold
  printed = write(survey)
  expect printed.starts_with("Best direction: {survey.chosen().axis.name} (")
  shows_cores = survey.limits.max_cores > 0
  expect paragraph(printed, "Axis").map(words => words[..5 + Int(shows_cores)].join(" "))
    == survey.tried.map(plan => counts_of(plan, shows_cores))
  expect printed.contains("Cores") == shows_cores
  expect printed.contains("Digits are side cores") == (survey.chosen().core_count > 0)

  steps = paragraph(printed, "Order")
  expect steps.map(step => step[3]) == mold.pulls.map(sign_and_axis)
  expect steps.map(step => step[4]) == mold.pulls.map(direction => "({direction.name})")

  var sizes = List.filled(steps.size, 0), to_fill = List<Text>()
  for cube in mold.owners.bounds.cubes() {
    shown = paragraph(printed, "z={cube.z}\n")[cube.y][cube.x]
    match mold.owners.at(cube) {
      :part => expect shown == "#"
      :filling => {
        expect shown == "*"
        to_fill.push("x={cube.x} y={cube.y} z={cube.z}")
      }
      :piece(turn) => {
        expect steps.find_where(step => step[2] == shown) == turn
        sizes[turn] += 1
      }
    }
  }

  expect steps.map(step => step[5].to_int()) == sizes.map(size => some(size))
  expect paragraph(printed, "Fill").map(words => words[..3].join(" ")).sorted() == to_fill.sorted()
}

test "what's printed reads back as the chosen mold" (scatter: Scatter) {
  expect_it_reads_back(plans.survey(scatter.part(), [:z, :y, :x], Limits {}))
  expect_it_reads_back(plans.survey(scatter.part(), [:z, :y, :x], Limits { max_inserts: 1 }))
}

test "the map stays in columns when the letters run out" {
  shelves = plans.survey(drawing.parse(samples.shelves), [:z], Limits {})
  expect_it_reads_back(shelves)
  expect write(shelves).contains("z=54\n  +  +  +\n  + AA  +\n  +  +  +\n")
}

test "what's printed reads back with cores too" (
  scatter: Scatter,
  axis: Axis,
  max_cores: CoreCount,
) {
  expect_it_reads_back(plans.survey(scatter.part(), [axis], Limits { max_cores }))
  expect_it_reads_back(plans.survey(scatter.part(), [:z, :y, :x], Limits {
    max_cores,
    max_inserts: 0,
  }))
}

test "cores use up no letters" {
  // One core takes the notches on the right, and each on the left needs an insert.
  (count, last_notches) = each((26, "\n + Z # 1 1\n"), (27, "\n  + AA  #  1  1\n"))
  slab = "###\n###\n###\n\n"
  notches = "###\n.#.\n###\n\n"
  notched = plans.survey(drawing.parse((slab + notches).repeat(count) + slab), [:z], Limits {
    max_cores: 1,
  })

  expect_it_reads_back(notched)
  expect write(notched).contains(last_notches)
}
