// Writes a survey for the model maker. The chosen plan's details all come from its mold's owners.
import unicode
import ./lumps { Lump }
import ./mold { Mold, Owner }
import ./plans { Kind, Plan, Survey }
import ./space { Direction, Point }

pub fn write(survey: Survey) -> Text {
  claim if filling(survey.chosen().mold) returns to_fill { result.contains(to_fill) }

  chosen = survey.chosen()
  [
    "Best direction: {chosen.axis.name} ({verdict(chosen)})\n",
    comparison(survey),
    removal_order(chosen),
    filling(chosen.mold),
    layers(chosen),
  ].join("\n")
}

fn verdict(plan: Plan) -> Text {
  if plan.mold.filling() > 0 { return "needs filling" }
  if plan.insert_count() > 0 { return "releases with inserts" }
  if plan.core_count > 0 { return "releases with cores" }
  "releases with two halves"
}

// The columns of the table that compares the axes.
table Column    | heading: Str    | alignment: unicode.Align {
  axis          | "Axis"          | :left
  trapped_gaps  | "Trapped gaps"  | :right
  trapped_cubes | "Trapped cubes" | :right
  cores         | "Cores"         | :right
  inserts       | "Inserts"       | :right
  to_fill       | "To fill"       | :right
  verdict       | "Result"        | :left
}

fn Column.cell(self, plan: Plan) -> Text {
  match self {
    :axis => plan.axis.name
    :trapped_gaps => "{plan.gap_count}"
    :trapped_cubes => "{plan.trapped_cubes}"
    :cores => "{plan.core_count}"
    :inserts => "{plan.insert_count()}"
    :to_fill => "{plan.mold.filling()}"
    :verdict => verdict(plan)
  }
}

fn comparison(survey: Survey) -> Text {
  shown = Column.all.filter(column => column is not :cores or survey.limits.max_cores > 0)
  var rows: List<List<Text>> = [shown.map(column => "{column.heading}")]
  for plan in survey.tried { rows.push(shown.map(column => column.cell(plan))) }

  unicode.format_table(rows, shown.map(column => column.alignment))
}

// Counts A to Z, and then AA, AB and so on.
fn letters(index: Int) -> Text {
  var name = if index < 26 { "" } else { letters(index / 26 - 1) }
  name.push('A' + u8(index % 26))
  name
}

fn noun(kind: Kind) -> Str {
  match kind {
    :core(_) => "core"
    :plus_half | :minus_half => "half"
    :insert(_) => "insert"
  }
}

fn label(kind: Kind) -> Text {
  match kind {
    :core(index) => "{index + 1}"
    :plus_half => "+"
    :minus_half => "-"
    :insert(index) => letters(index)
  }
}

fn mark(plan: Plan, owner: Owner) -> Text {
  match owner {
    :part => "#"
    :filling => "*"
    :piece(turn) => label(plan.kind(turn))
  }
}

fn removal_order(plan: Plan) -> Text {
  mold = plan.mold
  var sizes = List.filled(mold.pulls.size, 0)
  for cube in mold.owners.bounds.cubes() {
    if mold.owners.at(cube) is :piece(turn) { sizes[turn] += 1 }
  }

  var rows: List<List<Text>> = [["Order", "Piece", "Slides", "Cubes"]]
  for turn, direction in mold.pulls {
    kind = plan.kind(turn)
    rows.push([
      "{turn + 1}",
      "{noun(kind)} {label(kind)}",
      "{direction.label} ({direction.name})",
      "{sizes[turn]}",
    ])
  }

  unicode.format_table(rows, [:right, :left, :left, :right])
}

spec fn line_for(cube: Point, is_attached: Bool) -> [u8] {
  "  x={cube.x} y={cube.y} z={cube.z}".bytes
    + if is_attached { "\n".bytes } else { " (not joined to the part)\n".bytes }
}

fn in_drawing_order(take cubes: List<Point>) -> List<Point> {
  claim is_permutation(result, old cubes)

  cubes.sort_by(cube => (cube.z, cube.y, cube.x))
  cubes
}

spec fn lines_for(lump: Lump) -> [u8] {
  in_drawing_order(lump.cubes).flat_map(cube => line_for(cube, lump.is_attached))
}

fn fill_heading(count: Int) -> Text {
  if count == 0 { "Nothing to fill.\n" } else { "Fill {count.with_noun("cube", "cubes")}:\n" }
}

fn filling(mold: Mold) -> Text {
  // Below the plan's count, there's one line for each cube of each lump.
  claim if lumps.find(mold) returns found {
    result.bytes == fill_heading(mold.filling()).bytes + found.flat_map(lump => lines_for(lump))
  }

  var text = fill_heading(mold.filling())
  for lump in take lumps.find(mold) { add_lump(edit text, lump) }

  text
}

fn add_lump(edit text: Text, take lump: Lump) {
  claim text.bytes == (old text).bytes + lines_for(old lump)

  for cube in in_drawing_order(lump.cubes) {
    text.add("  x={cube.x} y={cube.y} z={cube.z}")
    text.add(if lump.is_attached { "\n" } else { " (not joined to the part)\n" })
  }
}

fn layers(plan: Plan) -> Text {
  mold = plan.mold
  bounds = mold.owners.bounds
  width = mark(plan, :piece(mold.pulls.size - 1)).size
  var text = """
    Mold box, {bounds.x} x {bounds.y} x {bounds.z}, seen from above with x=0 y=0 at the top left.
    # is the part, and + and - are the halves. Trapped cubes are letters (inserts) or * (filling).

    """
  if plan.core_count > 0 { text.add("Digits are side cores, which come out first.\n") }
  for z in 0..bounds.z {
    text.add("\nz={z}\n")
    for y in 0..bounds.y {
      for x in 0..bounds.x {
        text.add(mark(plan, mold.owners.at(Point { x, y, z })).pad_start(width + 1))
      }

      text.push('\n')
    }
  }

  text
}
