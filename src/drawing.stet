// Reads a part that's drawn as layers of `#` and `.`.
import ./grid { Grid }
import ./parts { Part, is_walled }
import ./space { Bounds, Point }

// The mold box reaches this far past the drawing on every side. So the drawing's first cube is at
// (1, 1, 1), and a cube's place is its column, row and layer as a person would count them.
const wall = 1

spec fn lines_of(text: [u8]) -> List<List<u8>> {
  (text.strip_prefix("\u{feff}") else text).parts('\n')
}

spec fn is_row(line: [u8]) -> Bool { line.cut(';').0.any(byte => not byte.is_space()) }
spec fn is_comment_line(line: [u8]) -> Bool { line.has(';') and not is_row(line) }

// Whether there's a row at `start`, and only comment lines between it and `end`.
spec fn is_row_then_comments(lines: [List<u8>], start: Int, end: Int) -> Bool {
  0 <= start < end <= lines.size
    and is_row(lines[start])
    and every at in start + 1..end { is_comment_line(lines[at]) }
}

// Whether two rows have one or more comment lines between them, and nothing else.
spec fn has_comment_between_rows(lines: [List<u8>]) -> Bool {
  any below in 0..lines.size {
    is_row(lines[below]) and any above in 0..below - 1 { is_row_then_comments(lines, above, below) }
  }
}

// Whether an editor may show a new line here. Besides LF, these are all of Unicode's line breaks.
spec fn is_line_break(line: [u8], at: Int) -> Bool {
  appears_at(line, "\r", at)
    or appears_at(line, "\u{b}", at)
    or appears_at(line, "\u{c}", at)
    or appears_at(line, "\u{85}", at)
    or appears_at(line, "\u{2028}", at)
    or appears_at(line, "\u{2029}", at)
}

// Whether a comment runs on past a line break, into more than white space.
spec fn hides_text(line: [u8]) -> Bool {
  any at in 0..line.size {
    line[..at].has(';')
      and is_line_break(line, at)
      and any later in at + 1..line.size { not line[later].is_space() }
  }
}

// What an editor may show as a new line, though it doesn't end one here.
pub table LineBreak   | text: Str  | label: Str {
  lone_return         | "\r"       | "CR alone"
  vertical_tab        | "\u{b}"    | "U+000B"
  form_feed           | "\u{c}"    | "U+000C"
  next_line           | "\u{85}"   | "U+0085"
  line_separator      | "\u{2028}" | "U+2028"
  paragraph_separator | "\u{2029}" | "U+2029"
}

pub type Mistake =
  | unknown_character(line: Int, column: Int)
  | wrong_line_end(line: Int, column: Int, found: LineBreak)
  | comment_between_rows(line: Int)
  | uneven_row(line: Int, found: Int, expected: Int)
  | uneven_layer(line: Int, found: Int, expected: Int)
  | no_cubes

pub fn Mistake.message(self) -> Text {
  match self {
    :unknown_character(line, column) => "line {line}, column {column}: expected # or ."
    :wrong_line_end(line, column, found) =>
      "line {line}, column {column}: a line has to end with LF or CR LF, and not with {found.label}"
    :comment_between_rows(line) => "line {line}: a comment line between two rows: "
      + "add a blank line to end the layer, or put the comment beside a row"
    :uneven_row(line, found, expected) =>
      "line {line}: this row is {found} wide, but the first row is {expected} wide"
    :uneven_layer(line, found, expected) => "line {line}: this layer has {found.with_noun("row", "rows")}, but the first layer has {expected}"
    :no_cubes => "the drawing has no cubes (draw each one as #)"
  }
}

data Row { line: Int, cells: List<u8> }

// Finds the first lone CR, or other line break in a comment, where it would hide the rows after it.
// The white space that ends a line hides nothing, so that may have CRs and form feeds.
fn find_stray_break(line: [u8]) -> (Int, LineBreak)? {
  claim if hides_text(line) { result is not none }

  comment_start = line.find_or_end(';')
  for at in 0..line.trim_end().size {
    if line[at] == '\r' { return (at, :lone_return) }
    if at > comment_start
        and LineBreak.all.first_where(each => line[at..].starts_with(each.text)) is some(found) {
      return (at, found)
    }
  }

  none
}

// Splits the text at blank lines. A `;` begins a comment, and a line that's only a comment
// doesn't end a layer, but no more of that layer's rows may follow it.
fn read_layers(text: [u8]) -> List<List<Row>> {
  claim if has_comment_between_rows(lines_of(text)) { fails }
  claim if fails Mistake.comment_between_rows(_) { has_comment_between_rows(lines_of(text)) }
  claim if succeeds {
    every each in lines_of(text) { not hides_text(each) }
  }

  spec lines = lines_of(text)
  var layers = List<List<Row>>(), line = 0
  var last_row_line: Int? = none  // This is none between layers.
  for characters in (text.strip_prefix("\u{feff}") else text).split('\n') {
    invariant 0 <= line <= lines.size and _rest.remaining() == lines[line..]
    invariant every at in 0..line { not hides_text(lines[at]) }
    invariant not has_comment_between_rows(lines[..line])
    invariant if last_row_line is some(last) { is_row_then_comments(lines, last - 1, line) }
    invariant every at in 0..line {
      if is_row_then_comments(lines, at, line) { last_row_line is some(last) and last == at + 1 }
    }

    line += 1
    if find_stray_break(characters) is some((index, found)) {
      fail Mistake.wrong_line_end(line, index + 1, found)
    }

    (drawn, comment) = characters.cut(';')
    cells = drawn.trim_end()
    if cells.is_empty() {
      if comment is none { last_row_line = none }
      continue
    }

    if cells.find_where(cell => cell is not '#' | '.') is some(index) {
      fail Mistake.unknown_character(line, index + 1)
    }

    if last_row_line is some(last) and last + 1 < line {
      fail Mistake.comment_between_rows(last + 1)
    }

    if last_row_line is none { layers.push([]) }
    last_row_line = line
    layers[layers.size - 1].push(Row { line, cells })
  }

  layers
}

// Returns the mold box for layers that all have the shape of the first.
fn measure(layers: [List<Row>]) -> Bounds {
  claim if succeeds {
    result.x >= 2 * wall
      and result.y >= 2 * wall
      and result.z == layers.size + 2 * wall
      and every rows in layers {
        result.y == rows.size + 2 * wall
          and every row in rows { result.x == row.cells.size + 2 * wall }
      }
  }

  if not layers.any(rows => rows.any(row => row.cells.has('#'))) { fail Mistake.no_cubes }
  width = layers[0][0].cells.size
  depth = layers[0].size
  for rows in layers {
    if rows.first_where(row => row.cells.size != width) is some(uneven) {
      fail Mistake.uneven_row(uneven.line, uneven.cells.size, width)
    }

    if rows.size != depth { fail Mistake.uneven_layer(rows[0].line, rows.size, depth) }
  }

  Bounds { x: width + 2 * wall, y: depth + 2 * wall, z: layers.size + 2 * wall }
}

pub fn parse(text: [u8]) -> Part {
  claim if succeeds { is_walled(result) }

  // There's no telling whether such a comment was meant to end a layer.
  claim if has_comment_between_rows(lines_of(text)) { fails }
  claim if fails Mistake.comment_between_rows(_) { has_comment_between_rows(lines_of(text)) }

  // What looks like a line of its own is never dropped as part of a comment.
  claim if succeeds {
    every line in lines_of(text) { not hides_text(line) }
  }

  layers = read_layers(text)
  var part = Grid.filled(measure(layers), false)
  for z, rows in layers {
    for y, row in rows {
      for x, cell in row.cells {
        part.set(Point { x: x + wall, y: y + wall, z: z + wall }, cell == '#')
      }
    }
  }

  part
}
