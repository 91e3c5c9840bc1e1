import random
import tasks
import ./samples { Scatter }

fn cubes_of(text: Str) -> List<(Int, Int, Int)> {
  part = parse(text)
  part.bounds.cubes().filter(cube => part.at(cube)).map(cube => (cube.x, cube.y, cube.z))
}

fn complaint(text: [u8]) -> Text {
  _ = parse(text) catch mistake { return mistake.message() }
  "accepted"
}

test "a cube's place is its column, row and layer, inside a wall" {
  text = "..#\n...\n\n...\n#.."
  expect cubes_of(text) == [(3, 1, 1), (1, 2, 2)]
  expect parse(text).bounds == Bounds { x: 5, y: 4, z: 4 }
}

test "the part has just the cubes that were drawn" (scatter: Scatter) {
  Scatter { x, y, z, .. } = scatter
  var drawn = List<(Int, Int, Int)>()
  for at, cell in scatter.drawing().replace("\n", "").bytes {
    if cell == '#' { drawn.push((at % x + 1, at / x % y + 1, at / (x * y) + 1)) }
  }

  expect cubes_of(scatter.drawing()) == drawn
  expect scatter.part().bounds == Bounds { x: x + 2, y: y + 2, z: z + 2 }
}

test "comments, extra blank lines and an editor's habits change nothing" {
  text = each(
    "#\n.\n\n.\n#\n",
    "\n\n#\n.\n \n\n.\n#\n\n",
    "\u{feff}#\r\n.\r\n\r\n.\r\n#\r\n",
    "; a step\n#  ; café\n.\n; still layer 1\n\n; layer 2\n.\t\n#",
  )
  expect cubes_of(text) == [(1, 1, 1), (1, 2, 2)]
}

// The same drawing with comments here and there, wherever they're allowed.
fn annotated(text: Str, line_end: Str, seed: u32) -> Text {
  var rng = random.new(seed), written = "", follows_row = false
  for line in text.lines() {
    is_between_rows = follows_row and not line.is_empty()
    if rng.below(4) == 0 and not is_between_rows { written.add("; like #.#{line_end}") }
    written.add(line)
    if not line.is_empty() and rng.below(3) == 0 { written.add(" ; #") }
    written.add(line_end)
    follows_row = not line.is_empty()
  }

  written
}

test "however its lines end, a drawing is read whole or refused" (scatter: Scatter, seed: u32) {
  line_end = each("\n", "\r\n", "\r\r\n", "\r")
  part = parse(annotated(scatter.drawing(), line_end, seed)) catch _ {
    expect line_end == "\r"
    return
  }

  expect part.bounds == scatter.part().bounds
  expect part.cubes_with(true) == scatter.part().cubes_with(true)
}

test "whichever of its lines end with another break, a drawing is read whole or refused" (
  scatter: Scatter,
  seed: u32,
) {
  other_end = each("\r", "\u{b}", "\u{c}", "\u{85}", "\u{2028}", "\u{2029}")
  lines = annotated(scatter.drawing(), "\n", seed).lines().map(line => "{line}\n")
  for at in 0..lines.size {
    text = lines[..at].join("") + lines[at..].join("").replace("\n", other_end)
    if complaint(text) == "accepted" { expect parse(text) == scatter.part() }
  }
}

test "a mistake is named with its line" {
  expect complaint("##\n#x") == "line 2, column 2: expected # or ."
  expect complaint(" #") == "line 1, column 1: expected # or ."
  expect complaint(['#', 0xff]) == "line 1, column 2: expected # or ."
  expect complaint("##\n\n###") == "line 3: this row is 3 wide, but the first row is 2 wide"
  expect complaint("#\n#\n\n#") == "line 4: this layer has 1 row, but the first layer has 2"
  expect complaint(each("", "\n", "; #", "..\n.."))
    == "the drawing has no cubes (draw each one as #)"
}

fn comment_complaint(line: Int) -> Text {
  "line {line}: a comment line between two rows: "
    + "add a blank line to end the layer, or put the comment beside a row"
}

test "the first comment line between two rows is named" {
  expect complaint("##\r\n##\r\n\r\n#.\r\n \t; a notch\r\n;\r\n##\r\n") == comment_complaint(5)
  expect complaint("\u{feff}#\n; one\n#\n; two\n#") == comment_complaint(2)
  expect complaint("#\n\u{c}; a new page\n#") == comment_complaint(2)
}

test "a comment line between rows gives way only to a bad character by the next row" {
  expect complaint("##\n; a note\n#x\n") == "line 3, column 2: expected # or ."
  expect complaint("##\n; a note\n##\n#x\n") == comment_complaint(2)
  expect complaint("..\n...\n; nothing yet\n..\n") == comment_complaint(3)
}

test "only a blank line ends a layer, whatever the comments say" {
  expect cubes_of("## ; layer 1\n#. ; layer 2\n") == [(1, 1, 1), (2, 1, 1), (1, 2, 1)]
  labeled = "; layer 1\n###\n###\n###\n\n; layer 2\n###\n#.# ; the hollow\n###\n; layer 3\n\n"
    + "###\n###\n###\n; the end\n"
  expect parse(labeled) == parse(samples.sealed)
}

table Line        | text: Str {
  row             | "# ; beside"
  empty_wide_row  | ".."
  wrong_row       | "x"
  comment         | " \t; #"
  comment_with_cr | ";\r#"
  blank           | " "
}

// What's said of these lines, by the rules for comment lines. One that's allowed does just what a
// blank line would do in its place.
fn expected_complaint(lines: [Line]) -> Text {
  for at, line in lines {
    if line is :wrong_row { return Mistake.unknown_character(at + 1, 1).message() }
    if line is :comment_with_cr {
      return Mistake.wrong_line_end(at + 1, 2, :lone_return).message()
    }

    if line is :comment | :blank { continue }
    above = lines[..at].find_last_where(earlier => earlier is not :comment) else continue
    if lines[above] is not :blank and lines[above + 1] is :comment {
      return comment_complaint(above + 2)
    }
  }

  complaint(with_comments_blanked(lines))
}

fn with_comments_blanked(lines: [Line]) -> Text {
  lines.map(line => if line is :comment { "" } else { line.text }).join("\n")
}

test "any order of up to six lines is read, or refused for the right mistake" {
  line_end = each("\n", "\r\n")
  kinds = Line.all.size
  for size in 0..=6 {
    for number in 0..kinds.pow(size) {
      lines = List.filled_by(size, at => Line.all[number / kinds.pow(at) % kinds])
      text = lines.map(line => line.text).join(line_end)
      expected = expected_complaint(lines)
      expect (lines, complaint(text)) == (lines, expected)
      if expected == "accepted" { expect parse(text) == parse(with_comments_blanked(lines)) }
    }
  }
}

test "a comment can't swallow the rows after a lone CR" {
  expect complaint("### ; base\r###\r\r###\r#.#\r")
    == "line 1, column 11: a line has to end with LF or CR LF, and not with CR alone"
  expect complaint("###\n; the hole\r#.#\n###\n")
    == "line 2, column 11: a line has to end with LF or CR LF, and not with CR alone"
}

fn line_end_complaint(line: Int, column: Int, name: Str) -> Text {
  "line {line}, column {column}: a line has to end with LF or CR LF, and not with {name}"
}

test "a line break in a comment has the column and the rank of a lone CR" {
  (other_end, name) = each(
    ("\u{b}", "U+000B"),
    ("\u{c}", "U+000C"),
    ("\u{85}", "U+0085"),
    ("\u{2028}", "U+2028"),
    ("\u{2029}", "U+2029"),
  )
  text =
    each("\u{feff}; Å…\r#", "x ;\r#", "x\n;\r#", "#\n;\n# ;\r#", "#\n;\n#\n;\r#", "#\n##\n;\r#")
  expect complaint(text.replace("\r", other_end)) == complaint(text).replace("CR alone", name)
}

test "of the lone CRs and the breaks in a comment, the first is named" {
  expect complaint("#\r;\u{2028}#") == line_end_complaint(1, 2, "CR alone")
  expect complaint("#;\r\u{2028}") == line_end_complaint(1, 3, "CR alone")
  expect complaint("#;\u{85}\r#") == line_end_complaint(1, 3, "U+0085")
  expect complaint("#\u{b};\u{2029}#") == line_end_complaint(1, 4, "U+2029")
}

test "only a form feed or a CR may trail a comment" {
  expect complaint(each("#;\u{c}", "#;\r\u{c} \t\u{c}\r\n")) == "accepted"
  expect complaint("#;\u{b} \n") == line_end_complaint(1, 3, "U+000B")
  expect complaint("#;\u{c}\u{b}") == line_end_complaint(1, 3, "U+000C")
}

test "a comment may share bytes with a line break" {
  expect complaint("#; Å … ¨ © \u{2027} \u{202a} \u{3028}") == "accepted"
  expect complaint(['#', ';', 0x85, 0xa8, 0xc2, 0xe2, 0x80]) == "accepted"
}

test "outside a comment, another line break is a wrong character" {
  other_end = each("\u{b}", "\u{c}", "\u{85}", "\u{2028}", "\u{2029}")
  expect complaint("#{other_end}# ; a note") == "line 1, column 2: expected # or ."
}

test "damaged input is read or refused, and never panics or hangs" (position: u16, new_byte: u8?) {
  var input = copy "; a step\n##\n#.\n\n#. ; top\n..\n".bytes
  index = Int(position) % input.size
  if new_byte is some(byte) { input[index] = byte } else { input.truncate(index) }
  _ = tasks.isolated(
    limits: tasks.Limits { cpu: :total(1s), memory: 1 << 28 },
    () => complaint(input),
  )
}
