// These tests run the real main on a simulated machine.
import server/scenarios { CommandResult, run_command, start_command }
import ./samples

const die: Str = embed "../examples/die.txt"
const pitted_die: Str = embed "../examples/pitted-die.txt"
const reports = embed "../test/reports/"

fn saved_report(name: Str) -> Text {
  (_, bytes) = reports.first_where(file => file.0 == name) else panic("no such report is saved")
  bytes.utf8_lossy()
}

fn with_tool(scene: fn()) {
  scenarios.run(main, autostart: false, files: [("die", die)], scene)
}

fn expect_report(options: Str, input: Str, name: Str) {
  with_tool(() => {
    expect run_command(options, input: input) == CommandResult { stdout: saved_report(name) }
  })
}

// Tries these values of an option, and then some that no option takes, and no value at all.
fn expect_refused_by_name(option: Str, values: [Str]) {
  with_tool(() => {
    for wrong in values + ["-1", "two", "1.5", "99999999999999999999", ""] {
      refused = run_command("die {option} {wrong}")
      expect refused.exit_code == 2 and refused.stdout == ""
      expect refused.stderr.lines()[0].contains(option)
    }
  })
}

test "the part comes from a file or from standard input" with scenarios {
  with_tool(() => {
    expected = CommandResult { stdout: saved_report("die.out") }
    expect run_command("die") == expected
    expect run_command("", input: die) == expected
    expect run_command("-", input: die) == expected
  })
}

test "a reader that goes away ends the tool quietly" with scenarios {
  with_tool(() => {
    process = start_command("die")
    process.close_output()
    expect process.wait_for_exit(1m) == 141
  })
}

test "input that can't be used exits with 2" with scenarios {
  with_tool(() => {
    expect run_command("mug")
      == CommandResult { exit_code: 2, stderr: "mold-check: \"mug\": no such file or folder\n" }
    expect run_command("", input: "#o")
      == CommandResult { exit_code: 2, stderr: "mold-check: line 1, column 2: expected # or .\n" }
  })
}

test "a drawing with uneven rows or layers gets no plan" with scenarios {
  (input, message) = each(
    ("##\n\n###\n", "line 3: this row is 3 wide, but the first row is 2 wide"),
    ("#\n#\n\n#\n", "line 4: this layer has 1 row, but the first layer has 2"),
  )
  with_tool(() => {
    expect run_command("", input: input)
      == CommandResult { exit_code: 2, stderr: "mold-check: {message}\n" }
  })
}

test "layers with only a comment line between them get no plan" with scenarios {
  with_tool(() => {
    sealed = "; layer 1\n###\n###\n###\n; layer 2\n###\n#.#\n###\n; layer 3\n###\n###\n###\n"
    stderr = "mold-check: line 5: a comment line between two rows: "
      + "add a blank line to end the layer, or put the comment beside a row\n"
    expect run_command("", input: sealed) == CommandResult { exit_code: 2, stderr }
  })
}

fn expect_line_break_refused(input: Str, place: Str, name: Str) {
  stderr = "mold-check: {place}: a line has to end with LF or CR LF, and not with {name}\n"
  expect run_command("", input: input) == CommandResult { exit_code: 2, stderr }
}

test "a drawing with a line break in a comment gets no plan" with scenarios {
  with_tool(() => {
    lost_lid = samples.cup + "\n; lid\u{2028}###\u{2028}###\u{2028}###\n"
    expect_line_break_refused(lost_lid, "line 9, column 6", "U+2028")
    expect_line_break_refused("###\r\n#.# ; pit\u{85}###\r\n", "line 2, column 10", "U+0085")
    expect_line_break_refused("###\n; top\u{c}#.#\n###\n", "line 2, column 6", "U+000C")
    several = "###\n##\n\n; a\u{b}###\u{2029}###\r###\n"
    expect_line_break_refused(several, "line 4, column 4", "U+000B")
    expect_line_break_refused("; cup\u{2029}\n#x#\n", "line 1, column 6", "U+2029")
  })
}

test "a comment may have any other text, and form feeds around it" with scenarios {
  input = "; Å box… 3 × 3\u{c}\n{samples.cup}\n\u{c}; lid\u{c} \r\n###\n###\n### ; end\n"
  expect_report("", input, "sealed.out")
}

test "a part in two bodies gets one mold and no warning" with scenarios {
  expect_report("-", "\u{feff}#.\n.#", "two-bodies.out")
}

test "the insert after Z is AA" with scenarios {
  expect_report("--axis z", samples.shelves, "shelves.out")
}

test "the options narrow the plans that are tried" with scenarios {
  with_tool(() => {
    expect run_command("die --axis y --max-inserts 1").stdout.lines()[..5] == [
      "Best direction: y (needs filling)",
      "",
      "Axis  Trapped gaps  Trapped cubes  Inserts  To fill  Result",
      "y                3              3        1        2  needs filling",
      "",
    ]
  })
}

test "an axis that isn't x, y or z is refused by name" with scenarios {
  expect_refused_by_name("--axis", ["w"])
}

test "a count of cores that isn't from 0 to 4 is refused by name" with scenarios {
  expect_refused_by_name("--cores", ["5"])
}

test "a count of inserts that isn't from 0 to 2^63 - 1 is refused by name" with scenarios {
  expect_refused_by_name("--max-inserts", ["9223372036854775808"])
}

test "a least size that isn't a whole number from 1 is refused by name" with scenarios {
  expect_refused_by_name("--min-insert-size", ["0"])
}

test "four cores free the pits in a die's sides" with scenarios {
  expect_report("--cores 4", pitted_die, "cores/four.out")
}

test "a limit on inserts doesn't count cores" with scenarios {
  expect_report("--cores 2 --max-inserts 0", pitted_die, "cores/two.out")
}

test "a hollow rail is filled if it may have no inserts, unless it has cores" with scenarios {
  (options, expected) =
    each(("--max-inserts 0", "rail.out"), ("--cores 4 --axis x", "cores/rail.out"))
  expect_report(options, samples.rail(2), expected)
}

test "allowing no cores is the same as not asking for any" with scenarios {
  expect_report("--cores 0", die, "die.out")
}

test "a pin stops at an earlier core" with scenarios {
  input = "###\n#.#\n###\n\n#.#\n...\n#.#\n\n###\n#.#\n###\n"
  expect_report("--cores 4", input, "cores/crossing.out")
}

test "pins that would cut a half stop short" with scenarios {
  expect_report("--cores 4 --axis z", samples.cross_drilled, "cores/short.out")
}

test "the direction with fewer cores is the best" with scenarios {
  expect_report("--cores 4", samples.cross_drilled, "cores/fewest.out")
}

test "a side gets no core if short pins would cut a half too" with scenarios {
  expect_report("--cores 4 --axis z", samples.pitted_groove, "cores/refused.out")
}

test "what the cores leave gets inserts and filling" with scenarios {
  expect_report("--cores 1", die, "cores/mixed.out")
}

test "a bent wire's filling is in mid-air, and the report says so" with scenarios {
  wire = samples.from_layers([
    "..... ..#.. ..#.. ..... .....",
    "..#.. ..#.. ..... ..... .....",
    ".##.. ##... #...# ##... .###.",
    "..... ..... ...## ...#. ...#.",
    "..... ..... ..##. ..... .....",
  ])
  expect_report("--cores 4 --max-inserts 0", wire, "cores/wire.out")
}

test "with cores and a limit on inserts, an empty margin can change the filling" with scenarios {
  layers = [
    "###. ..## #### ####",
    "#.## #### ...# #.##",
    "..#. .... #.#. .###",
    ".... #.#. #### ###.",
  ]
  (margin, name) = each(("", "cores/no-margin.out"), ("..", "cores/margin.out"))
  expect_report("--cores 4 --max-inserts 0", samples.from_layers(layers, margin: margin), name)
}

test "an insert that's too small is listed and shown as filling" with scenarios {
  scenarios.run(main, autostart: false, files: [("block.txt", samples.three_pits)], () => {
    expect run_command("block.txt --min-insert-size 2 --axis z")
      == CommandResult { stdout: saved_report("min-size/one-filled.out") }
  })
}

test "a whole bore is filled if it's behind an insert that's too small" with scenarios {
  pipe = samples.pipe_under("#######.#")
  expect_report("--axis z --min-insert-size 2", pipe, "min-size/shut-in.out")
}

test "a least size of 1 is the same as not asking for one" with scenarios {
  option = each("", "--min-insert-size 1")
  with_tool(() => {
    expect run_command(option, input: samples.three_pits)
      == CommandResult { stdout: saved_report("min-size/none-filled.out") }
    expect run_command("die {option}") == CommandResult { stdout: saved_report("die.out") }
  })
}

test "a direction with no small insert becomes the best" with scenarios {
  expect_report("--min-insert-size 2", samples.three_pits, "min-size/turned.out")
}

test "if every direction has small inserts, the least filling wins" with scenarios {
  expect_report("--min-insert-size 3", samples.three_pits, "min-size/all-filled.out")
}

test "a limit with room to spare takes no small insert" with scenarios {
  options = "--min-insert-size 3 --max-inserts 2 --axis z"
  expect_report(options, samples.three_pits, "min-size/spare-limit.out")
}

test "a limit still leaves out an insert that's large enough" with scenarios {
  options = "--min-insert-size 2 --max-inserts 1 --axis x"
  expect_report(options, samples.three_pits, "min-size/tight-limit.out")
}

test "a core may be smaller than the least insert" with scenarios {
  expect_report("--min-insert-size 5 --cores 2 --axis z", samples.three_pits, "min-size/cores.out")
}
