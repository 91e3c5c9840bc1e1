// These tests run the real main on a simulated machine.
import server/scenarios { CommandResult, run_command, start_command }
import ./samples

const die: Str = embed "../examples/die.txt"
const die_report: Str = embed "../test/die.out"
const sealed_report: Str = embed "../test/sealed.out"
const filled_rail_report: Str = embed "../test/rail.out"
const pitted_die: Str = embed "../examples/pitted-die.txt"
const four_cores_report: Str = embed "../test/cores/four.out"
const two_cores_report: Str = embed "../test/cores/two.out"
const crossing_cores_report: Str = embed "../test/cores/crossing.out"
const short_cores_report: Str = embed "../test/cores/short.out"
const fewest_cores_report: Str = embed "../test/cores/fewest.out"
const refused_cores_report: Str = embed "../test/cores/refused.out"
const mixed_cores_report: Str = embed "../test/cores/mixed.out"
const cored_rail_report: Str = embed "../test/cores/rail.out"
const one_filled_report: Str = embed "../test/min-size/one-filled.out"
const none_filled_report: Str = embed "../test/min-size/none-filled.out"
const turned_report: Str = embed "../test/min-size/turned.out"
const all_filled_report: Str = embed "../test/min-size/all-filled.out"
const spare_limit_report: Str = embed "../test/min-size/spare-limit.out"
const tight_limit_report: Str = embed "../test/min-size/tight-limit.out"
const small_cores_report: Str = embed "../test/min-size/cores.out"

fn with_tool(scene: fn()) {
  scenarios.run(main, autostart: false, files: [("die", die)], scene)
}

test "the part comes from a file or from standard input" with scenarios {
  with_tool(() => {
    expected = CommandResult { stdout: die_report }
    expect run_command("die") == expected
    expect run_command("", input: die) == expected
    expect run_command("-", input: die) == expected
  })
}

test "a reader that goes away ends the tool quietly" with scenarios {
  with_tool(() => {
    process = start_command("die")
    process.close_output()
    expect process.wait_for_exit(1m) == 141
  })
}

test "input that can't be used exits with 2" with scenarios {
  with_tool(() => {
    expect run_command("mug")
      == CommandResult { exit_code: 2, stderr: "mold-check: \"mug\": no such file or folder\n" }
    expect run_command("", input: "#o")
      == CommandResult { exit_code: 2, stderr: "mold-check: line 1, column 2: expected # or .\n" }
  })
}

test "layers with only a comment line between them get no plan" with scenarios {
  with_tool(() => {
    sealed = "; layer 1\n###\n###\n###\n; layer 2\n###\n#.#\n###\n; layer 3\n###\n###\n###\n"
    stderr = "mold-check: line 5: a comment line between two rows: "
      + "add a blank line to end the layer, or put the comment beside a row\n"
    expect run_command("", input: sealed) == CommandResult { exit_code: 2, stderr }
  })
}

fn expect_line_break_refused(input: Str, place: Str, name: Str) {
  stderr = "mold-check: {place}: a line has to end with LF or CR LF, and not with {name}\n"
  expect run_command("", input: input) == CommandResult { exit_code: 2, stderr }
}

test "a drawing with a line break in a comment gets no plan" with scenarios {
  with_tool(() => {
    lost_lid = samples.cup + "\n; lid\u{2028}###\u{2028}###\u{2028}###\n"
    expect_line_break_refused(lost_lid, "line 9, column 6", "U+2028")
    expect_line_break_refused("###\r\n#.# ; pit\u{85}###\r\n", "line 2, column 10", "U+0085")
    expect_line_break_refused("###\n; top\u{c}#.#\n###\n", "line 2, column 6", "U+000C")
    several = "###\n##\n\n; a\u{b}###\u{2029}###\r###\n"
    expect_line_break_refused(several, "line 4, column 4", "U+000B")
    expect_line_break_refused("; cup\u{2029}\n#x#\n", "line 1, column 6", "U+2029")
  })
}

test "a comment may have any other text, and form feeds around it" with scenarios {
  input = "; Å box… 3 × 3\u{c}\n{samples.cup}\n\u{c}; lid\u{c} \r\n###\n###\n### ; end\n"
  expect_report("", input, sealed_report)
}

test "the options narrow the plans that are tried" with scenarios {
  with_tool(() => {
    expect run_command("die --axis y --max-inserts 1").stdout.lines()[..5] == [
      "Best direction: y (needs filling)",
      "",
      "Axis  Trapped gaps  Trapped cubes  Inserts  To fill  Result",
      "y                3              3        1        2  needs filling",
      "",
    ]
    for wrong in ["--axis w", "--max-inserts -1", "--max-inserts 99999999999999999999"] {
      refused = run_command("die {wrong}")
      expect refused.exit_code == 2 and refused.stdout == ""
    }
  })
}

fn expect_report(options: Str, input: Str, stdout: Str) {
  with_tool(() => {
    expect run_command(options, input: input) == CommandResult { stdout }
  })
}

test "four cores free the pits in a die's sides" with scenarios {
  expect_report("--cores 4", pitted_die, four_cores_report)
}

test "a limit on inserts doesn't count cores" with scenarios {
  expect_report("--cores 2 --max-inserts 0", pitted_die, two_cores_report)
}

test "a hollow rail is filled if it may have no inserts, unless it has cores" with scenarios {
  (options, expected) =
    each(("--max-inserts 0", filled_rail_report), ("--cores 4 --axis x", cored_rail_report))
  expect_report(options, samples.rail(2), expected)
}

test "allowing no cores is the same as not asking for any" with scenarios {
  expect_report("--cores 0", die, die_report)
}

test "a count of cores that isn't from 0 to 4 is refused by name" with scenarios {
  with_tool(() => {
    for wrong in ["5", "-1", "two", "1.5", "99999999999999999999", ""] {
      refused = run_command("--cores {wrong}", input: "#\n")
      expect refused.exit_code == 2 and refused.stdout == ""
      expect refused.stderr.lines()[0].contains("--cores")
    }
  })
}

test "a pin stops at an earlier core" with scenarios {
  input = "###\n#.#\n###\n\n#.#\n...\n#.#\n\n###\n#.#\n###\n"
  expect_report("--cores 4", input, crossing_cores_report)
}

test "pins that would cut a half stop short" with scenarios {
  expect_report("--cores 4 --axis z", samples.cross_drilled, short_cores_report)
}

test "the direction with fewer cores is the best" with scenarios {
  expect_report("--cores 4", samples.cross_drilled, fewest_cores_report)
}

test "a side gets no core if short pins would cut a half too" with scenarios {
  input = "###\n##.\n###\n\n###\n#..\n###\n\n###\n##.\n###\n\n###\n#..\n###\n\n###\n##.\n###\n"
  expect_report("--cores 4 --axis z", input, refused_cores_report)
}

test "what the cores leave gets inserts and filling" with scenarios {
  input = "#####\n#####\n#####\n\n#####\n#.##.\n##.##\n\n#####\n###.#\n#####\n"
  expect_report("--cores 1", input, mixed_cores_report)
}

test "an insert that's too small is listed and shown as filling" with scenarios {
  scenarios.run(main, autostart: false, files: [("block.txt", samples.three_pits)], () => {
    expect run_command("block.txt --min-insert-size 2 --axis z")
      == CommandResult { stdout: one_filled_report }
  })
}

test "a least size of 1 is the same as not asking for one" with scenarios {
  option = each("", "--min-insert-size 1")
  with_tool(() => {
    expect run_command(option, input: samples.three_pits)
      == CommandResult { stdout: none_filled_report }
    expect run_command("die {option}") == CommandResult { stdout: die_report }
  })
}

test "a direction with no small insert becomes the best" with scenarios {
  expect_report("--min-insert-size 2", samples.three_pits, turned_report)
}

test "if every direction has small inserts, the least filling wins" with scenarios {
  expect_report("--min-insert-size 3", samples.three_pits, all_filled_report)
}

test "a limit with room to spare takes no small insert" with scenarios {
  options = "--min-insert-size 3 --max-inserts 2 --axis z"
  expect_report(options, samples.three_pits, spare_limit_report)
}

test "a limit still leaves out an insert that's large enough" with scenarios {
  options = "--min-insert-size 2 --max-inserts 1 --axis x"
  expect_report(options, samples.three_pits, tight_limit_report)
}

test "a core may be smaller than the least insert" with scenarios {
  expect_report("--min-insert-size 5 --cores 2 --axis z", samples.three_pits, small_cores_report)
}

test "a least size that isn't a whole number from 1 is refused by name" with scenarios {
  with_tool(() => {
    for wrong in ["0", "-1", "two", "1.5", "99999999999999999999", ""] {
      refused = run_command("--min-insert-size {wrong}", input: samples.three_pits)
      expect refused.exit_code == 2 and refused.stdout == ""
      expect refused.stderr.lines()[0].contains("--min-insert-size")
    }
  })
}
