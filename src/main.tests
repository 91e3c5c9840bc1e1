// These tests run the real main on a simulated machine.
import server/scenarios { CommandResult, run_command }
import ./samples

fn with_tool(scene: fn()) {
  scenarios.run(main, autostart: false, files: [("cup", samples.cup)], scene)
}

test "the part comes from a file or from standard input" with scenarios {
  with_tool(() => {
    expected = CommandResult {
      stdout: "z: 0 trapped, 0 to fill\ny: 1 trapped, 0 to fill\nx: 1 trapped, 0 to fill\nbest: z\n",
    }

    expect run_command("cup") == expected
    expect run_command("", input: samples.cup) == expected
    expect run_command("-", input: samples.cup) == expected
  })
}

test "input that can't be used exits with 2" with scenarios {
  with_tool(() => {
    expect run_command("mug")
      == CommandResult { exit_code: 2, stderr: "mold-check: \"mug\": no such file or folder\n" }
    expect run_command("", input: "#o")
      == CommandResult { exit_code: 2, stderr: "mold-check: line 1, column 2: expected # or .\n" }
  })
}
