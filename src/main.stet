import cli
import io
import system
import ./drawing
import ./plans
import ./report

// Finds how a part made of cubes can leave a two-piece mold. Draw the part in layers from the
// bottom up, with # for a cube, . for none, and a blank line between layers.
data Options {
  file: cli.FileOrDash?,  // the drawing, or else standard input
}

Options is cli.Cli { file as "FILE" }

fn complain(exit_code: u8, message: Str) -> u8 {
  io.report(exit_code, "mold-check: {system.unquoted_line(message)}")
}

fn main() -> u8 {
  options = cli.read<Options>("mold-check") catch e { return cli.report(e) }
  text = io.reader_or_stdin(options.file?.path()).read_all() catch e { return complain(2, "{e}") }
  part = drawing.parse(text) catch mistake { return complain(2, mistake.message()) }
  survey = plans.survey(part, [:z, :y, :x])
  io.write_stdout(report.write(survey)) catch e {
    return complain(3, "the output is incomplete: {e}")
  }

  0
}
