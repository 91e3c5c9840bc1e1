import cli
import io
import system
import ./drawing
import ./limits { Limits }
import ./plans
import ./report
import ./space { Axis }

// Finds how a part made of cubes can leave a two-piece mold. Draw the part in layers from the
// bottom up, with # for a cube, . for none, and a blank line between layers. A side core is a
// plate with pins that reach in through the closed mold, and it comes out first. An insert is a
// loose piece that comes out after the halves. If one is filled, so is any that it blocks.
data Options {
  file: cli.FileOrDash?,  // the drawing, or else standard input
  limits: Limits,
  axis: Axis?,  // try only this axis
}

Options is cli.Cli { file as "FILE", axis as "--axis" }

fn complain(exit_code: u8, message: Str) -> u8 {
  io.report(exit_code, "mold-check: {system.unquoted_line(message)}")
}

fn main() -> u8 {
  options = cli.read<Options>("mold-check") catch e { return cli.report(e) }
  text = io.reader_or_stdin(options.file?.path()).read_all() catch e { return complain(2, "{e}") }
  part = drawing.parse(text) catch mistake { return complain(2, mistake.message()) }
  axes: plans.Axes = if options.axis is some(axis) { [axis] } else { [:z, :y, :x] }
  survey = plans.survey(part, axes, options.limits)
  io.with_stdout(print => print(report.write(survey))) catch e {
    return complain(3, "the output is incomplete: {e}")
  }

  0
}
