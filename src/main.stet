// greek-key REPEAT ROOM [-o FILE] [--step S [--margin M]] [--marks]
import cli
import io
import system
import ./border
import ./clearance
import ./corners
import ./layout
import ./marks
import ./measure { Measurement, Scale }
import ./repeat { Repeat }
import ./schedule
import ./site { Site }
import ./svg

// Runs an unbroken key border around a room, and draws it as SVG.
data Options {
  repeat: cli.File,      // one repeat, drawn with +, - and |
  room: cli.File,        // the room's outline, with a wall such as "east 40" on each line
  out: cli.File?,        // save the picture here, and don't print it
  step: Measurement?,    // the side of a grid square, in the unit that the outline was measured in
  margin: Measurement?,  // the least distance from a wall to the border's squares (default 0)
  marks: Bool,           // print where each hook begins, in place of the picture
}
  where step?.ticks != 0, "--step has to be above 0",
    margin is none or step is not none, "--margin needs --step"

Options is cli.Cli {
  repeat as "REPEAT", room as "ROOM", out as "-o --out", step as "--step S", margin as "--margin M"
}

// The ways that a run can fail. Each one holds the message for the user.
type Failure = bad_input(Text) | unusable_file(Text) | write_failed(Text)

fn read_input(file: cli.File, out: cli.File?) -> Text {
  text = io.read_text(file.path()) catch e { fail Failure.unusable_file("{e}") }
  if out is some(target) {
    is_input = io.is_same_file(file.path(), target.path()) catch e {
      fail Failure.unusable_file("{e}")
    }

    if is_input { fail Failure.unusable_file("--out is one of the inputs") }
  }

  text.trim_prefix("\u{feff}")  // Some editors begin a file with a byte-order mark.
}

fn Options.tape(self) -> Scale? {
  step = try @step
  Scale { step: step.ticks, margin: @margin?.ticks else 0 }
}

fn run(options: Options) {
  drawing = read_input(options.repeat, options.out)
  outline = read_input(options.room, options.out)
  repeat = Repeat.parse(drawing) catch e { fail Failure.bad_input("in the repeat, {e}") }
  site = Site(outline, options.tape()) catch e { fail Failure.bad_input("in the room, {e}") }

  sides = layout.plan(site.room, repeat, corners.find_pieces(repeat))
  line = border.trace_line(sides, repeat)
  if options.step is not none and not clearance.keeps_margin(line.points, site.walls, site.scale) {
    panic("the border is too near a wall")
  }

  if options.out is not none or not options.marks {
    picture = svg.draw(site, line)
    io.save_or_print(options.out?.path(), add => add(picture)) catch e {
      fail Failure.write_failed("couldn't write the picture: {e}")
    }
  }

  if options.marks {
    io.with_stdout(add => add(marks.describe(site, sides, repeat))) catch e {
      fail Failure.write_failed("couldn't write the marks: {e}")
    }
  }

  // This goes to standard error, so that it can't end up in the picture.
  io.print_error(schedule.describe(sides, line))
}

fn report_error(exit_code: u8, message: Str) -> u8 {
  io.report(exit_code, "greek-key: {system.unquoted_line(message)}")
}

fn main() -> u8 {
  options = cli.read<Options>("greek-key") catch e { return cli.report(e) }
  run(options) catch failure {
    return match failure {
      :bad_input(message) => report_error(1, message)
      :unusable_file(message) => report_error(2, message)
      :write_failed(message) => report_error(3, message)
    }
  }

  0
}
