// The command line, the movement's file and the exit codes. No other module uses a port.
import cli
import io
import system
import ./angle { degrees }
import ./chime { Percent, Pull, Slack }
import ./chime_report
import ./dial
import ./fault
import ./gaps
import ./movement { Movement, Part }
import ./rhythm { Rhythm }
import ./sheet
import ./sweep
import ./sweep_report

// Simulates a minute repeater, to show where its tolerances make it chime wrongly.
type Command =
  | sweep(movement: cli.File, SweepOptions)              // try every moment of twelve hours
  | chime(movement: cli.File, time: Text, ChimeOptions)  // pull the slide once, at H:MM[:SS[.mmm]]

data SweepOptions {
  tolerance: Size = 25,  // how far a gap may be from the usual one of its kind
  all: Bool,             // list every fault, and not just the worst few
}

data ChimeOptions {
  pull: Percent = 100,        // how much of the way to pull the slide
  slack: List<(Text, Text)>,  // move a part within its play, as in minute-rack=-0.1
}

Command is cli.Cli
SweepOptions is cli.Cli { tolerance as "--tolerance MS" }
ChimeOptions is cli.Cli { pull as "--pull PERCENT", slack as "--slack PART=DEGREES" }

type BadInput { message: Text }

type Outcome { report: Text, has_faults: Bool }

fn load(file: cli.File) -> Movement {
  text = io.read_text(file.path()) catch e { fail BadInput { message: e.unquoted() } }
  sheet.read_movement(text) catch mistake {
    place = if mistake.line is some(line) { ":{line}" } else { "" }
    fail BadInput { message: "{file.text()}{place}: {mistake.message}" }
  }
}

fn read_slack(watch: Movement, pairs: [(Text, Text)]) -> Slack {
  var slack = Slack {}, named = Set<Part>()
  for (label, amount) in pairs {
    part = Part.all.first_where(each => each.label == label) else {
      labels = Part.all.map(each => each.label).join(", ")
      fail BadInput { message: "--slack takes {labels}, and not {label}" }
    }

    if not named.add(part) { fail BadInput { message: "--slack {label} is given twice" } }
    play = watch.play(part)
    if angle.read_degrees(amount) is some(shift) and shift.abs() <= play {
      slack.set(part, shift)
    } else {
      fail BadInput {
        message: "--slack {label} has to be an angle within its play of {degrees(play)}",
      }
    }
  }

  slack
}

fn run_chime(watch: Movement, time: Str, options: ChimeOptions) -> Outcome {
  pull = Pull {
    time: dial.read_time(time)
      else fail BadInput { message: "{time} isn't a time, such as 3:07 or 3:07:59.25" },
    percent: options.pull,
    slack: read_slack(watch, options.slack),
  }

  Outcome {
    report: chime_report.report(watch, pull),
    has_faults: not fault.faults(watch, pull).is_empty(),
  }
}

fn run_sweep(watch: Movement, options: SweepOptions) -> Outcome {
  swept = sweep.sweep(watch)
  measured = Rhythm(watch)
  uneven = gaps.uneven_gaps(measured, options.tolerance)
  Outcome {
    report: sweep_report.report(watch, swept, measured, uneven, lists_all: options.all),
    has_faults: not swept.findings.is_empty() or not uneven.is_empty(),
  }
}

fn run(command: Command) -> Outcome {
  match command {
    :sweep(file, options) => run_sweep(load(file), options)
    :chime(file, time, options) => run_chime(load(file), time, options)
  }
}

fn main() -> u8 {
  command = cli.read<Command>("repeater") catch e { return cli.report(e) }
  outcome = run(command) catch bad {
    return io.report(2, "repeater: {system.unquoted_line(bad.message)}")
  }

  io.with_stdout(add => add(outcome.report)) catch e {
    return io.report(3, "repeater: the output is incomplete: {e}")
  }

  if outcome.has_faults { 1 } else { 0 }
}
