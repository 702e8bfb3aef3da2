// The command line, the movement's file and the exit codes. No other module uses a port.
import cli
import io
import system { Setting }
import ./angle { degrees }
import ./chime { Percent, Pull, Slack }
import ./chime_report
import ./dial
import ./fault
import ./movement { Movement, Part, part_count }
import ./sheet
import ./sweep_report

// Simulates a minute repeater, to show where its tolerances make it chime wrongly.
type Command =
  | sweep(movement: cli.File, SweepOptions)              // try every moment of twelve hours
  | chime(movement: cli.File, time: Text, ChimeOptions)  // pull the slide once, at H:MM[:SS[.mmm]]

data SweepOptions {
  tolerance: Size = 25,  // how far a gap may be from the usual one of its kind
  all: Bool,             // list every fault, and not just the worst few
}

data ChimeOptions {
  pull: Percent = 100,        // how much of the way to pull the slide
  slack: List<(Text, Text)>,  // move a part within its play, as in minute-rack=-0.1
}

Command is cli.Cli
SweepOptions is cli.Cli { tolerance as "--tolerance MS" }
ChimeOptions is cli.Cli { pull as "--pull PERCENT", slack as "--slack PART=DEGREES" }

type BadInput { message: Text }

// A report is passed on in pieces of about this many bytes, so that a long one needs no more
// memory. With room for one more paragraph, that's still a small block (README.md, Speed).
const piece_size = 300
const piece_room = 1300

fn load(file: Setting) -> Movement {
  text = io.read_text("{file}") catch e { fail BadInput { message: e.unquoted() } }
  sheet.read_movement(text) catch mistake {
    place = if mistake.line is some(line) { ":{line}" } else { "" }
    fail BadInput { message: "{file}{place}: {mistake.message}" }
  }
}

fn read_slack(watch: Movement, pairs: [(Text, Text)]) -> Slack {
  var slack = Slack {}, is_named = [false; part_count]
  for (label, amount) in pairs {
    part = Part.all.first_where(each => each.label == label) else {
      labels = Part.all.map(each => each.label).join(", ")
      fail BadInput { message: "--slack takes {labels}, and not {label}" }
    }

    if is_named[Int(part)] { fail BadInput { message: "--slack {label} is given twice" } }
    is_named[Int(part)] = true
    play = watch.play(part)
    if angle.read_degrees(amount) is some(shift) and shift.abs() <= play {
      slack.set(part, shift)
    } else {
      fail BadInput {
        message: "--slack {label} has to be an angle within its play of {degrees(play)}",
      }
    }
  }

  slack
}

// Prints what `write` adds to a text. It's given a function to call between paragraphs.
fn print_report(write: fn(edit Text, fn(edit Text) fails io.Error) fails io.Error) {
  io.with_stdout(add => {
    var out = ""
    out.reserve(piece_room)
    write(edit out, (edit written) => if written.size >= piece_size {
      add(written)
      written.clear()
    })

    add(out)
  })
}

// Each command returns whether it found a fault.
fn run_chime(watch: Movement, time: Str, options: ChimeOptions) -> Bool {
  pull = Pull {
    time: dial.read_time(time)
      else fail BadInput { message: "{time} isn't a time, such as 3:07 or 3:07:59.25" },
    percent: options.pull,
    slack: read_slack(watch, options.slack),
  }

  print_report((edit out, drain) => chime_report.add_report(edit out, watch, pull, drain))
  not fault.faults(watch, pull).is_empty()
}

fn run_sweep(watch: Movement, options: SweepOptions) -> Bool {
  var study = sweep_report.Study(watch, options.tolerance, lists_all: options.all)
  print_report((edit out, drain) => study.add_report(edit out, drain))
  study.has_faults()
}

// A study runs the program hundreds of times, and cli.read would take a tenth of each run. So the
// plainest command lines are read here: a sweep, perhaps with --all, and a sweep's replay. This
// returns none for any other, and leaves it and all the messages to cli.read.
fn run_if_plain(args: [Setting]) -> Bool? {
  [command, file, ..] = args else return none
  if file.is_empty() or file[0] == '-' { return none }

  if command == "sweep" and (args.size == 2 or (args.size == 3 and args[2] == "--all")) {
    return run_sweep(load(file), SweepOptions { all: args.size == 3 })
  }

  if command != "chime" or args.size % 2 == 0 or not (try args[2].get(0)).is_digit() { return none }
  var options = ChimeOptions { slack: [] }
  for at in 3..args.size by 2 {
    (label, some(amount)) = args[at + 1].cut('=') else return none
    if args[at] != "--slack" or not (try label.get(0)).is_letter() { return none }
    options.slack.push((label, amount))
  }

  run_chime(load(file), args[2], options)
}

fn run() -> Bool {
  if run_if_plain(Env.args()) is some(has_faults) { return has_faults }
  match cli.read<Command>("repeater") {
    :sweep(file, options) => run_sweep(load(file.setting()), options)
    :chime(file, time, options) => run_chime(load(file.setting()), time, options)
  }
}

fn main() -> u8 {
  has_faults = run() catch e {
    return match e {
      cli.Error(misuse) => cli.report(misuse)
      BadInput(bad) => io.report(2, "repeater: {system.unquoted_line(bad.message)}")
      io.Error(lost) => io.report(3, "repeater: the output is incomplete: {lost}")
    }
  }

  if has_faults { 1 } else { 0 }
}
