// The arguments, the movement's file, the output and the exit codes. No other module uses a port.
import cli
import io
import system { Setting }
import ./angle { degrees }
import ./chime { Pull, Slack }
import ./chime_report
import ./command_line { Amount, ChimeOptions, SweepOptions }
import ./dial
import ./fault
import ./movement { Movement, Part, part_count }
import ./sheet
import ./sweep_report
import ./terms { is_uncrowded, is_within_play }
import ./trial { Trial }

pub type Refusal =
  | misuse(cli.Error)  // The command line isn't of the right shape, or it asks for help.
  | bad_file(Text)     // It can't be read, or has a mistake in it.
  | bad_value(Text)    // A --play, a --slack or the time, once the file has been read.

// A report is passed on in pieces of about this many bytes, so that a long one needs no more
// memory. With room for one more paragraph, that's still a small block (README.md, Speed).
const piece_size = 300
const piece_room = 1300

// Only an argument itself can become a path, and not a copy of its text.
fn read_movement(args: [Setting], name: Str) -> Movement {
  claim if succeeds { is_uncrowded(result) }

  file = args.first_where(arg => arg == name) else panic("the movement is an argument")
  text = io.read_text("{file}") catch e { fail Refusal.bad_file(e.unquoted()) }
  sheet.read_movement(text) catch mistake {
    place = if mistake.line is some(line) { ":{line}" } else { "" }
    fail Refusal.bad_file("{file}{place}: {mistake.message}")
  }
}

// An option can name each part once.
fn read_part(option: Str, label: Str, edit is_named: [Bool; part_count]) -> Part {
  part = Part.all.first_where(each => each.label == label) else {
    labels = Part.all.map(each => each.label).join(", ")
    fail Refusal.bad_value("{option} takes {labels}, and not {label}")
  }

  if is_named[Int(part)] { fail Refusal.bad_value("{option} {label} is given twice") }
  is_named[Int(part)] = true
  part
}

fn read_trials(filed: Movement, pairs: [(Text, Amount)]) -> List<Trial> {
  var trials = List<Trial>(), is_named = [false; part_count]
  for (label, amount) in pairs {
    part = read_part("--play", label, edit is_named)
    play = amount.within(0, angle.turn) else fail Refusal.bad_value(
      "--play {label} has to be an angle from 0 to 360, with up to four places"
    )

    trials.push(Trial { part, play, filed: filed.play(part) })
  }

  trials
}

fn try_plays(take filed: Movement, trials: [Trial]) -> Movement {
  proved require is_uncrowded(filed)

  claim if succeeds { is_uncrowded(result) }

  trial.with_plays(filed, trials) catch crowded {
    rule = sheet.crowding_message(crowded.tooth)
    fail Refusal.bad_value("--play is too much for the {crowded.unit.name} rack: {rule}")
  }
}

fn read_slack(watch: Movement, pairs: [(Text, Amount)]) -> Slack {
  claim if succeeds { is_within_play(watch, result) }

  var slack = Slack {}, is_named = [false; part_count]
  for (label, amount) in pairs {
    part = read_part("--slack", label, edit is_named)
    play = watch.play(part)
    shift = amount.within(-play, play) else fail Refusal.bad_value(
      "--slack {label} has to be an angle within its play of {degrees(play)}"
    )

    slack.set(part, shift)
  }

  slack
}

// Prints what `write` adds to a text. It's given a function to call between paragraphs.
fn print_report(write: fn(edit Text, fn(edit Text) fails io.Error) fails io.Error) {
  io.with_stdout(add => {
    var out = ""
    out.reserve(piece_room)
    write(edit out, (edit written) => if written.size >= piece_size {
      add(written)
      written.clear()
    })

    add(out)
  })
}

// Each command returns whether it found a fault.
fn run_chime(take filed: Movement, time: Str, options: ChimeOptions) -> Bool {
  proved require is_uncrowded(filed)

  trials = read_trials(filed, options.play)
  watch = try_plays(filed, trials)
  slack = read_slack(watch, options.slack)  // A slip in a --slack may be what spoiled the time.
  pull = Pull {
    time: dial.read_time(time)
      else fail Refusal.bad_value("{time} isn't a time, such as 3:07 or 3:07:59.25"),
    percent: options.pull,
    slack,
  }

  print_report(
    (edit out, drain) => chime_report.add_report(edit out, watch, pull, options.grace, drain)
  )
  not fault.faults(watch, pull, options.grace).is_empty()
}

fn run_sweep(take filed: Movement, options: SweepOptions) -> Bool {
  proved require is_uncrowded(filed)

  trials = read_trials(filed, options.play)
  watch = try_plays(filed, trials)
  var study =
    sweep_report.Study(watch, trials, options.grace, options.tolerance, lists_all: options.all)
  print_report((edit out, drain) => study.add_report(edit out, drain))
  study.has_faults()
}

// Only one mistake is reported, so the order in which they're met here is what a user sees:
// 1. the shape of the command line, in read_command
// 2. the file, in read_movement
// 3. each --play, and then the plays together
// 4. each --slack
// 5. the time
// `refuse` makes the one exception.
fn run(args: [Setting], words: [Str]) -> Bool {
  match command_line.read_command(words) {
    :sweep(name, options) => run_sweep(read_movement(args, name), options)
    :chime(name, time, options) => run_chime(read_movement(args, name), time, options)
  }
}

// A slip in an option's value can take an operand for the option, or leave a part of the value as
// an operand. So a value that isn't of its form is named in place of what it may have caused.
pub fn refuse(refusal: Refusal, words: [Str]) -> u8 {
  if refusal.may_come_of_a_slip() and command_line.first_bad_value(words) is some(slip) {
    return cli.report(slip)
  }

  match refusal {
    :misuse(misuse) => cli.report(misuse)
    :bad_file(message) | :bad_value(message) =>
      io.report(2, "repeater: {system.unquoted_line(message)}")
  }
}

fn Refusal.may_come_of_a_slip(self) -> Bool {
  match self {
    // :invalid is for a file's name, and also for a number that's out of its range.
    :misuse(misuse) => misuse.reason is :too_few | :too_many | :invalid
    :bad_file(_) => true
    :bad_value(_) => false
  }
}

fn main() -> u8 {
  args = Env.args()
  words = args.map(arg => arg[..])
  has_faults = run(args, words) catch e {
    return match e {
      cli.Error(misuse) => refuse(:misuse(misuse), words)
      Refusal(refusal) => refuse(refusal, words)
      io.Error(lost) => io.report(3, "repeater: the output is incomplete: {lost}")
    }
  }

  if has_faults { 1 } else { 0 }
}
