// Reads the command line. A study runs the program hundreds of times, so this is kept cheap.
//
// It uses cli.parse and not cli.read, whose table of options the runtime goes through at every
// start, for a tenth of a run's time. cli.parse can't read a cli.File, so that type's checks are
// repeated here, and the tests compare the two.
import cli
import ./angle
import ./chime { Percent }
import ./fault { Grace }

// Simulates a minute repeater, to show where its tolerances make it chime wrongly.
pub type Command =
  | sweep(movement: FileName, SweepOptions)              // try every moment of twelve hours
  | chime(movement: FileName, time: Text, ChimeOptions)  // pull the slide once, at H:MM[:SS[.mmm]]

pub data SweepOptions {
  tolerance: Size = 25,      // how far a gap may be from the usual one of its kind
  all: Bool,                 // list every fault, and not just the worst few
  grace: Grace = 0,          // how early or late the minute may turn
  play: List<(Text, Text)>,  // try a play in place of the file's, as in minute-rack=0.02
}

pub data ChimeOptions {
  pull: Percent = 100,        // how much of the way to pull the slide
  slack: List<(Text, Text)>,  // move a part within its play, as in minute-rack=-0.1
  grace: Grace = 0,           // how early or late the minute may turn
  play: List<(Text, Text)>,   // try a play in place of the file's, as in minute-rack=0.02
}

type FileName = Text
  where not it.is_empty(), "the path is empty",
    it != "-", "- isn't accepted in place of a file. For a file with that name, write ./-"

Command is cli.Cli

SweepOptions is cli.Cli {
  tolerance as "--tolerance MS", grace as "--grace MS", play as "--play PART=DEGREES"
}

ChimeOptions is cli.Cli {
  pull as "--pull PERCENT",
  slack as "--slack PART=DEGREES",
  grace as "--grace MS",
  play as "--play PART=DEGREES"
}

pub fn read_command(words: [Str]) -> Command {
  (plain_command(words) else any_command(words)) catch e {
    if e.reason is :too_few | :too_many | :invalid { refuse_bad_values(words) }
    fail e
  }
}

// Reads a sweep, perhaps with --all, or a sweep's replay. It returns none for any other line.
fn plain_command(words: [Str]) -> Command? {
  [command, file, ..] = words else return none
  if file.is_empty() or file[0] == '-' { return none }

  if command == "sweep" and (words.size == 2 or (words.size == 3 and words[2] == "--all")) {
    return :sweep(file, SweepOptions { all: words.size == 3, play: [] })
  }

  if command != "chime" or words.size % 2 == 0 or not (try words[2].get(0)).is_digit() {
    return none
  }

  var options = ChimeOptions { slack: [], play: [] }
  for at in 3..words.size by 2 {
    (label, some(amount)) = words[at + 1].cut('=') else return none
    if words[at] != "--slack" or not (try label.get(0)).is_letter() { return none }
    options.slack.push((label, amount))
  }

  :chime(file, words[2], options)
}

fn any_command(words: [Str]) -> Command {
  command = cli.parse<Command>("repeater", words)
  refuse_dashed_file(words)
  command
}

// cli takes a word such as -1 for an operand, but as a file it's likelier to be a mistyped option.
// The line has to be of the right form.
fn refuse_dashed_file(words: [Str]) {
  var at = 1
  while words[at].starts_with("--") {
    if words[at] == "--" { return }
    at += option_size(words[at])
  }

  file = words[at]
  if file == "-" or not file.starts_with("-") { return }
  if file[1] == '.' { fail cli.invalid("repeater", "unknown option {file}") }
  fail cli.invalid("repeater", "unknown option {file}. To pass it as an argument, put -- before it")
}

// How many words an option and its value take up.
fn option_size(first: Str) -> Int {
  if first == "--all" or first.has('=') { 1 } else { 2 }
}

// A slip in a value can take an operand for the option, or leave a part of the value as an operand.
// So before an operand is blamed, each option is read by itself. They have to be known ones, each
// with a value if it takes one.
pub fn refuse_bad_values(words: [Str]) {
  var at = 1
  while at < words.size and words[at] != "--" {
    if not words[at].starts_with("--") {
      at += 1
      continue
    }

    option = words[at..at + option_size(words[at])]
    at += option.size
    if words[0] == "sweep" {
      refuse_bad_amounts("--play", cli.parse<SweepOptions>("repeater", option).play)
    } else {
      options = cli.parse<ChimeOptions>("repeater", option)
      refuse_bad_amounts("--play", options.play)
      refuse_bad_amounts("--slack", options.slack)
    }
  }
}

fn refuse_bad_amounts(name: Literal, pairs: [(Text, Text)]) {
  if pairs.any(((_, amount)) => angle.read_degrees(amount) is none) {
    fail cli.invalid("repeater", "{name} takes PART=DEGREES, as in minute-rack=0.02")
  }
}
