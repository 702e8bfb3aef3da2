// Reads the command line. A study runs the program hundreds of times, so this is kept cheap.
//
// It uses cli.parse and not cli.read, whose table of options the runtime goes through at every
// start, for a tenth of a run's time. cli.parse can't read a cli.File, so that type's checks are
// repeated here, and the tests compare the two.
import cli
import ./angle { Shift }
import ./chime { Percent }
import ./fault { Grace }

// Simulates a minute repeater, to show where its tolerances make it chime wrongly.
pub type Command =
  | sweep(movement: FileName, SweepOptions)              // try every moment of twelve hours
  | chime(movement: FileName, time: Text, ChimeOptions)  // pull the slide once, at H:MM[:SS[.mmm]]

pub data SweepOptions {
  tolerance: Size = 25,        // how far a gap may be from the usual one of its kind
  all: Bool,                   // list every fault, and not just the worst few
  grace: Grace = 0,            // how early or late the minute may turn
  play: List<(Text, Amount)>,  // try a play in place of the file's, as in minute-rack=0.02
}

pub data ChimeOptions {
  pull: Percent = 100,          // how much of the way to pull the slide
  slack: List<(Text, Amount)>,  // move a part within its play, as in minute-rack=-0.1
  grace: Grace = 0,             // how early or late the minute may turn
  play: List<(Text, Amount)>,   // try a play in place of the file's, as in minute-rack=0.02
}

// The DEGREES of PART=DEGREES, whose shift is none if it isn't an angle. cli mustn't refuse that,
// since a line with nothing else wrong gets a message that gives the part's range.
pub type Amount { shift: Shift? }

fn Amount.new(text: Str) -> Amount { Amount { shift: angle.read_degrees(text) } }

Amount is Shown {
  fn text(self) -> Text { @shift.map(ticks => angle.degrees(ticks)) else "" }
}

Amount is FromText {
  fn read(text: Str) -> Amount? { Amount(text) }
}

// It's none unless it's an angle from `least` to `most`.
pub fn Amount.within(self, least: Shift, most: Shift) -> Shift? {
  claim if result is some(shift) { least <= shift <= most }

  shift = try @shift
  if least <= shift <= most { shift } else { none }
}

type FileName = Text
  where not it.is_empty(), "the path is empty",
    it != "-", "- isn't accepted in place of a file. For a file with that name, write ./-"

Command is cli.Cli

SweepOptions is cli.Cli {
  tolerance as "--tolerance MS", grace as "--grace MS", play as "--play PART=DEGREES"
}

ChimeOptions is cli.Cli {
  pull as "--pull PERCENT",
  slack as "--slack PART=DEGREES",
  grace as "--grace MS",
  play as "--play PART=DEGREES"
}

pub fn read_command(words: [Str]) -> Command { quick_command(words) else any_command(words) }

// The fast path, which reads a sweep, perhaps with --all, or a sweep's replay, just as cli would.
// It returns none for any other line.
fn quick_command(words: [Str]) -> Command? {
  [command, ..] = words else return none
  var arguments = Arguments(words)
  some(:operand(file)) = arguments.next() else return none
  if file.is_empty() or file[0] == '-' { return none }

  if command == "sweep" {
    var options = SweepOptions { all: false, play: [] }
    while arguments.next() is some(argument) {
      :option(["--all"]) = argument else return none
      options.all = true
    }

    return :sweep(file, options)
  }

  some(:operand(time)) = arguments.next() else return none
  if command != "chime" or not (try time.get(0)).is_digit() { return none }

  var options = ChimeOptions { slack: [], play: [] }
  while arguments.next() is some(argument) {
    :option(["--slack", value]) = argument else return none
    (label, some(amount)) = value.cut('=') else return none
    if not (try label.get(0)).is_letter() { return none }
    options.slack.push((label, Amount(amount)))
  }

  :chime(file, time, options)
}

fn any_command(words: [Str]) -> Command {
  command = cli.parse<Command>("repeater", words)
  refuse_dashed_file(words)
  command
}

// cli takes a word such as -1 for an operand, but as a file it's likelier to be a mistyped option.
fn refuse_dashed_file(words: [Str]) {
  some(:operand(file)) = Arguments(words).first_where(each => each is :operand(_)) else return
  if file == "-" or not file.starts_with("-") { return }
  if file[1] == '.' { fail cli.invalid("repeater", "unknown option {file}") }
  fail cli.invalid("repeater", "unknown option {file}. To pass it as an argument, put -- before it")
}

// The refusal of the first option whose value isn't of its form. The options have to be known ones,
// each with a value if it takes one.
pub fn first_bad_value(words: [Str]) -> cli.Error? {
  for argument in Arguments(words) {
    :option(option) = argument else continue
    check_option(words[0], option) catch e { return e }
  }

  none
}

// The option is read by itself, so that no operand or later option can hide a slip in it.
fn check_option(command: Str, option: [Str]) {
  if command == "sweep" {
    check_amounts("--play", cli.parse<SweepOptions>("repeater", option).play)
  } else {
    options = cli.parse<ChimeOptions>("repeater", option)
    check_amounts("--play", options.play)
    check_amounts("--slack", options.slack)
  }
}

fn check_amounts(name: Literal, pairs: [(Text, Amount)]) {
  if pairs.any(((_, amount)) => amount.shift is none) {
    fail cli.invalid("repeater", "{name} takes PART=DEGREES, as in minute-rack=0.02")
  }
}

type Argument =
  | operand(Str)
  | option([Str])  // Its word, and the next if that's its value.
  | the_rest       // `--` and every word after it, which are operands whatever they look like.

// Steps through the words that follow the command.
type Arguments { left: [Str] }

fn Arguments.new(words: [Str]) -> Arguments { Arguments { left: words[1..] } }

Arguments is Iterator {
  fn next(edit self) -> Argument? {
    word = try @left.first()
    if not word.starts_with("--") { return :operand(@advance(1)[0]) }
    if word == "--" {
      @left = []
      return :the_rest
    }

    has_next_word = word != "--all" and not word.has('=') and @left.size > 1
    :option(@advance(if has_next_word { 2 } else { 1 }))
  }
}

fn Arguments.advance(edit self, count: Int) -> [Str] {
  passed = @left[..count]
  @left = @left[count..]
  passed
}
