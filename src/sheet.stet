// Reads the sheet of measurements that describes a movement. movements/perfect.txt shows the form.
//
// One pass checks the form and reads the numbers. A word is only found again to say what's wrong
// with it.
import ./angle { Angle, Shift, degrees }
import ./chime { Slack }
import ./movement {
  Cam, Fall, Movement, Part, Rack, Speed, Step, Unit, is_within_half_a_step, part_count,
}
import ./terms { are_in_turn, is_uncrowded, is_within_play }

// Something that's missing has no line.
pub data Mistake { line: Int?, message: Text }

// A part's heading has the part's own number, and the governor's comes after those.
type Heading = Int where 0 <= it <= governor

const governor = part_count

fn heading_of(part: Part) -> Heading { Int(part) }

fn label(heading: Heading) -> Str {
  if heading == governor { "governor" } else { Part.all[heading].label }
}

// `slot` is where a key's entry is kept, among those under one heading.
table Key  | slot: Int {
  speed    | 0
  travel   | 0
  depths   | 0
  edges    | 1
  offset   | 2
  teeth    | 0
  fall     | 1
  play     | 3
  surprise | 4
}

const slots = 5

fn Key.is_under(self, heading: Heading) -> Bool {
  if heading == governor { return self == :speed }
  match Part.all[heading] {
    :slide => self is :travel | :play
    :hour_cam => self is :depths | :edges | :offset | :play
    :quarter_cam | :minute_cam => self is :depths | :edges | :offset | :play | :surprise
    :hour_rack | :quarter_rack | :minute_rack => self is :teeth | :fall | :play
    :low_hammer | :high_hammer => self == :play
  }
}

// How many numbers a key takes.
fn Key.count(self, heading: Heading) -> Int {
  if not (self is :depths | :edges | :teeth) { return 1 }
  unit = Unit.all[(heading - heading_of(:hour_cam)) / 2]
  if self == :teeth { unit.teeth } else { unit.steps }
}

data Entry {
  start: Int = 0,  // Where its key ends in the text, or 0 if it isn't given.
  count: Int = 0,  // How many words follow the key.
  first: Int = 0,  // Where its numbers are kept.
}

// The depths, edges and teeth, then a play for each part, and the offsets, falls, surprises, travel
// and speed.
const most_numbers = 2 * 76 + 32 + part_count + 3 + 3 + 2 + 2

// Stands for a word that isn't the kind of number that its key takes. It's outside every range.
const unreadable = i32.min_value()

type Sheet {
  text: Str,
  entries: [[Entry; slots]; governor + 1] = [[Entry {}; slots]; governor + 1],
  numbers: [i32; most_numbers] = [0; most_numbers],
}

pub fn read_movement(text: Str) -> Movement {
  claim if succeeds { is_uncrowded(result) }

  // A second byte order mark is skipped too, as it is when a text is split into lines.
  var sheet = Sheet { text: text.trim_prefix("\u{feff}").trim_prefix("\u{feff}") }
  sheet.refuse_other_breaks()
  sheet.parse()

  var plays: [Angle; part_count] = [0; part_count]
  for part in Part.all {
    if sheet.find(heading_of(part), :play) is some(at) { plays[Int(part)] = sheet.angle(at) }
  }

  speed = sheet.needed(governor, :speed)
  watch = Movement {
    cams: [sheet.cam(:hour), sheet.cam(:quarter), sheet.cam(:minute)],
    racks: [sheet.rack(:hour), sheet.rack(:quarter), sheet.rack(:minute)],
    plays,
    travel: sheet.angle(sheet.needed(heading_of(:slide), :travel)),
    speed: Speed.of(sheet.angle(speed))
      else fail sheet.mistake(speed, "the speed has to be above 0"),
  }

  for unit in Unit.all {
    tooth = crowded_tooth(watch, unit) else continue
    at = sheet.needed(heading_of(unit.rack_part()), :teeth) + tooth
    fail sheet.mistake(at, crowding_message(tooth))
  }

  watch
}

// The first tooth that could reach its pallet out of turn, or be past it while the rack is at rest.
pub fn crowded_tooth(watch: Movement, unit: Unit) -> Int? {
  claim every slack: Slack {
    if result is none and is_within_play(watch, slack) { are_in_turn(watch, slack, unit) }
  }

  teeth = watch.rack(unit).teeth
  if teeth[0] <= watch.play(unit.hammer(0).part()) { return 0 }
  for tooth in 1..teeth.size {
    (first, second) = (unit.hammer(tooth - 1).part(), unit.hammer(tooth).part())
    clearance = if first == second { 0 } else { watch.play(first) + watch.play(second) }
    if teeth[tooth] - teeth[tooth - 1] <= clearance { return tooth }
  }

  none
}

pub fn crowding_message(tooth: Int) -> Text {
  before = if tooth == 0 { "the rack's rest" } else { "tooth {tooth}" }
  "tooth {tooth + 1} has to be beyond {before}, wherever the hammers sit"
}

// A line ends at LF, CR LF or a lone CR.
fn ends_a_line(byte: u8) -> Bool { byte is '\n' | '\r' }

// Editors don't agree on whether these end a line, and so on whether they end a comment.
fn Sheet.refuse_other_breaks(self) {
  var at = 0
  for char in @text.chars {
    if char is '\u{b}' | '\u{c}' | '\u{85}' | '\u{2028}' | '\u{2029}' {
      name = "U+{Int(char).hex(4).upper_ascii()}"
      fail @mistake_at(at, "{name} isn't allowed, since an editor may show it as a line's end")
    }

    at += char.utf8_size()
  }
}

fn Sheet.parse(edit self) {
  text = @text
  var heading: Heading? = none, open: (Heading, Key)? = none, at = 0, kept = 0
  loop {
    at = next_word(text, at)
    if at == text.size { return }

    if text[at] == '['
        and text[at..end_of_content(text, at)].trim()[1..].strip_suffix("]") is some(title) {
      heading = heading_called(title) else fail @mistake_at(at, "no part is called [{title}]")
      open = none
      at += title.size + 2
      continue
    }

    if text[at].is_letter() {
      under = heading else fail @mistake_at(at, "expected a heading, such as [slide]")
      word = word_at(text, at)
      key = @new_key(under, word, at)
      at += word.size
      @entries[under][key.slot] = Entry { start: at, first: kept }
      kept += key.count(under)
      open = (under, key)
    }

    (under, key) = open else fail @mistake_at(at, "expected a [heading], or a name and its numbers")
    edit entry = @entries[under][key.slot]
    at = read_line(text, at, key, edit entry.count, edit @numbers[entry.first..kept])
  }
}

fn heading_called(title: Str) -> Heading? {
  for heading in 0..=governor {
    if label(heading) == title { return heading }
  }

  none
}

fn Sheet.new_key(self, heading: Heading, word: Str, at: Int) -> Key {
  if Key.from_name(word) is some(key) and key.is_under(heading) {
    if @entries[heading][key.slot].start == 0 { return key }
    fail @mistake_at(at, "[{label(heading)}] {word} is given twice")
  }

  keys = Key.all.filter(key => key.is_under(heading)).map(key => key.name).join(", ")
  fail @mistake_at(at, "[{label(heading)}] takes {keys}, and not {word}")
}

// Counts the words in the rest of a line, and keeps those that there's room for. Returns its end.
fn read_line(text: Str, start: Int, key: Key, edit count: Int, edit numbers: [i32]) -> Int {
  var at = start
  while at < text.size and not ends_a_line(text[at]) and text[at] != '#' {
    if text[at].is_space() {
      at += 1
      continue
    }

    var (number, end) = angle.scan_degrees(text, at)
    if key == :fall or (end < text.size and not ends_a_word(text[end])) {
      word = word_at(text, at)
      number = if key == :fall { read_fall(word) } else { angle.read_degrees(word) }
      end = at + word.size
    }

    if count < numbers.size {
      numbers[count] = if number is some(it) { i32(it) } else { unreadable }
    }

    count += 1
    at = end
  }

  at
}

fn read_fall(word: Str) -> Fall? { Fall.of(try word.to_int()) }

fn ends_a_word(byte: u8) -> Bool { byte.is_space() or byte == '#' }

fn word_at(text: Str, start: Int) -> Str {
  var end = start
  while end < text.size and not ends_a_word(text[end]) { end += 1 }
  text[start..end]
}

// Skips spaces, the ends of lines and comments.
fn next_word(text: Str, start: Int) -> Int {
  var at = start
  while at < text.size and ends_a_word(text[at]) {
    at = if text[at] == '#' { end_of_line(text, at) } else { at + 1 }
  }

  at
}

fn end_of_line(text: Str, start: Int) -> Int {
  var at = start
  while at < text.size and not ends_a_line(text[at]) { at += 1 }
  at
}

// Where a line ends, or its comment starts.
fn end_of_content(text: Str, start: Int) -> Int {
  var at = start
  while at < text.size and not ends_a_line(text[at]) and text[at] != '#' { at += 1 }
  at
}

// Where an entry's first number is kept, if it's given. It has to have the right count of them.
fn Sheet.find(self, heading: Heading, key: Key) -> Int? {
  entry = @entries[heading][key.slot]
  if entry.start == 0 { return none }
  if entry.count == key.count(heading) { return entry.first }

  needs = key.count(heading).with_noun("number", "numbers")
  fail @mistake_at(
    entry.start,
    "[{label(heading)}] {key.name} needs {needs}, and has {entry.count}",
  )
}

fn Sheet.needed(self, heading: Heading, key: Key) -> Int {
  @find(heading, key)
    else fail Mistake { line: none, message: "[{label(heading)}] {key.name} is missing" }
}

fn Sheet.cam(self, unit: Unit) -> Cam {
  heading = heading_of(unit.cam_part())
  depths = @needed(heading, :depths)
  var steps = List.filled_by(unit.steps, index => Step { depth: @angle(depths + index), edge: 0 })
  if @find(heading, :edges) is some(edges) {
    for index, edit step in steps { step.edge = @edge(edges + index, unit) }
  }

  offset = if @find(heading, :offset) is some(at) { @shift(at) } else { 0 }
  surprise = if @find(heading, :surprise) is some(at) { @surprise(at, unit) } else { 0 }
  Cam { unit, steps, offset, surprise }
}

fn Sheet.rack(self, unit: Unit) -> Rack {
  heading = heading_of(unit.rack_part())
  teeth = @needed(heading, :teeth)
  Rack {
    teeth: List.filled_by(unit.teeth, index => @angle(teeth + index)),
    fall: if @find(heading, :fall) is some(at) { @fall(at) } else { 0 },
  }
}

fn Sheet.angle(self, at: Int) -> Angle {
  Angle.of(@numbers[at]) else fail @bad_word(at, "an angle from 0 to 360, with up to four places")
}

fn Sheet.shift(self, at: Int) -> Shift {
  Shift.of(@numbers[at])
    else fail @bad_word(at, "an angle from -360 to 360, with up to four places")
}

fn Sheet.edge(self, at: Int, unit: Unit) -> Shift {
  edge = @shift(at)
  if is_within_half_a_step(unit, edge) { return edge }
  fail @mistake(
    at,
    "an edge has to be less than half a step out, which is {degrees(unit.width / 2)}",
  )
}

fn Sheet.surprise(self, at: Int, unit: Unit) -> Angle {
  if Angle.of(@numbers[at]) is some(surprise) and is_within_half_a_step(unit, surprise) {
    return surprise
  }

  half_step = degrees(unit.width / 2)
  fail @bad_word(at, "a surprise of 0 or more and less than {half_step}, with up to four places")
}

fn Sheet.fall(self, at: Int) -> Fall {
  Fall.of(@numbers[at]) else fail @bad_word(at, "a whole number of milliseconds, up to an hour")
}

fn Sheet.bad_word(self, at: Int, expected: Str) -> Mistake {
  @mistake(at, "{word_at(@text, @position_of(at))} isn't {expected}")
}

fn Sheet.mistake(self, at: Int, message: Str) -> Mistake { @mistake_at(@position_of(at), message) }

// Where in the text a kept number was written. Its entry is the last to be kept at or before it.
fn Sheet.position_of(self, at: Int) -> Int {
  var owner = Entry {}
  for under_heading in @entries {
    for entry in under_heading {
      if entry.start > owner.start and entry.first <= at { owner = entry }
    }
  }

  var position = next_word(@text, owner.start)
  for _ in owner.first..at {
    position = next_word(@text, position + word_at(@text, position).size)
  }

  position
}

fn Sheet.mistake_at(self, position: Int, message: Str) -> Mistake {
  before = @text[..position]
  Mistake { line: 1 + before.bytes.count(ends_a_line) - before.count("\r\n"), message }
}
