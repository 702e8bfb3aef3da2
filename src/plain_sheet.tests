// The plain reader of a sheet, for the tests to compare with. It makes a text for every word.
import ./angle { Angle, Shift, degrees }
import ./movement {
  Cam, Fall, Movement, Part, Rack, Speed, Step, Unit, is_within_half_a_step, part_count,
}
import ./sheet { Mistake }

// A number as it was written.
type Word { line: Int, text: Text }

type Entry { name: Text, line: Int, words: List<Word> }

// The entries go by names such as "[slide] travel".
type Sheet { entries: Map<Text, Entry> }

pub fn read_movement(text: Str) -> Movement {
  sheet = Sheet.parse(text)
  var plays: [Angle; part_count] = [0; part_count]
  for part in Part.all {
    if sheet.find(part.label, "play") is some(entry) { plays[Int(part)] = entry.only().angle() }
  }

  speed = sheet.needed("governor", "speed").only()
  watch = Movement {
    cams: [sheet.cam(:hour), sheet.cam(:quarter), sheet.cam(:minute)],
    racks: [sheet.rack(:hour), sheet.rack(:quarter), sheet.rack(:minute)],
    plays,
    travel: sheet.needed("slide", "travel").only().angle(),
    speed: Speed.of(speed.angle()) else fail speed.mistake("the speed has to be above 0"),
  }

  for unit in Unit.all {
    tooth = crowded_tooth(watch, unit) else continue
    word = sheet.needed(unit.rack_part().label, "teeth").words[tooth]
    before = if tooth == 0 { "the rack's rest" } else { "tooth {tooth}" }
    fail word.mistake("tooth {tooth + 1} has to be beyond {before}, wherever the hammers sit")
  }

  watch
}

// The first tooth that could reach its pallet out of turn, or be past it while the rack is at rest.
fn crowded_tooth(watch: Movement, unit: Unit) -> Int? {
  teeth = watch.rack(unit).teeth
  if teeth[0] <= watch.play(unit.hammer(0).part()) { return 0 }
  for tooth in 1..teeth.size {
    (first, second) = (unit.hammer(tooth - 1).part(), unit.hammer(tooth).part())
    clearance = if first == second { 0 } else { watch.play(first) + watch.play(second) }
    if teeth[tooth] - teeth[tooth - 1] <= clearance { return tooth }
  }

  none
}

// What may be written under a heading, or none if there's no such heading.
fn keys_under(heading: Str) -> List<Text>? {
  if heading == "governor" { return ["speed"] }
  part = try Part.all.first_where(each => each.label == heading)
  match part {
    :slide => ["travel", "play"]
    :hour_cam => ["depths", "edges", "offset", "play"]
    :quarter_cam | :minute_cam => ["depths", "edges", "offset", "play", "surprise"]
    :hour_rack | :quarter_rack | :minute_rack => ["teeth", "fall", "play"]
    :low_hammer | :high_hammer => ["play"]
  }
}

fn Sheet.parse(text: Str) -> Sheet {
  unified = text.trim_prefix("\u{feff}").replace("\r\n", "\n").replace("\r", "\n")
  for index, whole_line in unified.lines() {
    for char in whole_line.chars {
      if Int(char) is 0xB | 0xC | 0x85 | 0x2028 | 0x2029 {
        name = "U+{Int(char).hex(4).upper_ascii()}"
        message = "{name} isn't allowed, since an editor may show it as a line's end"
        fail Mistake { line: index + 1, message }
      }
    }
  }

  var entries = Map<Text, Entry>(), heading = "", name = ""
  for index, whole_line in unified.lines() {
    line = index + 1
    content = whole_line.cut('#').0.trim()
    if content.is_empty() { continue }

    if content.strip_prefix("[")?.strip_suffix("]") is some(title) {
      if keys_under(title) is none {
        fail Mistake { line, message: "no part is called {content}" }
      }

      (heading, name) = (title, "")
      continue
    }

    var words = content.words().map(word => Word { line, text: word })
    if content[0].is_letter() {
      key = words.remove(0).text
      keys = keys_under(heading)
        else fail Mistake { line, message: "expected a heading, such as [slide]" }
      if not keys.has(key) {
        fail Mistake { line, message: "[{heading}] takes {keys.join(", ")}, and not {key}" }
      }

      name = "[{heading}] {key}"
      if entries.has(name) { fail Mistake { line, message: "{name} is given twice" } }
      entries[name] = Entry { name, line, words: [] }
    }

    edit entry = entries.get(name)
      else fail Mistake { line, message: "expected a [heading], or a name and its numbers" }
    entry.words.append(words)
  }

  Sheet { entries }
}

fn Sheet.find(self, heading: Str, key: Str) -> read Entry? { @entries.get("[{heading}] {key}") }

fn Sheet.needed(self, heading: Str, key: Str) -> read Entry {
  @find(heading, key) else fail Mistake { line: none, message: "[{heading}] {key} is missing" }
}

fn Sheet.cam(self, unit: Unit) -> Cam {
  heading = unit.cam_part().label
  depths = @needed(heading, "depths").exactly(unit.steps)
  var steps = depths.map(word => Step { depth: word.angle(), edge: 0 })
  if @find(heading, "edges") is some(edges) {
    for index, word in edges.exactly(unit.steps) { steps[index].edge = word.edge(unit) }
  }

  offset = if @find(heading, "offset") is some(entry) { entry.only().shift() } else { 0 }
  surprise = if @find(heading, "surprise") is some(entry) { entry.only().surprise(unit) } else { 0 }
  Cam { unit, steps, offset, surprise }
}

fn Sheet.rack(self, unit: Unit) -> Rack {
  heading = unit.rack_part().label
  Rack {
    teeth: @needed(heading, "teeth").exactly(unit.teeth).map(word => word.angle()),
    fall: if @find(heading, "fall") is some(entry) { entry.only().fall() } else { 0 },
  }
}

fn Entry.exactly(self, count: Int) -> [Word] {
  if @words.size != count {
    message = "{@name} needs {count.with_noun("number", "numbers")}, and has {@words.size}"
    fail Mistake { line: @line, message }
  }

  @words
}

fn Entry.only(self) -> read Word { @exactly(1)[0] }

fn Word.mistake(self, message: Str) -> Mistake { Mistake { line: @line, message } }

fn Word.angle(self) -> Angle {
  if angle.read_any_degrees(@text) is some(ticks) and ticks >= 0 { return ticks }
  fail @mistake("{@text} isn't an angle from 0 to 360, with up to four places")
}

fn Word.shift(self) -> Shift {
  angle.read_any_degrees(@text)
    else fail @mistake("{@text} isn't an angle from -360 to 360, with up to four places")
}

fn Word.edge(self, unit: Unit) -> Shift {
  edge = @shift()
  if is_within_half_a_step(unit, edge) { return edge }
  fail @mistake("an edge has to be less than half a step out, which is {degrees(unit.width / 2)}")
}

fn Word.surprise(self, unit: Unit) -> Angle {
  limit = if unit == :quarter { 45 } else { 3 }
  if angle.read_any_degrees(@text) is some(ticks) and 0 <= ticks < limit * angle.degree {
    return ticks
  }

  fail @mistake(
    "{@text} isn't a surprise of 0 or more and less than {limit}, with up to four places"
  )
}

fn Word.fall(self) -> Fall {
  if @text.to_int() is some(number) and Fall.of(number) is some(fall) { return fall }
  fail @mistake("{@text} isn't a whole number of milliseconds, up to an hour")
}
