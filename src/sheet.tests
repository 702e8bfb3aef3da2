import random
import ./plain_sheet
import ./samples {
  altered, altered_text, movements_at_random, perfect, perfect_text, sheet_text, with_pieces,
  worn_at_random,
}

fn refusal(from: Str, to: Str) -> Text {
  _ = read_movement(altered_text([(from, to)])) catch mistake {
    return if mistake.line is some(line) { "{line}: {mistake.message}" } else { mistake.message }
  }

  "accepted"
}

test "each number goes to its own part" {
  watch = altered([
    ("depths 2 9 16.5 24", "depths 2 9 16.5 24\nedges 0 -0.5\n+0.0001 0\noffset -3"),
    ("[minute-rack]", "[minute-rack]\nplay 0.25"),
    ("fall 40", "fall 7"),
  ])
  expect watch.travel == 650_000 and watch.speed == 100_000
  expect watch.cam(:quarter).steps.map(step => (step.depth, step.edge))
    == [(20_000, 0), (90_000, -5000), (165_000, 1), (240_000, 0)]
  expect watch.cams.map(cam => cam.offset) == [0, -30_000, 0]
  expect watch.cam(:minute).steps[59].depth == 580_000
  expect watch.racks.map(rack => (rack.teeth[1], rack.fall))
    == [(100_000, 7), (65_000, 40), (80_000, 40)]
  expect Part.all.all(part => watch.play(part) == if part == :minute_rack { 2500 } else { 0 })
}

test "any movement reads back just as it was entered" (seed: u32) {
  var rng = random.new(seed)
  for watch in movements_at_random(edit rng) {
    for entered in [copy watch, with_pieces(watch, edit rng)] {
      expect read_movement(sheet_text(entered)) == entered
    }
  }
}

test "a sheet that was saved on Windows reads the same" {
  expect read_movement("\u{feff}" + perfect_text().replace("\n", "\r\n")) == perfect()
}

// A sheet's lines, with a comment after some and on a line of its own before others.
fn commented_lines(text: Str, edit rng: random.Rng) -> List<Text> {
  var lines = List<Text>()
  for line in text.lines() {
    if rng.chance(0.3) { lines.push("# note") }
    lines.push(if rng.chance(0.3) { "{line}# play 1" } else { copy line })
  }

  lines
}

fn with_any_endings(lines: [Text], edit rng: random.Rng) -> Text {
  var text = ""
  for line in lines {
    // An LF straight after a CR would make one ending of the two.
    endings = if line.is_empty() and text.ends_with("\r") { 2 } else { 3 }
    text.add(line + ["\r", "\r\n", "\n"][rng.below(endings)])
  }

  text
}

test "each line that an editor shows is read and counted, however it ends" (seed: u32) {
  var rng = random.new(seed)
  watch = with_pieces(worn_at_random(edit rng), edit rng)
  var lines = commented_lines(sheet_text(watch), edit rng)
  expect read_movement(with_any_endings(lines, edit rng)) == watch

  at = rng.below(lines.size + 1)
  lines.insert(at, "[gong]")
  expected = Mistake { line: at + 1, message: "no part is called [gong]" }
  expect mistake_in(with_any_endings(lines, edit rng)) == expected
}

test "any other break of a line is refused wherever it is, before any other mistake" (seed: u32) {
  var rng = random.new(seed)
  var lines = commented_lines(perfect_text(), edit rng)
  if rng.chance(0.5) { lines.insert(0, "[gong]") }
  at = rng.below(lines.size)
  column = rng.below(lines[at].size + 1)
  lines[at].insert(column, each("\u{b}", "\u{c}", "\u{85}", "\u{2028}", "\u{2029}"))
  expect mistake_in(with_any_endings(lines, edit rng)) is some(mistake)
    and mistake.line == at + 1
    and mistake.message.starts_with("U+")
}

fn mistake_in(text: Str) -> Mistake? {
  _ = read_movement(text) catch mistake { return mistake }
  none
}

test "a mistake in the form is refused, with its line" {
  expect refusal("[slide]", "[slid]") == "7: no part is called [slid]"
  expect refusal("[slide]", "") == "8: expected a heading, such as [slide]"
  expect refusal("travel 65", "65") == "8: expected a [heading], or a name and its numbers"
  expect refusal("speed 10", "10") == "12: expected a [heading], or a name and its numbers"
  expect refusal("travel 65", "travle 65") == "8: [slide] takes travel, play, and not travle"
  expect refusal("play 0", "travel 1") == "9: [slide] travel is given twice"
  expect refusal("travel 65", "") == "[slide] travel is missing"
  expect refusal("travel 65", "travel") == "8: [slide] travel needs 1 number, and has 0"
  expect refusal("16.5 24", "16.5") == "30: [quarter-cam] depths needs 4 numbers, and has 3"
}

test "a number that can't be simulated is refused, with its line" {
  expect refusal("play 0", "play -1")
    == "9: -1 isn't an angle from 0 to 360, with up to four places"
  expect refusal("travel 65", "travel -0.0001")
    == "8: -0.0001 isn't an angle from 0 to 360, with up to four places"
  expect refusal("       2 6", "2 6.00001")
    == "38: 6.00001 isn't an angle from 0 to 360, with up to four places"
  expect refusal("offset 0", "offset 361")
    == "20: 361 isn't an angle from -360 to 360, with up to four places"
  expect refusal("speed 10", "speed 0") == "12: the speed has to be above 0"
  expect refusal("fall 40", "fall 0.5")
    == "26: 0.5 isn't a whole number of milliseconds, up to an hour"
  expect refusal("edges  0", "edges -180")
    == "19: an edge has to be less than half a step out, which is 180"
  expect refusal("edges  0", "edges -179.9999") == "accepted"
}

test "a surprise piece is less than half a step, and not on the hour cam" {
  expect refusal("[quarter-cam]", "[quarter-cam]\nsurprise 44.9999") == "accepted"
  expect refusal("[minute-cam]", "[minute-cam]\nsurprise 2.9999") == "accepted"
  expect refusal("[quarter-cam]", "[quarter-cam]\nsurprise 45")
    == "30: 45 isn't a surprise of 0 or more and less than 45, with up to four places"
  word = each("3", "-0.0001", "0.00001")
  expect refusal("[minute-cam]", "[minute-cam]\nsurprise {word}")
    == "37: {word} isn't a surprise of 0 or more and less than 3, with up to four places"
  expect refusal("[hour-cam]", "[hour-cam]\nsurprise 0")
    == "18: [hour-cam] takes depths, edges, offset, play, and not surprise"
}

test "teeth that could be met out of turn are refused" {
  expect refusal("teeth 5 10", "teeth 5 5")
    == "25: tooth 2 has to be beyond tooth 1, wherever the hammers sit"
  expect refusal("[low-hammer]\nplay 0", "[low-hammer]\nplay 5")
    == "25: tooth 1 has to be beyond the rack's rest, wherever the hammers sit"
  expect refusal("[high-hammer]\nplay 0", "[high-hammer]\nplay 2.5")
    == "33: tooth 2 has to be beyond tooth 1, wherever the hammers sit"
  expect refusal("[high-hammer]\nplay 0", "[high-hammer]\nplay 2.4999") == "accepted"
}

test "a damaged sheet is read or refused, and never panics" (position: u16, noise: Text) {
  text = perfect_text()
  at = Int(position) % text.size
  _ = read_movement("{text[..at]}{noise}{text[at + 1..]}") catch _ { return }
}

fn expect_the_plain_reading(text: Str) {
  expected = plain_sheet.read_movement(text) catch plain {
    _ = read_movement(text) catch mistake {
      expect mistake == plain
      return
    }

    panic("a sheet with a mistake was accepted")
  }

  expect read_movement(text) == expected
}

const scraps: List<Text> = [
  "",
  "",
  "",
  "\n",
  " ",
  "#",
  "\r",
  "\r\n",
  "\t",
  "\u{b}",
  "\u{c}",
  "\u{85}",
  "\u{2028}",
  "\u{2029}",
  "\u{2027}\u{a0}",
  "[",
  "]",
  "-",
  "+",
  ".",
  "e1",
  "0",
  "00",
  "9",
  "é",
  "\u{feff}",
  "\nplay ",
  "\nfall 3",
  "\n[slide]\n",
  "\n[minute-cam]",
  "\n[governor] ",
  "\nedges ",
  "\nsurprise ",
  "\nsurprise 3\n",
  "x",
  "1e-2",
  "360",
  "0000000000000000000000",
]

fn damaged(edit rng: random.Rng) -> Text {
  var text = perfect_text()
  for _ in 0..=rng.below(3) {
    at = [0, text.size, rng.below(text.size)][min(rng.below(20), 2)]
    end = min(at + [0, 0, 1, 3, 20][rng.below(5)], text.size)
    if text.is_boundary(at) and text.is_boundary(end) {
      text.replace_range(at, end, scraps[rng.below(scraps.size)])
    }
  }

  text
}

test "a damaged sheet is read or refused just as the plain reader does it" {
  var rng = random.new(1)
  for _ in 0..3000 { expect_the_plain_reading(damaged(edit rng)) }
}

test "it agrees with the plain reader on generated sheets" (seed: u32, before: Text, after: Text) {
  var rng = random.new(seed)
  expect_the_plain_reading(damaged(edit rng))
  expect_the_plain_reading("{before}{perfect_text()}{after}")
}
