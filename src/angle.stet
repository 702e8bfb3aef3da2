// Angles are whole numbers of ticks. A tick is 0.0001 degrees, which is just what the cannon pinion
// that carries the minute hand turns in a millisecond. So a time in milliseconds is also that
// pinion's angle, and nothing is rounded between the two.

pub const degree = 10_000
pub const turn = 360 * degree

pub type Angle = Int where 0 <= it <= turn

// How far something is from where it should be, either way.
pub type Shift = Int where -turn <= it <= turn

type Degrees = Decimal(4)

// Reads degrees, such as "-1.25". Returns none for more than a turn, or a part of a tick.
pub fn read_degrees(text: Str) -> Shift? {
  if scan_degrees(text, 0) is (some(ticks), end) and end == text.size { return ticks }
  read_any_degrees(text)
}

pub fn read_any_degrees(text: Str) -> Shift? { Shift.of((try Degrees.read(text)).units) }

// Reads as much as is in the usual form, which is up to three digits and up to four places. Returns
// the angle, if that much is one, and where it ends.
pub inline fn scan_degrees(text: [u8], start: Int) -> (Shift?, Int) {
  is_negative = text.get(start) == '-'
  first = start + Int(is_negative)
  var at = first, ticks = 0
  while at < min(first + 3, text.size) and text[at].is_digit() {
    ticks = ticks * 10 + Int(text[at] - '0') * degree
    at += 1
  }

  if at == first { return (none, start) }
  if text.get(at) == '.' {
    at += 1
    for place in [1000, 100, 10, 1] {
      if at == text.size or not text[at].is_digit() { break }
      ticks += Int(text[at] - '0') * place
      at += 1
    }
  }

  (Shift.of(if is_negative { -ticks } else { ticks }), at)
}

pub fn degrees(ticks: Int) -> Text { Degrees.units(ticks).text().without_trailing_zeros() }

expect read_degrees("-1.25") == -12_500
expect read_degrees("+360") == 3_600_000
expect degrees(100_000) == "10"

test "an angle is never rounded or wrapped" {
  expect read_degrees(each("0.00005", "360.0001", "-361", "1,5", "", "nan")) is none
}

test "the usual form is read as any other is" {
  sign = each("", "-", "+")
  whole = each("", "0", "7", "059", "360", "361", "0360", "1e")
  text = sign + whole + each("", ".", ".5", ".0001", ".12340", ".12345", ".5e1", "-", "..")
  expect read_degrees(text) == read_any_degrees(text)
}

test "an angle reads back as it's printed" (ticks: Shift) {
  expect read_degrees(degrees(ticks)) == ticks
}
