// Angles are whole numbers of ticks. A tick is 0.0001 degrees, which is just what the cannon pinion
// that carries the minute hand turns in a millisecond. So a time in milliseconds is also that
// pinion's angle, and nothing is rounded between the two.

pub const degree = 10_000
pub const turn = 360 * degree

pub type Angle = Int where 0 <= it <= turn

// How far something is from where it should be, either way.
pub type Shift = Int where -turn <= it <= turn

type Degrees = Decimal(4)

// Reads degrees, such as "-1.25". Returns none for more than a turn, or a part of a tick.
pub fn read_degrees(text: Str) -> Shift? {
  degrees = try Degrees.read(text)
  Shift.of(degrees.units)
}

pub fn degrees(ticks: Int) -> Text { Degrees.units(ticks).text().without_trailing_zeros() }

expect read_degrees("-1.25") == -12_500
expect read_degrees("+360") == 3_600_000
expect degrees(100_000) == "10"

test "an angle is never rounded or wrapped" {
  expect read_degrees(each("0.00005", "360.0001", "-361", "1,5", "", "nan")) is none
}

test "an angle reads back as it's printed" (ticks: Shift) {
  expect read_degrees(degrees(ticks)) == ticks
}
