// The time that the hands show, in milliseconds since twelve o'clock.

pub const second = 1000
pub const minute = 60 * second
pub const hour = 60 * minute
pub const twelve_hours = 12 * hour

pub type Time = Int where 0 <= it < twelve_hours

// The hands go round, so any count of milliseconds is a time on the dial.
pub fn time_at(elapsed: Int) -> Time { elapsed.floor_mod(twelve_hours) }

pub fn start_of_minute(time: Time) -> Time { time - time % minute }

// Reads "3:07", "3:07:59" or "3:07:59.25". The hour may be a 24-hour one.
pub fn read_time(text: Str) -> Time? {
  (hours, some(rest)) = text.cut(':') else return none
  (minutes, seconds) = rest.cut(':')
  (whole_seconds, fraction) = (seconds else "00").cut('.')
  digits = fraction else "0"
  if hours.size > 2 or minutes.size != 2 or whole_seconds.size != 2 { return none }
  if not 1 <= digits.size <= 3 { return none }

  h = try read_below(hours, 24)
  m = try read_below(minutes, 60)
  s = try read_below(whole_seconds, 60)
  ms = try read_below(digits.pad_end(3, '0'), second)
  time_at(h * hour + m * minute + s * second + ms)
}

fn read_below(digits: Str, limit: Int) -> Int? {
  claim if result is some(number) { 0 <= number < limit }

  number = try Size.of(try digits.parse_digits(10))
  if number < limit { number } else { none }
}

expect read_time("12:00") == 0
expect read_time("15:07:59.25") == 11_279_250

test "what isn't a time is refused" {
  expect read_time(each("3", "3:7", "24:00", "3:60", "3:07:60", "-3:07", "3:07.5")) is none
  expect read_time(each("3:07:", "3:07:00.", "3:07:00.0001", ":07", "3:07:00:00")) is none
}
