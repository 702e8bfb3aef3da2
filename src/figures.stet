// Writes numbers, times and angles straight onto the end of a report, with no text made for each.
import ./angle { degree }
import ./dial { Time, hour, minute, second }

fn digit(number: Int) -> Ascii { '0' + u8(number % 10) }

// Such as "43,200".
pub fn add_count(edit out: Text, count: Int) {
  require count >= 0

  if count >= 1000 {
    add_count(edit out, count / 1000)
    out.push(',')
  }

  if count >= 100 { out.push(digit(count / 100)) }
  if count >= 10 { out.push(digit(count / 10)) }
  out.push(digit(count))
}

// Such as "1 hour" or "2 hours".
pub fn add_counted(edit out: Text, count: Int, noun: Str) {
  add_count(edit out, count)
  out.add(" {noun}")
  if count != 1 { out.push('s') }
}

// Such as "3:07".
pub fn add_minute(edit out: Text, time: Time) {
  add_count(edit out, if time < hour { 12 } else { time / hour })
  minutes = time / minute % 60
  text: [Ascii; 3] = [':', digit(minutes / 10), digit(minutes)]
  out.add(text.as_str())
}

// Such as "3:07:59.250".
pub fn add_time(edit out: Text, time: Time) {
  add_minute(edit out, time)
  ms = time % minute
  text: [Ascii; 7] = [
    ':',
    digit(ms / 10_000),
    digit(ms / 1000),
    '.',
    digit(ms / 100),
    digit(ms / 10),
    digit(ms),
  ]
  out.add(text.as_str())
}

// A length of time, such as "1,200.050 s".
pub fn add_seconds(edit out: Text, ms: Int) {
  require ms >= 0

  add_count(edit out, ms / second)
  text: [Ascii; 6] = ['.', digit(ms / 100), digit(ms / 10), digit(ms), ' ', 's']
  out.add(text.as_str())
}

// Such as "-1.25".
pub fn add_degrees(edit out: Text, ticks: Int) {
  if ticks < 0 { out.push('-') }
  out.add_int(ticks.abs() / degree)

  var rest = ticks.abs() % degree
  if rest != 0 { out.push('.') }
  while rest != 0 {
    out.push(digit(rest / (degree / 10)))
    rest = rest * 10 % degree
  }
}

pub fn add_spaces(edit out: Text, count: Int) {
  for _ in 0..count { out.push(' ') }
}

pub fn digit_count(number: Int) -> Int {
  require number >= 0

  var count = 1, rest = number
  while rest >= 10 { (count, rest) = (count + 1, rest / 10) }
  count
}

// How many characters add_time writes.
pub fn time_size(time: Time) -> Int {
  if hour <= time < 10 * hour { "1:00:00.000".size } else { "10:00:00.000".size }
}

// How many characters add_seconds writes.
pub fn seconds_size(ms: Int) -> Int {
  digits = digit_count(ms / second)
  digits + (digits - 1) / 3 + ".000 s".size
}
