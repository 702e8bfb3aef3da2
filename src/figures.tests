import ./angle { Shift }

fn written(write: fn(edit Text)) -> Text {
  var out = ""
  write(edit out)
  out
}

fn time_text(time: Time) -> Text { written((edit out) => add_time(edit out, time)) }

expect written((edit out) => add_seconds(edit out, 1_200_050)) == "1,200.050 s"
expect time_text(dial.time_at(-1)) == "11:59:59.999"
expect time_text(61_002) == "12:01:01.002"

test "a time reads back as it's printed" (time: Time) {
  expect dial.read_time(time_text(time)) == time
}

test "counts and angles are written as the library writes them" (count: Size, ticks: Shift) {
  expect written((edit out) => add_counted(edit out, count, "hour")) == count.with_noun("hour")
  expect written((edit out) => add_degrees(edit out, ticks)) == angle.degrees(ticks)
}

test "a figure's size is known before it's written" (time: Time, ms: Size) {
  expect time_size(time) == time_text(time).size
  expect seconds_size(ms) == written((edit out) => add_seconds(edit out, ms)).size
  expect digit_count(ms) == "{ms}".size
}
