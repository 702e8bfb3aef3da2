import ./samples { altered, at, perfect }

// The chime as it sounds, with L for the low gong and h for the high one.
fn sound(watch: Movement, pull: Pull) -> Text {
  blows(watch, pull).map(blow => if blow.hammer == :low { "L" } else { "h" }).join("")
}

fn leaning(time: Str, part: Part, shift: Shift) -> Pull {
  var pull = Pull { time: at(time) }
  pull.slack.set(part, shift)
  pull
}

test "a perfect movement strikes the time shown, at every second of twelve hours" {
  watch = perfect()
  for seconds in 0..43_200 {
    (hours, minutes) = (seconds / 3600, seconds / 60 % 60)
    expected = "L".repeat(if hours == 0 { 12 } else { hours })
      + "hL".repeat(minutes / 15)
      + "h".repeat(minutes % 15)
    expect sound(watch, Pull { time: seconds * 1000 }) == expected
  }
}

test "what counts is when the racks land, and not when the slide is pulled" {
  expect sound(perfect(), Pull { time: at("12:59:59.959") }) == "LLLLLLLLLLLLhLhLhLhhhhhhhhhhhhhh"
  expect sound(perfect(), Pull { time: at("12:59:59.960") }) == "L"
}

test "an incomplete pull strikes nothing" (time: Time) {
  expect sound(perfect(), Pull { time, percent: each(0, 50, 99) }) == ""
}

test "a slide that can't reach the deepest step leaves twelve silent, and never short" {
  expect sound(altered([("travel 65", "travel 62.5")]), Pull { time: 0 }) == "L".repeat(12)
  watch = altered([("travel 65", "travel 62.4999")])
  expect sound(watch, Pull { time: at("12:20") }) == ""
  expect sound(watch, Pull { time: at("11:00") }) == "L".repeat(11)
}

test "the racks are gathered in turn, at the governor's speed" {
  watch = perfect()
  struck = blows(watch, Pull { time: at("2:17") })
  expect struck.map(blow => time_to_gather(watch, blow.gathered))
    == [250, 750, 1500, 1750, 2350, 2750]
}

test "each part's slack moves the chime its own way" {
  watch = perfect()
  expect sound(watch, leaning("1:02", :minute_rack, 19_999)) == "Lhh"
  expect sound(watch, leaning("1:02", :minute_rack, 20_000)) == "Lhhh"
  expect sound(watch, leaning("1:02", :high_hammer, 20_001)) == "Lh"
  expect sound(watch, leaning("1:02", :minute_cam, 41)) == "Lh"
  expect sound(watch, leaning("2:00", :hour_cam, 41)) == "L"
  expect sound(watch, leaning("1:15", :quarter_rack, -25_001)) == "LL"
  expect sound(watch, leaning("12:00", :slide, -25_001)) == ""
}
