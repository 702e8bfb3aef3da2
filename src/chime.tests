import random
import ./plain
import ./samples { all_kinds_at_random, altered, at, perfect, pull_near_a_turn }

// The chime as it sounds, with L for the low gong and h for the high one.
fn sound(watch: Movement, pull: Pull) -> Text {
  blows(watch, pull).map(blow => if blow.hammer == :low { "L" } else { "h" }).join("")
}

fn leaning(time: Str, part: Part, shift: Shift) -> Pull {
  var pull = Pull { time: at(time) }
  pull.slack.set(part, shift)
  pull
}

test "a perfect movement strikes the time shown, at every second of twelve hours" {
  watch = each(
    perfect(),
    altered([
      ("[quarter-cam]", "[quarter-cam]\nsurprise 44.9999"),
      ("[minute-cam]", "[minute-cam]\nsurprise 2.9999"),
    ]),
  )
  for seconds in 0..43_200 {
    (hours, minutes) = (seconds / 3600, seconds / 60 % 60)
    expected = "L".repeat(if hours == 0 { 12 } else { hours })
      + "hL".repeat(minutes / 15)
      + "h".repeat(minutes % 15)
    expect sound(watch, Pull { time: seconds * 1000 }) == expected
  }
}

test "what counts is when the racks land, and not when the slide is pulled" {
  expect sound(perfect(), Pull { time: at("12:59:59.959") }) == "LLLLLLLLLLLLhLhLhLhhhhhhhhhhhhhh"
  expect sound(perfect(), Pull { time: at("12:59:59.960") }) == "L"
}

test "an incomplete pull strikes nothing" (time: Time) {
  expect sound(perfect(), Pull { time, percent: each(0, 50, 99) }) == ""
}

test "a slide that can't reach the deepest step leaves twelve silent, and never short" {
  expect sound(altered([("travel 65", "travel 62.5")]), Pull { time: 0 }) == "L".repeat(12)
  watch = altered([("travel 65", "travel 62.4999")])
  expect sound(watch, Pull { time: at("12:20") }) == ""
  expect sound(watch, Pull { time: at("11:00") }) == "L".repeat(11)
}

test "the racks are gathered in turn, at the governor's speed" {
  watch = perfect()
  struck = blows(watch, Pull { time: at("2:17") })
  expect struck.map(blow => time_to_gather(watch, blow.gathered))
    == [250, 750, 1500, 1750, 2350, 2750]
}

test "each part's slack moves the chime its own way" {
  watch = perfect()
  expect sound(watch, leaning("1:02", :minute_rack, 19_999)) == "Lhh"
  expect sound(watch, leaning("1:02", :minute_rack, 20_000)) == "Lhhh"
  expect sound(watch, leaning("1:02", :high_hammer, 20_001)) == "Lh"
  expect sound(watch, leaning("1:02", :minute_cam, 41)) == "Lh"
  expect sound(watch, leaning("2:00", :hour_cam, 41)) == "L"
  expect sound(watch, leaning("1:15", :quarter_rack, -25_001)) == "LL"
  expect sound(watch, leaning("12:00", :slide, -25_001)) == ""
}

fn steps_at(watch: Movement, shown: Str) -> [Int; 3] {
  steps_landed(watch, Pull { time: dial.time_at(at(shown) - watch.longest_fall()) })
}

test "a piece takes its rack from just its surprise before the zero step, and moves with its cam" {
  watch = altered([("[quarter-cam]", "[quarter-cam]\noffset 0.3\nsurprise 0.2")])
  expect steps_at(watch, "2:00:00.999")[1] == 3 and steps_at(watch, "2:00:01")[1] == 0
  expect steps_landed(watch, leaning("2:00:00.96", :quarter_cam, 1))[1] == 3
  expect steps_at(watch, "2:15:02.999")[1] == 0
}

test "one piece puts the next out, even if its rack lands last" {
  watch = altered([
    ("offset 0", "offset -0.1"),
    ("fall 40", "fall 50"),
    ("[quarter-cam]", "[quarter-cam]\nsurprise 0.2"),
    ("[minute-cam]", "[minute-cam]\nsurprise 0.2"),
  ])

  expect steps_at(watch, "11:59:58.999") == [10, 3, 59]
  expect steps_at(watch, "11:59:59") == [11, 0, 0]
}

test "of two hours or quarters that are equally near, the later puts a piece out" {
  hours = altered([("[quarter-cam]", "[quarter-cam]\noffset -179\nsurprise 2")])
  expect steps_at(hours, "2:29:59.999")[1] == 0 and steps_at(hours, "2:30")[1] == 3
  quarters = altered([("[minute-cam]", "[minute-cam]\noffset -44\nsurprise 2")])
  expect steps_at(quarters, "2:07:29.999")[2] == 15 and steps_at(quarters, "2:07:30")[2] == 14
}

test "a piece that's wider than the step before it hides just that step" {
  edges = "0 ".repeat(14) + "2.5 -2.5" + " 0".repeat(44)
  watch = altered([("[minute-cam]", "[minute-cam]\noffset 6\nedges {edges}\nsurprise 2")])
  expect steps_at(watch, "2:15:24.999")[2] == 13 and steps_at(watch, "2:15:25")[2] == 15
}

test "the racks land where the plain rules put them" (seed: u32) {
  var rng = random.new(seed)
  for watch in all_kinds_at_random(edit rng) {
    for _ in 0..100 {
      pull = pull_near_a_turn(watch, edit rng)
      expect steps_landed(watch, pull)[..] == plain.steps_landed(watch, pull)
    }
  }
}
