import ./chime { Pull }
import ./samples { altered, at, perfect }

fn drawn(watch: Movement, pull: Pull) -> Text {
  var out = ""
  draw(edit out, watch, chime.blows(watch, pull))
  out
}

test "each blow is a bar in its hammer's lane, and a long chime runs on" {
  expect drawn(perfect(), Pull { time: at("5:17") }) == """
    high  ............................................................|................|..
    low   .....|.........|.........|.........|.........|...................|..............
          0 s                 1 s                 2 s                 3 s
    high  .....|
    low   ......
          4 s

    """
}

test "blows that share a column aren't hidden" {
  watch = altered([("teeth 5 10", "teeth 9.99 10")])
  expect drawn(watch, Pull { time: at("2:00") }) == "high  ......\nlow   .....#\n      0 s\n"
}

test "silence draws nothing" { expect drawn(perfect(), Pull { time: 0, percent: 10 }) == "" }

expect [319, 320, 640, 1600, 15_999, 16_000].map(time => scale_for(time)) == [1, 2, 5, 10, 50, 100]
