import ./samples { altered, at }

// What's said of the first fault, when the perfect movement is changed.
fn explained(time: Str, from: Str, to: Str) -> (Text, Text) {
  watch = altered([(from, to)])
  pull = Pull { time: at(time) }
  found = fault.faults(watch, pull)[0]
  (blame(found), reason(watch, pull, found))
}

test "a step of the wrong depth is measured against its tooth" {
  expect explained("4:07", "26 30", "26 27.9")
    == (
      "The minute rack, on step 7 of the minute cam, strikes 6 minutes for 7 minutes.",
      "The rack stops 0.1° too soon for tooth 7 to pass its pallet.",
    )
  expect explained("4:20", "2 9 16.5", "2 12 16.5")
    == (
      "The quarter rack, on step 1 of the quarter cam, strikes 1.5 quarters for 1 quarter.",
      "The rack falls so far that tooth 3 passes its pallet, by 0.5°.",
    )
}

test "a wrong step is early or late" {
  expect explained("1:00", "edges  0", "edges 0.5")
    == (
      "The hour rack, on step 12 of the hour cam, strikes 12 hours for 1 hour.",
      "It should be on step 1, which has yet to arrive.",
    )
  expect explained("12:59:59", "edges  0", "edges -0.5").1
    == "It should be on step 12, which has gone by."
  expect explained("2:59:59.9", "fall 40", "fall 100").1
    == "It should be on step 0, which has yet to arrive. It lands 60 ms before the last rack."
}
