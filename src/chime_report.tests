import random
import ./plain_chime_report
import ./samples {
  all_kinds_at_random, altered, at, grace_at_random, perfect, pull_near_a_turn, slack_at_random,
  wild_at_random, with_pieces, worn_at_random,
}
import ./angle

// What's said of the first fault, when the perfect movement is changed.
fn explained(time: Str, from: Str, to: Str) -> (Text, Text) {
  watch = altered([(from, to)])
  pull = Pull { time: at(time) }
  found = fault.faults(watch, pull, 0)[0]
  var blame = "", reason = ""
  add_blame(edit blame, found)
  add_reason(edit reason, watch, pull, 0, found)
  (blame, reason)
}

test "a step of the wrong depth is measured against its tooth" {
  expect explained("4:07", "26 30", "26 27.9")
    == (
      "The minute rack, on step 7 of the minute cam, strikes 6 minutes for 7 minutes.",
      "The rack stops 0.1° too soon for tooth 7 to pass its pallet.",
    )
  expect explained("4:20", "2 9 16.5", "2 12 16.5")
    == (
      "The quarter rack, on step 1 of the quarter cam, strikes 1.5 quarters for 1 quarter.",
      "The rack falls so far that tooth 3 passes its pallet, by 0.5°.",
    )
}

test "a wrong step is early or late" {
  expect explained("1:00", "edges  0", "edges 0.5")
    == (
      "The hour rack, on step 12 of the hour cam, strikes 12 hours for 1 hour.",
      "It should be on step 1, which has yet to arrive.",
    )
  expect explained("12:59:59", "edges  0", "edges -0.5").1
    == "It should be on step 12, which has gone by."
  expect explained("2:59:59.9", "fall 40", "fall 100").1
    == "It should be on step 0, which has yet to arrive. It lands 60 ms before the last rack."
}

test "a rack that its piece takes from the step that's due says so, and if it landed first" {
  watch = altered([
    ("edges  0", "edges -0.1"),
    ("fall 40", "fall 100"),
    ("[quarter-cam]", "[quarter-cam]\nsurprise 0.5"),
  ])

  pull = Pull { time: at("12:59:59.4") }
  var reason = ""
  add_reason(edit reason, watch, pull, 0, fault.faults(watch, pull, 0)[1])
  expect reason
    == "It should be on step 3, but lands on its surprise piece. It lands 60 ms before the last rack."
}

test "a quarter cam that's more than a step early isn't called late" {
  expect explained("12:14", "[quarter-cam]", "[quarter-cam]\noffset -100").1
    == "It should be on step 0, which has gone by."
}

test "the minute that's due is late if it's up to seven steps ahead, and otherwise early" {
  (offset, reason) = each(
    ("42", "It should be on step 0, which has yet to arrive."),
    ("48", "It should be on step 45, which has gone by."),
    ("-42", "It should be on step 0, which has gone by."),
    ("-48", "It should be on step 15, which has yet to arrive."),
  )
  expect explained("1:00:30", "[minute-cam]", "[minute-cam]\noffset {offset}").1 == reason
}

// That's up to half a turn, or for the minute cam, seven steps.
test "a cam that's late is called late, and one that's early is called early" {
  var rng = random.new(each(0..300)), watch = perfect()
  (unit, sign) = (each(Unit.all), each(-1, 1))

  // Some of it is the cam's offset, and some its slack.
  most = if unit == :minute { 7 * dial.minute } else { angle.turn / 2 - 1 }
  out_by = sign * rng.between(1, most)
  var pull = Pull { time: rng.below(dial.twelve_hours) }
  pull.slack.set(unit.cam_part(), rng.between(-angle.turn / 2, angle.turn / 2))
  watch.cams[Int(unit)].offset = out_by - pull.slack.of(unit.cam_part())

  for found in fault.faults(watch, pull, 0) {
    var reason = ""
    add_reason(edit reason, watch, pull, 0, found)
    expect reason.ends_with(if sign > 0 { "has yet to arrive." } else { "has gone by." })
  }
}

// The same cam, but that its steps' numbers start so many arms further on.
fn renumbered(watch: Movement, arms: Int) -> Movement {
  var other = watch
  cam = watch.cam(:minute)
  other.cams[Int(Unit.minute)] = movement.Cam {
    ..cam,
    steps: List.filled_by(60, step => cam.steps[(step + 15 * arms) % 60]),
    offset: (cam.offset + arms * angle.turn / 4) % angle.turn,
  }

  other
}

test "which arm of the minute cam is measured first changes only the steps' numbers" (seed: u32) {
  var rng = random.new(seed)
  arms = each(1..4)
  for watch in all_kinds_at_random(edit rng) {
    other = renumbered(watch, arms)
    for _ in 0..20 {
      (pull, grace) = (pull_near_a_turn(watch, edit rng), grace_at_random(edit rng))
      found = fault.fault_of(other, pull, grace, :minute)
      expect fault.fault_of(watch, pull, grace, :minute)
        == found.map(same => Fault { ..same, step: (same.step + 15 * arms) % 60 })
      if found?.cause != :wrong_step { continue }

      miss = fault.miss_of(other, pull, grace, :minute)
      expect fault.miss_of(watch, pull, grace, :minute)
        == fault.Miss { ..miss, step_due: (miss.step_due + 15 * arms) % 60 }
    }
  }
}

fn expect_the_plain_report(edit rng: random.Rng) {
  for watch in [worn_at_random(edit rng), wild_at_random(edit rng)] {
    // The hands' column is wider from ten o'clock to one, so half the pulls are just before an
    // hour.
    time = dial.time_at(rng.below(12) * dial.hour - rng.below([9000, dial.hour][rng.below(2)]))
    percent = if rng.chance(0.9) { 100 } else { rng.below(100) }
    pull = Pull { time, percent, slack: slack_at_random(watch, edit rng) }
    expect_the_plain_words(watch, pull, 0)
    fitted = with_pieces(watch, edit rng)
    expect_the_plain_words(fitted, pull_near_a_turn(watch, edit rng), grace_at_random(edit rng))
  }
}

fn expect_the_plain_words(watch: Movement, pull: Pull, grace: Grace) {
  var out = ""
  add_report(edit out, watch, pull, grace, (edit _) => {})
  expect out == plain_chime_report.report(watch, pull, grace)
}

test "it says just what the plain report does" {
  var rng = random.new(each(0..100))
  expect_the_plain_report(edit rng)
}

test "it agrees with the plain report on generated pulls" (seed: u32) {
  var rng = random.new(seed)
  expect_the_plain_report(edit rng)
}
