import random
import ./plain
import ./samples { altered, at, grace_at_random, all_kinds_at_random, perfect, pull_near_a_turn }

fn faults_at(time: Str, from: Str, to: Str) -> List<Fault> {
  faults(altered([(from, to)]), Pull { time: at(time) }, 0)
}

test "a perfect movement has no fault, however it's pulled" (time: Time) {
  expect faults(perfect(), Pull { time, percent: each(100, 99) }, each(0, 30_000)).is_empty()
}

test "a badly cut step is blamed on its own arm of the cam alone" {
  expect faults_at("4:07", "26 30", "26 27.9")
    == [Fault { unit: :minute, step: 7, due: 7, struck: 6, cause: :too_shallow }]
  expect faults_at("4:22", "26 30", "26 27.9").is_empty()
}

test "half a quarter is a fault" {
  expect faults_at("4:20", "2 9 16.5", "2 12 16.5")
    == [Fault { unit: :quarter, step: 1, due: 2, struck: 3, cause: :too_deep }]
}

test "a star wheel that jumps late leaves the last hour's step under the rack" {
  expect faults_at("1:00:04", "edges  0", "edges 0.5")
    == [Fault { unit: :hour, step: 11, due: 1, struck: 12, cause: :wrong_step }]
  expect faults_at("1:00:05", "edges  0", "edges 0.5").is_empty()
}

test "racks that land before the hour turns are blamed, if the last lands after" {
  expect faults_at("2:59:59.9", "fall 40", "fall 100") == [
    Fault { unit: :quarter, step: 3, due: 0, struck: 6, cause: :wrong_step },
    Fault { unit: :minute, step: 59, due: 0, struck: 14, cause: :wrong_step },
  ]
}

test "only the hour rack is blamed for a full pull that strikes nothing" {
  expect faults_at("12:44", "travel 65", "travel 60")
    == [Fault { unit: :hour, step: 11, due: 12, struck: 0, cause: :out_of_reach }]
}

test "a minute cam that's pinned a whole arm out still strikes rightly" (time: Time) {
  watch = altered([("[minute-cam]", "[minute-cam]\noffset 90")])
  expect faults(watch, Pull { time }, 0).is_empty()
}

// The minute that a pull is judged against, and what it's blamed on, if the racks land at this
// time.
fn verdict(watch: Movement, shown: Str, grace: Grace) -> (Time, List<Fault>) {
  pull = Pull { time: dial.time_at(at(shown) - watch.longest_fall()) }
  (minute_judged(watch, pull, grace), faults(watch, pull, grace))
}

// Every cam is pinned so many degrees late.
fn pinned(offset: Str) -> Movement {
  altered([
    ("offset 0", "offset {offset}"),
    ("[quarter-cam]", "[quarter-cam]\noffset {offset}"),
    ("[minute-cam]", "[minute-cam]\noffset {offset}"),
  ])
}

test "the grace reaches a minute's first and last milliseconds, even across twelve o'clock" {
  expect verdict(pinned("-0.1"), "11:59:59.5", 500) == (at("12:00"), [])
  expect verdict(pinned("-0.1"), "11:59:59.499", 500).1.size == 3
  expect verdict(pinned("0.1"), "12:00:00.499", 500) == (at("11:59"), [])
  expect verdict(pinned("0.1"), "12:00:00.5", 500).1.size == 3
}

test "the widest grace reaches the nearer neighbour alone" {
  expect verdict(pinned("-4"), "1:00:30", 30_000) == (at("1:01"), [])
  expect verdict(pinned("-4"), "1:00:29.999", 30_000).1.size == 1
  expect verdict(pinned("4"), "1:01:29.999", 30_000) == (at("1:00"), [])
  expect verdict(pinned("4"), "1:01:30", 30_000).1.size == 1
}

test "counts that are right for the hands are right, whatever the steps read" {
  watch = altered([("2 6 10", "2 6 7"), ("[minute-cam]", "[minute-cam]\noffset -0.1")])
  expect verdict(watch, "1:01:59.5", 500) == (at("1:01"), [])
}

test "a step on another arm of the minute cam reads as its own minutes" {
  watch = altered([("[minute-cam]", "[minute-cam]\noffset -90.1")])
  expect verdict(watch, "2:21:59.5", 500) == (at("2:22"), [])
}

test "locked hammers are judged against the hands" {
  var watch = pinned("-0.1")
  watch.travel = 600_000
  expect verdict(watch, "11:59:59.5", 500)
    == (at("11:59"), [Fault { unit: :hour, step: 11, due: 11, struck: 0, cause: :out_of_reach }])
}

test "a pull is judged against the minute that the plain rules give" (seed: u32) {
  var rng = random.new(seed)
  for watch in all_kinds_at_random(edit rng) {
    for _ in 0..100 {
      (pull, grace) = (pull_near_a_turn(watch, edit rng), grace_at_random(edit rng))
      judged = plain.minute_judged(watch, pull, grace)
      expect minute_judged(watch, pull, grace) == judged
      for found in faults(watch, pull, grace) {
        expect found.due == plain.owed_at(judged)[Int(found.unit)]
      }
    }
  }
}
