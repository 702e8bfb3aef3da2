import ./dial { Time }
import ./samples { altered, at, perfect }

fn faults_at(time: Str, from: Str, to: Str) -> List<Fault> {
  faults(altered([(from, to)]), Pull { time: at(time) })
}

test "a perfect movement has no fault, however it's pulled" (time: Time) {
  expect faults(perfect(), Pull { time, percent: each(100, 99) }).is_empty()
}

test "a badly cut step is blamed on its own arm of the cam alone" {
  expect faults_at("4:07", "26 30", "26 27.9")
    == [Fault { unit: :minute, step: 7, due: 7, struck: 6, cause: :too_shallow }]
  expect faults_at("4:22", "26 30", "26 27.9").is_empty()
}

test "half a quarter is a fault" {
  expect faults_at("4:20", "2 9 16.5", "2 12 16.5")
    == [Fault { unit: :quarter, step: 1, due: 2, struck: 3, cause: :too_deep }]
}

test "a star wheel that jumps late leaves the last hour's step under the rack" {
  expect faults_at("1:00:04", "edges  0", "edges 0.5")
    == [Fault { unit: :hour, step: 11, due: 1, struck: 12, cause: :wrong_step }]
  expect faults_at("1:00:05", "edges  0", "edges 0.5").is_empty()
}

test "racks that land before the hour turns are blamed, if the last lands after" {
  expect faults_at("2:59:59.9", "fall 40", "fall 100") == [
    Fault { unit: :quarter, step: 3, due: 0, struck: 6, cause: :wrong_step },
    Fault { unit: :minute, step: 59, due: 0, struck: 14, cause: :wrong_step },
  ]
}

test "only the hour rack is blamed for a full pull that strikes nothing" {
  expect faults_at("12:44", "travel 65", "travel 60")
    == [Fault { unit: :hour, step: 11, due: 12, struck: 0, cause: :out_of_reach }]
}

test "a minute cam that's pinned a whole arm out still strikes rightly" (time: Time) {
  watch = altered([("[minute-cam]", "[minute-cam]\noffset 90")])
  expect faults(watch, Pull { time }).is_empty()
}
