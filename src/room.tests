import random
import ./chime { Pull }
import ./movement { Part }
import ./plain_rhythm { angles_in }
import ./samples { altered, every_slack, tiny_at_random }
import ./dial

test "a pause runs from just as a tooth passes to just before the next does" {
  watch = altered([("[minute-rack]", "[minute-rack]\nplay 4")])
  room = room_on(watch, Leeway(watch), [11, 0, 7]) else panic("the slide reaches twelve")
  expect room.angles(watch, Place { kind: :hours_to_minutes, index: 7 })
    == Range { least: 70_000, most: 109_999 }
  expect room.angles(watch, Place { kind: :quarters_to_minutes, index: 7 }) is none
}

test "there's no room on an hour that the slide can't reach" {
  watch = altered([("travel 65", "travel 62.4999")])
  expect room_on(watch, Leeway(watch), [11, none, none]) is none
  expect room_on(watch, Leeway(watch), [10, none, none]) is not none
}

test "the angles are those of trying every slack, and each end has its own" (seed: u32) {
  var rng = random.new(seed), watch = tiny_at_random(edit rng, loose_parts: 9)
  for unit in Unit.all { watch.plays[Int(unit.cam_part())] = 0 }
  time = rng.below(dial.twelve_hours)
  steps: Steps = [
    chime.land(watch, Pull { time }, :hour).step,
    chime.land(watch, Pull { time }, :quarter).step,
    chime.land(watch, Pull { time }, :minute).step,
  ]

  var heard = Map<Place, Range>()
  for slack in every_slack(watch) {
    for (place, angle) in angles_in(watch, Pull { time, slack }) {
      heard[place] = Range { least: angle, most: angle }.joined(heard.get(place))
    }
  }

  room = room_on(watch, Leeway(watch), steps) else {
    expect heard.is_empty()
    return
  }

  for kind in Kind.all {
    for index in 0..60 {
      place = Place { kind, index: u8(index) }
      if place.exists() and (not kind.is_pause or steps[Int(kind.unit)] == index) {
        expect room.angles(watch, place) == heard.get(place)
      }
    }
  }

  for place, angles in heard {
    for angle in [angles.least, angles.most] {
      gap = room.gap_of(watch, place, chime.time_to_gather(watch, angle)) else panic("it's an end")
      slack = gap.slack(watch, steps)
      expect Part.all.all(part => slack.of(part).abs() <= watch.play(part))
      expect angles_in(watch, Pull { time, slack }).has((place, gap.angle))
    }
  }
}
