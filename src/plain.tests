// A slow and obvious watch, for the tests to compare with. It shares only its data with the
// program.
import ./chime { Pull }
import ./movement { Movement }

// Tries every step of cam 0 (hours), 1 or 2, to find the one whose edge went by most recently.
pub fn step_under(watch: Movement, cam: Int, pinion: Int) -> Int {
  var found = 0, least_age = Int.max_value()
  for step in 0..watch.cams[cam].steps.size {
    age = edge_age(watch, cam, step, pinion)
    if age < least_age { (found, least_age) = (step, age) }
  }

  found
}

// How long ago a step's edge last went by.
fn edge_age(watch: Movement, cam: Int, step: Int, pinion: Int) -> Int {
  width = [3_600_000, 900_000, 60_000][cam]
  steps = watch.cams[cam].steps
  number = if cam == 0 { step + 1 } else { step }
  (pinion - number * width - steps[step].edge - watch.cams[cam].offset).floor_mod(
    steps.size * width
  )
}

// Whether a tooth of rack 0 (hours), 1 or 2 lifts the low hammer.
pub fn is_low(rack: Int, tooth: Int) -> Bool { rack == 0 or (rack == 1 and tooth % 2 == 0) }

// How many blows each rack should strike.
pub fn owed_at(time: Int) -> [Int; 3] {
  (hours, minutes) = (time / 3_600_000, time / 60_000 % 60)
  [if hours == 0 { 12 } else { hours }, minutes / 15 * 2, minutes % 15]
}

fn shown_in(watch: Movement, pull: Pull) -> Int {
  (pull.time + watch.racks.map(rack => rack.fall).sorted()[2]) % 43_200_000
}

// The step that each rack lands on, which may be by way of a surprise piece.
pub fn steps_landed(watch: Movement, pull: Pull) -> List<Int> {
  var steps = List<Int>()
  for cam in 0..3 {
    pinion = pull.time + watch.racks[cam].fall - pull.slack.shifts[1 + 2 * cam]
    step = step_under(watch, cam, pinion)
    next = (step + 1) % watch.cams[cam].steps.size
    is_on_piece = cam > 0
      and steps[cam - 1] == step_nearest(cam - 1, shown_in(watch, pull))
      and next is 0 | 15 | 30 | 45
      and 3_600_000 - edge_age(watch, cam, next, pinion) <= watch.cams[cam].surprise
    steps.push(if is_on_piece { next } else { step })
  }

  steps
}

// The step of cam 0 or 1 for the nearest whole hour or quarter, or the later of two.
pub fn step_nearest(cam: Int, time: Int) -> Int {
  width = [3_600_000, 900_000][cam]
  count = time / width + Int(time % width >= width - time % width)
  if cam == 0 { (count + 11) % 12 } else { count % 4 }
}

// The start of the minute that a full pull is judged against.
pub fn minute_judged(watch: Movement, pull: Pull, grace: Int) -> Int {
  (shown, steps, shifts) = (shown_in(watch, pull), steps_landed(watch, pull), pull.slack.shifts)
  hands = shown / 60_000 * 60_000
  var counts = [0; 3]
  for rack in 0..3 {
    drop = max(watch.cams[rack].steps[steps[rack]].depth + shifts[2 + 2 * rack], 0)
    if rack == 0 and drop > watch.travel + shifts[0] { return hands }
    for tooth, place in watch.racks[rack].teeth {
      if place + shifts[if is_low(rack, tooth) { 7 } else { 8 }] <= drop { counts[rack] += 1 }
    }
  }

  if counts == owed_at(shown) { return hands }
  start = ((steps[0] + 1) % 12 * 60 + 15 * steps[1] + steps[2] % 15) * 60_000
  for first in [start - 43_200_000, start, start + 43_200_000] {
    if (shown.clamp(first, first + 59_999) - shown).abs() <= grace { return start }
  }

  hands
}

// Whether any slack gives a wrong chime when the racks land at this time. It tries every step that
// a cam's play can bring up, with the other parts at their ends and middles.
pub fn can_be_wrong(watch: Movement, shown: Int) -> Bool {
  owed = owed_at(shown)
  pulled = shown - watch.racks.map(rack => rack.fall).sorted()[2]
  for rack in 0..3 {
    landing = pulled + watch.racks[rack].fall
    play = watch.plays[1 + 2 * rack]

    // Those are the step at one end of the play, and each whose edge goes by on the way to the
    // other.
    first = step_under(watch, rack, landing - play)
    for step in 0..watch.cams[rack].steps.size {
      can_land = step == first or edge_age(watch, rack, step, landing + play) < 2 * play
      if can_land and can_miscount(watch, rack, step, owed[rack]) { return true }
    }
  }

  false
}

fn can_miscount(watch: Movement, rack: Int, step: Int, owed: Int) -> Bool {
  for rack_side in -1..=1 {
    drop = max(watch.cams[rack].steps[step].depth + rack_side * watch.plays[2 + 2 * rack], 0)
    if rack == 0 and drop > watch.travel - watch.plays[0] { return true }
    for low_side in -1..=1 {
      for high_side in -1..=1 {
        for tooth, place in watch.racks[rack].teeth {
          shift = if is_low(rack, tooth) {
            low_side * watch.plays[7]
          } else {
            high_side * watch.plays[8]
          }

          if (place + shift <= drop) != (tooth < owed) { return true }
        }
      }
    }
  }

  false
}
