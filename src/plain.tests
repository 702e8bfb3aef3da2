// A slow and obvious watch, for the tests to compare with. It shares only its data with the
// program.
import ./movement { Movement }

// Tries every step of cam 0 (hours), 1 or 2, to find the one whose edge went by most recently.
pub fn step_under(watch: Movement, cam: Int, pinion: Int) -> Int {
  width = [3_600_000, 900_000, 60_000][cam]
  steps = watch.cams[cam].steps
  var found = 0, least_age = Int.max_value()
  for index, step in steps {
    number = if cam == 0 { index + 1 } else { index }
    age = (pinion - number * width - step.edge - watch.cams[cam].offset).floor_mod(
      steps.size * width
    )
    if age < least_age { (found, least_age) = (index, age) }
  }

  found
}

// Whether a tooth of rack 0 (hours), 1 or 2 lifts the low hammer.
pub fn is_low(rack: Int, tooth: Int) -> Bool { rack == 0 or (rack == 1 and tooth % 2 == 0) }

// Whether any slack gives a wrong chime when the racks land at this time. It tries every step that
// a cam's play can bring up, with the other parts at their ends and middles.
pub fn can_be_wrong(watch: Movement, shown: Int) -> Bool {
  (hours, minutes) = (shown / 3_600_000, shown / 60_000 % 60)
  owed = [if hours == 0 { 12 } else { hours }, minutes / 15 * 2, minutes % 15]
  pulled = shown - watch.racks.map(rack => rack.fall).sorted()[2]
  for rack in 0..3 {
    landing = pulled + watch.racks[rack].fall
    play = watch.plays[1 + 2 * rack]

    // No play in the tests is half a turn of a cam, so this walk passes every step within it.
    var step = step_under(watch, rack, landing - play)
    last = step_under(watch, rack, landing + play)
    loop {
      if can_miscount(watch, rack, step, owed[rack]) { return true }
      if step == last { break }
      step = (step + 1) % watch.cams[rack].steps.size
    }
  }

  false
}

fn can_miscount(watch: Movement, rack: Int, step: Int, owed: Int) -> Bool {
  for rack_side in -1..=1 {
    drop = max(watch.cams[rack].steps[step].depth + rack_side * watch.plays[2 + 2 * rack], 0)
    if rack == 0 and drop > watch.travel - watch.plays[0] { return true }
    for low_side in -1..=1 {
      for high_side in -1..=1 {
        for tooth, place in watch.racks[rack].teeth {
          shift = if is_low(rack, tooth) {
            low_side * watch.plays[7]
          } else {
            high_side * watch.plays[8]
          }

          if (place + shift <= drop) != (tooth < owed) { return true }
        }
      }
    }
  }

  false
}
