// A slow and obvious watch, for the tests to compare with. It shares only its data with the
// program.
import ./movement { Movement }

// Tries every step of cam 0 (hours), 1 or 2, to find the one whose edge went by most recently.
pub fn step_under(watch: Movement, cam: Int, pinion: Int) -> Int {
  width = [3_600_000, 900_000, 60_000][cam]
  steps = watch.cams[cam].steps
  var found = 0, least_age = Int.max_value()
  for index, step in steps {
    number = if cam == 0 { index + 1 } else { index }
    age = (pinion - number * width - step.edge - watch.cams[cam].offset).floor_mod(
      steps.size * width
    )
    if age < least_age { (found, least_age) = (index, age) }
  }

  found
}

// Whether a tooth of rack 0 (hours), 1 or 2 lifts the low hammer.
pub fn is_low(rack: Int, tooth: Int) -> Bool { rack == 0 or (rack == 1 and tooth % 2 == 0) }
