// Says whether a chime is wrong, and which rack and cam step are responsible.
import ./chime { Pull, Slack }
import ./counts { locked }
import ./dial { Time, hour, minute, start_of_minute }
import ./movement { Movement, Unit, arm_steps }

pub type Cause =
  | out_of_reach  // The slide couldn't press the hour rack onto the step, so nothing struck.
  | wrong_step    // The rack landed on a step that doesn't stand for the time shown.
  | too_shallow   // It landed on the right step, but too few teeth passed their pallets.
  | too_deep      // It landed on the right step, but too many did.

pub data Fault {
  unit: Unit,  // Whose rack and cam.
  step: Int,   // The index of the step that the rack fell towards.
  due: Int,    // How many blows it should have given.
  struck: Int,
  cause: Cause,
}

// How many blows the rack gives, or `locked`.
pub fn Fault.count(self) -> Int {
  if @cause == :out_of_reach { locked } else { @struck }
}

// How many milliseconds early or late the minute may turn.
pub type Grace = Int where 0 <= it <= minute / 2

// The minutes that a chime may be judged against, each given by its start. A grace is too short to
// reach both neighbours of the hands' minute, and `graced` is that minute again if it reaches
// neither.
pub data Minutes { hands: Time, graced: Time }

pub fn Minutes.new(shown: Time, grace: Grace) -> Minutes {
  near = if shown % minute < grace { shown - grace } else { shown + grace }
  Minutes { hands: start_of_minute(shown), graced: start_of_minute(dial.time_at(near)) }
}

// The start of the minute that the racks' steps stand for together.
pub fn minute_read(steps: [Int; 3]) -> Time {
  (steps[0] + 1) % 12 * hour + steps[1] * Unit.quarter.width + steps[2] % arm_steps * minute
}

// One fault for each rack that's responsible. Silence is the right answer to an incomplete pull.
pub fn faults(watch: Movement, pull: Pull, grace: Grace) -> List<Fault> {
  claim every unit: Unit {
    if fault_of(watch, pull, grace, unit) is some(found) { result.has(found) }
  }

  claim every found in result { fault_of(watch, pull, grace, found.unit) == found }

  Unit.all.filter_map(unit => fault_of(watch, pull, grace, unit))
}

pub fn fault_of(watch: Movement, pull: Pull, grace: Grace, unit: Unit) -> Fault? {
  if pull.percent < 100 { return none }

  minutes = Minutes(chime.time_shown(watch, pull), grace)
  fault_on(watch, pull.slack, chime.steps_landed(watch, pull), minutes, unit)
}

// The start of the minute that a full pull is judged against.
pub fn minute_judged(watch: Movement, pull: Pull, grace: Grace) -> Time {
  minutes = Minutes(chime.time_shown(watch, pull), grace)
  minute_judged_on(watch, pull.slack, chime.steps_landed(watch, pull), minutes)
}

// The same two, of a full pull that's known to land on these steps.
pub fn fault_on(
  watch: Movement,
  slack: Slack,
  steps: [Int; 3],
  minutes: Minutes,
  unit: Unit,
) -> Fault? {
  landing = chime.land_on(watch, slack, unit, steps[Int(unit)])
  due = unit.blows_at(minute_judged_on(watch, slack, steps, minutes))
  if chime.falls_short(watch, slack, steps[0]) {
    // The other racks never got their turn, so they aren't to blame.
    if unit != :hour { return none }
    return Fault { unit, step: landing.step, due, struck: 0, cause: :out_of_reach }
  }

  if landing.teeth == due { return none }
  cause = miscount_cause(unit.blows_due(landing.step) == due, landing.teeth, due)
  Fault { unit, step: landing.step, due, struck: landing.teeth, cause }
}

fn minute_judged_on(watch: Movement, slack: Slack, steps: [Int; 3], minutes: Minutes) -> Time {
  if not minutes.is_other_read(steps) or chime.falls_short(watch, slack, steps[0]) {
    return minutes.hands
  }

  is_right = counts_for(watch, slack, :hour, steps[0], minutes.hands)
    and counts_for(watch, slack, :quarter, steps[1], minutes.hands)
    and counts_for(watch, slack, :minute, steps[2], minutes.hands)
  if is_right { minutes.hands } else { minutes.graced }
}

// Whether these steps read a minute that's within the grace, and isn't the hands'.
pub fn Minutes.is_other_read(self, steps: [Int; 3]) -> Bool {
  @graced != @hands and minute_read(steps) == @graced
}

// Whether a rack on this step strikes its share of this time.
fn counts_for(watch: Movement, slack: Slack, unit: Unit, step: Int, time: Time) -> Bool {
  chime.land_on(watch, slack, unit, step).teeth == unit.blows_at(time)
}

// Why a rack that got its turn struck the wrong number of blows. Its step is any that's cut for the
// count that's due, on whichever arm of the cam.
pub fn miscount_cause(is_on_its_step: Bool, struck: Int, due: Int) -> Cause {
  if not is_on_its_step { :wrong_step } else if struck < due { :too_shallow } else { :too_deep }
}

// The step that a rack should have landed on, and where that was instead.
pub data Miss { step_due: Int, whereabouts: Whereabouts }

pub type Whereabouts = under_the_piece | yet_to_arrive | gone_by

// It's for a rack whose fault is a wrong step.
pub fn miss_of(watch: Movement, pull: Pull, grace: Grace, unit: Unit) -> Miss {
  on_the_dial = unit.step_due(minute_judged(watch, pull, grace))
  (step_due, is_yet_to_arrive) = if unit == :minute {
    // Each arm has a step for the count, so one of them is at most half an arm from the rack's.
    landed = chime.land(watch, pull, unit).step
    half_an_arm = arm_steps / 2
    ahead = (on_the_dial - landed + half_an_arm).floor_mod(arm_steps) - half_an_arm
    ((landed + ahead).floor_mod(unit.steps), ahead > 0)
  } else {
    due_for = chime.time_shown(watch, pull) % unit.width
    (on_the_dial, lateness(watch, pull, unit, on_the_dial) > due_for)
  }

  if step_due == chime.step_felt(watch, pull, unit, is_out: false) {
    return Miss { step_due, whereabouts: :under_the_piece }
  }

  Miss { step_due, whereabouts: if is_yet_to_arrive { :yet_to_arrive } else { :gone_by } }
}

// How long after its time a step arrives in this pull. It's within half a turn of the cam either
// way.
fn lateness(watch: Movement, pull: Pull, unit: Unit, step: Int) -> Int {
  half_turn = unit.steps * unit.width / 2
  arrives = watch.arrival(unit, step) + pull.slack.of(unit.cam_part())
  (arrives - unit.origin - step * unit.width + half_turn).floor_mod(2 * half_turn) - half_turn
}
