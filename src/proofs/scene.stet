// Why a scene has just the faults that pulls can have. Its loops are tied to witnesses, which leave
// out the cams, and the lemmas tie those to whole pulls.
part of scene

// This pull is within the parts' play, lands its racks at this time, and has this fault.
pub spec fn shows(watch: Movement, grace: Grace, pull: Pull, found: Fault, time: Int) -> Bool {
  is_within_play(watch, pull.slack)
    and chime.time_shown(watch, pull) == time
    and fault.fault_of(watch, pull, grace, found.unit) == found
}

pub spec fn can_show(watch: Movement, grace: Grace, found: Fault, time: Int) -> Bool {
  opaque
  any pull: Pull { shows(watch, grace, pull, found, time) }
}

pub spec fn can_be_faulty(watch: Movement, grace: Grace, time: Int) -> Bool {
  any found: Fault { can_show(watch, grace, found, time) }
}

// A fault, with the steps and the slack that give it.
pub data Witness { steps: [Int; 3], slack: Slack, found: Fault }

pub spec fn Scene.meets(self, steps: [Int; 3]) -> Bool {
  0 <= steps[0] < 12
    and 0 <= steps[1] < 4
    and 0 <= steps[2] < 60
    and @allows(:hour, steps[0], none)
    and @allows(:quarter, steps[1], steps[0])
    and @allows(:minute, steps[2], steps[1])
}

pub spec fn Scene.has(self, watch: Movement, witness: Witness) -> Bool {
  @meets(witness.steps)
    and is_within_play(watch, witness.slack)
    and fault.fault_on(watch, witness.slack, witness.steps, @minutes, witness.found.unit)
      == witness.found
}

pub spec fn Scene.gives(self, watch: Movement, found: Fault) -> Bool {
  any witness: Witness { witness.found == found and @has(watch, witness) }
}

// The scene is what the timetable and the grace say of this time.
pub spec fn Scene.is_at(
  self,
  timetable: Timetable,
  leeway: Leeway,
  grace: Grace,
  time: Int,
) -> Bool {
  0 <= time < twelve_hours
    and @minutes == Minutes(time, grace)
    and Unit.hour.step_nearest(time) == Unit.hour.step_nearest(@shown)
    and Unit.quarter.step_nearest(time) == Unit.quarter.step_nearest(@shown)
    and every unit: Unit { @has_windows(timetable, leeway, unit, unit.steps, time) }
}

// It says rightly whether each of a cam's first so many steps has its windows open.
spec fn Scene.has_windows(
  self,
  timetable: Timetable,
  leeway: Leeway,
  unit: Unit,
  steps: Int,
  time: Time,
) -> Bool {
  every step in 0..min(steps, unit.steps) {
    @is_open[Int(unit)][step][0] == timetable.window(leeway, unit, step, false).is_open(time)
      and @is_open[Int(unit)][step][1] == timetable.window(leeway, unit, step, true).is_open(time)
  }
}

pub spec fn Scene.reading_of(self, steps: [Int; 3]) -> Reading {
  if @meets(steps) and @minutes.is_other_read(steps) { :graced(steps[2] / 15) } else { :ordinary }
}

// The racks can land on these steps, which have this reading. One is on the step that's given, and
// gets its turn.
spec fn Scene.fits(
  self,
  watch: Movement,
  steps: [Int; 3],
  unit: Unit,
  step: Int,
  reading: Reading,
) -> Bool {
  @meets(steps)
    and steps[Int(unit)] == step
    and gets_its_turn(watch, unit, steps[0])
    and reading == @reading_of(steps)
}

// The witness has a fault of this step.
spec fn Scene.has_of_step(self, watch: Movement, witness: Witness, unit: Unit, step: Int) -> Bool {
  @has(watch, witness)
    and witness.found.unit == unit
    and @fits(watch, witness.steps, unit, step, @reading_of(witness.steps))
}

// These steps are as good as the witness's own for its fault.
pub spec fn Scene.can_stand_in(self, watch: Movement, steps: [Int; 3], witness: Witness) -> Bool {
  @has(watch, witness)
    and (steps == witness.steps
      or (@fits(watch, steps, witness.found.unit, witness.found.step, :ordinary)
        and not @minutes.is_other_read(witness.steps)))
}

// The search doesn't pass over the witness's reading or its count.
spec fn Scene.is_tried(self, watch: Movement, witness: Witness) -> Bool {
  (unit, step, reading) = (witness.found.unit, witness.found.step, @reading_of(witness.steps))
  readings.has(reading)
    and @has_of_step(watch, witness, unit, step)
    and can_strike(watch, unit, step, witness.found.count())
    and locked <= witness.found.count() <= unit.teeth
    and witness.found.count() != @due(unit, reading)
}

// The set has gained only faults of this step that the scene gives.
spec fn Scene.has_gained(
  self,
  watch: Movement,
  before: Set<Fault>,
  after: Set<Fault>,
  unit: Unit,
  step: Int,
) -> Bool {
  every found: Fault {
    if before.has(found) {
      after.has(found)
    } else {
      not after.has(found) or (found.unit == unit and found.step == step and @gives(watch, found))
    }
  }
}

proof fn a_witness_has_its_count(now: Scene, watch: Movement, witness: Witness) {
  spec found = witness.found

  require now.has(watch, witness)

  claim counts.gives(watch, witness.slack, found.unit, found.step, found.count())
  claim now.is_tried(watch, witness)

  // A count that some slack gives is one of the step's Counts.
  counts.no_count_is_left_out(watch, witness.slack, found.unit, found.step, found.count())
}

// If the witness's count is the hands', another of its racks strikes too many or too few. Then so
// does that rack when it's pushed the same way.
proof fn a_leaning_slack_has_the_fault(
  now: Scene,
  watch: Movement,
  steps: [Int; 3],
  witness: Witness,
) {
  spec unit = witness.found.unit
  spec struck = witness.found.count()

  require now.can_stand_in(watch, steps, witness)

  claim if counts.leaning_slack(watch, steps, unit, struck, :deep) returns deep
      and counts.leaning_slack(watch, steps, unit, struck, :shallow) returns shallow {
    deep is some(first)
      and shallow is some(second)
      and (fault.fault_on(watch, first, steps, now.minutes, unit)
          else fault.fault_on(watch, second, steps, now.minutes, unit))
        == witness.found
  }

  a_witness_has_its_count(now, watch, witness)
  if counts.leaning_slack(watch, steps, unit, struck, :deep) returns deep
      and counts.leaning_slack(watch, steps, unit, struck, :shallow) returns shallow {
    prove deep is not none and shallow is not none
    if deep is some(first)
        and shallow is some(second)
        and struck != locked
        and steps == witness.steps {
      counts.leaning_moves_the_counts(watch, steps, unit, struck, witness.slack, first, :deep)
      counts.leaning_moves_the_counts(watch, steps, unit, struck, witness.slack, second, :shallow)
    }
  }
}

proof fn a_scene_has_the_steps_that_meet(
  now: Scene,
  watch: Movement,
  timetable: Timetable,
  leeway: Leeway,
  grace: Grace,
  steps: [Int; 3],
  time: Time,
) {
  require timetable.is_of(watch), now.is_at(timetable, leeway, grace, time)

  claim now.meets(steps) == leeway.can_meet(watch, steps, time)

  if 0 <= steps[0] < 12 and 0 <= steps[1] < 4 and 0 <= steps[2] < 60 {
    a_window_is_open_if_it_can_land(watch, timetable, leeway, :hour, false, steps[0], time)
    a_window_is_open_if_it_can_land(
      watch,
      timetable,
      leeway,
      :quarter,
      Unit.quarter.is_piece_out(steps[0], time),
      steps[1],
      time,
    )
    a_window_is_open_if_it_can_land(
      watch,
      timetable,
      leeway,
      :minute,
      Unit.minute.is_piece_out(steps[1], time),
      steps[2],
      time,
    )
  }
}

pub proof fn a_witness_has_a_pull(
  now: Scene,
  watch: Movement,
  timetable: Timetable,
  leeway: Leeway,
  grace: Grace,
  witness: Witness,
  time: Time,
) {
  spec pull = timetable.aimed_pull(watch, leeway, all_of(witness.steps), time, witness.slack)

  require timetable.is_of(watch),
    leeway.is_part_of(watch),
    now.is_at(timetable, leeway, grace, time),
    now.has(watch, witness)

  claim shows(watch, grace, pull, witness.found, time)

  // The scene's steps can meet.
  a_scene_has_the_steps_that_meet(now, watch, timetable, leeway, grace, witness.steps, time)

  // So their windows are open, and the cams can be aimed at them.
  steps_that_can_meet_are_found(
    watch,
    timetable,
    leeway,
    witness.steps,
    all_of(witness.steps),
    time,
  )
  an_aimed_pull_lands(watch, timetable, leeway, all_of(witness.steps), time, witness.slack)
  prove chime.steps_landed(watch, pull) == witness.steps
  the_cams_only_choose_the_steps(
    watch, witness.steps, now.minutes, witness.found.unit, witness.slack, pull.slack,
  )
}

proof fn the_cams_only_choose_the_steps(
  watch: Movement,
  steps: [Int; 3],
  minutes: Minutes,
  unit: Unit,
  slack: Slack,
  moved: Slack,
) {
  require 0 <= steps[0] < 12 and 0 <= steps[1] < 4 and 0 <= steps[2] < 60,
    every part in 0..9 {
      part is 1 | 3 | 5 or moved.shifts[part] == slack.shifts[part]
    }

  claim fault.fault_on(watch, moved, steps, minutes, unit)
    == fault.fault_on(watch, slack, steps, minutes, unit)
}

proof fn a_pull_has_a_witness(
  now: Scene,
  watch: Movement,
  timetable: Timetable,
  whole: Leeway,
  grace: Grace,
  pull: Pull,
  found: Fault,
  time: Time,
) {
  spec witness = Witness { steps: chime.steps_landed(watch, pull), slack: pull.slack, found }

  require timetable.is_of(watch),
    whole.is_all_of(watch),
    now.is_at(timetable, whole, grace, time),
    shows(watch, grace, pull, found, time)

  claim now.has(watch, witness) and now.gives(watch, found)

  a_pull_has_steps_that_meet(watch, whole, pull)
  a_scene_has_the_steps_that_meet(now, watch, timetable, whole, grace, witness.steps, time)
}

pub proof fn a_scene_gives_what_pulls_show(
  now: Scene,
  watch: Movement,
  timetable: Timetable,
  whole: Leeway,
  grace: Grace,
  found: Fault,
  time: Time,
) {
  require timetable.is_of(watch), whole.is_all_of(watch), now.is_at(timetable, whole, grace, time)

  claim now.gives(watch, found) == can_show(watch, grace, found, time)

  prove every pull: Pull {
    if shows(watch, grace, pull, found, time) { now.gives(watch, found) }
  } by {
    a_pull_has_a_witness(now, watch, timetable, whole, grace, pull, found, time)
  }

  prove every witness: Witness {
    if witness.found == found and now.has(watch, witness) { can_show(watch, grace, found, time) }
  } by {
    a_witness_has_a_pull(now, watch, timetable, whole, grace, witness, time)
  }
}
