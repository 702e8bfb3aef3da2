// Why a scene has just the faults that pulls can have. Its loops are tied to trials, which leave
// out the cams, and the lemmas tie those to whole pulls.
part of scene

// This pull is within the parts' play, lands its racks at this time, and has this fault.
pub spec fn shows(watch: Movement, grace: Grace, pull: Pull, found: Fault, time: Int) -> Bool {
  is_within_play(watch, pull.slack)
    and chime.time_shown(watch, pull) == time
    and fault.fault_of(watch, pull, grace, found.unit) == found
}

pub spec fn can_show(watch: Movement, grace: Grace, found: Fault, time: Int) -> Bool {
  opaque
  any pull: Pull { shows(watch, grace, pull, found, time) }
}

pub spec fn can_be_faulty(watch: Movement, grace: Grace, time: Int) -> Bool {
  any found: Fault { can_show(watch, grace, found, time) }
}

// A fault, with the steps and the slack that give it.
pub data Trial { steps: [Int; 3], slack: Slack, found: Fault }

pub spec fn Scene.meets(self, steps: [Int; 3]) -> Bool {
  0 <= steps[0] < 12
    and 0 <= steps[1] < 4
    and 0 <= steps[2] < 60
    and @allows(:hour, steps[0], none)
    and @allows(:quarter, steps[1], steps[0])
    and @allows(:minute, steps[2], steps[1])
}

pub spec fn Scene.has(self, watch: Movement, trial: Trial) -> Bool {
  @meets(trial.steps)
    and is_within_play(watch, trial.slack)
    and fault.fault_on(watch, trial.slack, trial.steps, @minutes, trial.found.unit) == trial.found
}

pub spec fn Scene.gives(self, watch: Movement, found: Fault) -> Bool {
  any trial: Trial { trial.found == found and @has(watch, trial) }
}

// The scene is what the timetable and the grace say of this time.
pub spec fn Scene.is_at(
  self,
  timetable: Timetable,
  leeway: Leeway,
  grace: Grace,
  time: Int,
) -> Bool {
  0 <= time < twelve_hours
    and @minutes == Minutes(time, grace)
    and Unit.hour.step_nearest(time) == Unit.hour.step_nearest(@shown)
    and Unit.quarter.step_nearest(time) == Unit.quarter.step_nearest(@shown)
    and every unit: Unit { @has_windows(timetable, leeway, unit, unit.steps, time) }
}

// It says rightly whether each of a cam's first so many steps has its windows open.
spec fn Scene.has_windows(
  self,
  timetable: Timetable,
  leeway: Leeway,
  unit: Unit,
  steps: Int,
  time: Time,
) -> Bool {
  every step in 0..min(steps, unit.steps) {
    @is_open[Int(unit)][step][0] == timetable.window(leeway, unit, step, false).is_open(time)
      and @is_open[Int(unit)][step][1] == timetable.window(leeway, unit, step, true).is_open(time)
  }
}

pub spec fn Scene.way_of(self, steps: [Int; 3]) -> Int {
  if @meets(steps) and @minutes.is_other_read(steps) { 1 + steps[2] / 15 } else { 0 }
}

// The racks can land on these steps in this way, with one on the step that's given, in its turn.
spec fn Scene.is_a_way(
  self,
  watch: Movement,
  steps: [Int; 3],
  unit: Unit,
  step: Int,
  way: Int,
) -> Bool {
  @meets(steps)
    and steps[Int(unit)] == step
    and gets_its_turn(watch, unit, steps[0])
    and way == @way_of(steps)
}

// The trial has a fault of this step, and comes about in this way.
spec fn Scene.has_by(self, watch: Movement, trial: Trial, unit: Unit, step: Int, way: Int) -> Bool {
  @has(watch, trial) and trial.found.unit == unit and @is_a_way(watch, trial.steps, unit, step, way)
}

// These steps are as good as the trial's own for its fault.
pub spec fn Scene.can_stand_in(self, watch: Movement, steps: [Int; 3], trial: Trial) -> Bool {
  @has(watch, trial)
    and (steps == trial.steps
      or (@is_a_way(watch, steps, trial.found.unit, trial.found.step, 0)
        and not @minutes.is_other_read(trial.steps)))
}

// The search doesn't pass over the trial's way or its count.
spec fn Scene.is_tried(self, watch: Movement, trial: Trial) -> Bool {
  (unit, step, way) = (trial.found.unit, trial.found.step, @way_of(trial.steps))
  0 <= way < ways
    and @has_by(watch, trial, unit, step, way)
    and can_strike(watch, unit, step, trial.found.count())
    and locked <= trial.found.count() <= unit.teeth
    and trial.found.count() != @due(unit, way)
}

// The set has gained only faults of this step that the scene gives.
spec fn Scene.has_gained(
  self,
  watch: Movement,
  before: Set<Fault>,
  after: Set<Fault>,
  unit: Unit,
  step: Int,
) -> Bool {
  every found: Fault {
    if before.has(found) {
      after.has(found)
    } else {
      not after.has(found) or (found.unit == unit and found.step == step and @gives(watch, found))
    }
  }
}

proof fn a_trial_has_its_count(now: Scene, watch: Movement, trial: Trial) {
  spec found = trial.found

  require now.has(watch, trial)

  claim counts.gives(watch, trial.slack, found.unit, found.step, found.count())
  claim now.is_tried(watch, trial)

  counts.no_count_is_left_out(watch, trial.slack, found.unit, found.step, found.count())
}

// If the trial's count is the hands', another of its racks strikes too many or too few. Then so
// does that rack when it's pushed the same way.
proof fn a_leaning_slack_has_the_fault(now: Scene, watch: Movement, steps: [Int; 3], trial: Trial) {
  spec unit = trial.found.unit
  spec struck = trial.found.count()

  require now.can_stand_in(watch, steps, trial)

  claim if counts.leaning_slack(watch, steps, unit, struck, :deep) returns deep
      and counts.leaning_slack(watch, steps, unit, struck, :shallow) returns shallow {
    deep is some(first)
      and shallow is some(second)
      and (fault.fault_on(watch, first, steps, now.minutes, unit)
          else fault.fault_on(watch, second, steps, now.minutes, unit))
        == trial.found
  }

  a_trial_has_its_count(now, watch, trial)
  if counts.leaning_slack(watch, steps, unit, struck, :deep) returns deep
      and counts.leaning_slack(watch, steps, unit, struck, :shallow) returns shallow {
    prove deep is not none and shallow is not none
    if deep is some(first)
        and shallow is some(second)
        and struck != locked
        and steps == trial.steps {
      counts.leaning_moves_the_counts(watch, steps, unit, struck, trial.slack, first, :deep)
      counts.leaning_moves_the_counts(watch, steps, unit, struck, trial.slack, second, :shallow)
    }
  }
}

proof fn a_scene_has_the_steps_that_meet(
  now: Scene,
  watch: Movement,
  timetable: Timetable,
  leeway: Leeway,
  grace: Grace,
  steps: [Int; 3],
  time: Time,
) {
  require timetable.is_of(watch), now.is_at(timetable, leeway, grace, time)

  claim now.meets(steps) == leeway.can_meet(watch, steps, time)

  if 0 <= steps[0] < 12 and 0 <= steps[1] < 4 and 0 <= steps[2] < 60 {
    a_window_is_open_if_it_can_land(watch, timetable, leeway, :hour, false, steps[0], time)
    a_window_is_open_if_it_can_land(
      watch,
      timetable,
      leeway,
      :quarter,
      Unit.quarter.is_piece_out(steps[0], time),
      steps[1],
      time,
    )
    a_window_is_open_if_it_can_land(
      watch,
      timetable,
      leeway,
      :minute,
      Unit.minute.is_piece_out(steps[1], time),
      steps[2],
      time,
    )
  }
}

pub proof fn a_trial_has_a_pull(
  now: Scene,
  watch: Movement,
  timetable: Timetable,
  leeway: Leeway,
  grace: Grace,
  trial: Trial,
  time: Time,
) {
  spec pull = timetable.aimed_pull(watch, leeway, all_of(trial.steps), time, trial.slack)

  require timetable.is_of(watch),
    leeway.is_part_of(watch),
    now.is_at(timetable, leeway, grace, time),
    now.has(watch, trial)

  claim shows(watch, grace, pull, trial.found, time)

  // The scene's steps can meet, so their windows are open, and the cams can be aimed at them.
  a_scene_has_the_steps_that_meet(now, watch, timetable, leeway, grace, trial.steps, time)
  steps_that_can_meet_are_found(watch, timetable, leeway, trial.steps, all_of(trial.steps), time)
  an_aimed_pull_lands(watch, timetable, leeway, all_of(trial.steps), time, trial.slack)
  prove chime.steps_landed(watch, pull) == trial.steps
  the_cams_only_choose_the_steps(
    watch, trial.steps, now.minutes, trial.found.unit, trial.slack, pull.slack,
  )
}

proof fn the_cams_only_choose_the_steps(
  watch: Movement,
  steps: [Int; 3],
  minutes: Minutes,
  unit: Unit,
  slack: Slack,
  moved: Slack,
) {
  require 0 <= steps[0] < 12 and 0 <= steps[1] < 4 and 0 <= steps[2] < 60,
    every part in 0..9 {
      part is 1 | 3 | 5 or moved.shifts[part] == slack.shifts[part]
    }

  claim fault.fault_on(watch, moved, steps, minutes, unit)
    == fault.fault_on(watch, slack, steps, minutes, unit)
}

proof fn a_pull_has_a_trial(
  now: Scene,
  watch: Movement,
  timetable: Timetable,
  whole: Leeway,
  grace: Grace,
  pull: Pull,
  found: Fault,
  time: Time,
) {
  spec trial = Trial { steps: chime.steps_landed(watch, pull), slack: pull.slack, found }

  require timetable.is_of(watch),
    whole.is_all_of(watch),
    now.is_at(timetable, whole, grace, time),
    shows(watch, grace, pull, found, time)

  claim now.has(watch, trial) and now.gives(watch, found)

  a_pull_has_steps_that_meet(watch, whole, pull)
  a_scene_has_the_steps_that_meet(now, watch, timetable, whole, grace, trial.steps, time)
}

pub proof fn a_scene_gives_what_pulls_show(
  now: Scene,
  watch: Movement,
  timetable: Timetable,
  whole: Leeway,
  grace: Grace,
  found: Fault,
  time: Time,
) {
  require timetable.is_of(watch), whole.is_all_of(watch), now.is_at(timetable, whole, grace, time)

  claim now.gives(watch, found) == can_show(watch, grace, found, time)

  prove every pull: Pull {
    if shows(watch, grace, pull, found, time) { now.gives(watch, found) }
  } by {
    a_pull_has_a_trial(now, watch, timetable, whole, grace, pull, found, time)
  }

  prove every trial: Trial {
    if trial.found == found and now.has(watch, trial) { can_show(watch, grace, found, time) }
  } by {
    a_trial_has_a_pull(now, watch, timetable, whole, grace, trial, time)
  }
}
