// Why trying each rack alone is right. Its loops are tied to the terms here, which are about one
// step and one time, and the lemmas tie those to whole pulls.
part of rack_sweep

// The rack can strike something other than what's due on this step.
spec fn miscounts(watch: Movement, unit: Unit, step: Int, due: Int) -> Bool {
  0 <= step < unit.steps and not Counts(watch, unit, step).is_only(due)
}

spec fn is_suspect(watch: Movement, unit: Unit, step: Int, time: Int) -> Bool {
  can_land(watch, unit, step, time) and miscounts(watch, unit, step, blows_owed(unit, time))
}

// One of a cam's first so many steps is suspect.
spec fn has_suspect(watch: Movement, unit: Unit, steps: Int, time: Int) -> Bool {
  any step in 0..steps { is_suspect(watch, unit, step, time) }
}

// A stretch lies within one turn of the cam, and comes round with it.
spec fn is_in_stretch(unit: Unit, start: Int, length: Int, time: Int) -> Bool {
  start <= (if unit == :hour { time } else { time % hour }) < start + length
}

// The loop through a step's landing times has come `done` milliseconds, to `time`.
spec fn has_come_to(
  unit: Unit,
  opens: Int,
  done: Int,
  time: Int,
  step_due: Int,
  still_due: Int,
) -> Bool {
  0 <= time < cam_turn(unit)
    and past(unit, opens, time) == done
    and step_due == step_owed(unit, time)
    and still_due == match unit {
      :hour => hour - time % hour
      :quarter => 15 * minute - time % (15 * minute)
      :minute => minute - time % minute
    }
}

proof fn a_stretch_leads_to_the_next(
  unit: Unit,
  opens: Int,
  done: Int,
  start: Int,
  step_due: Int,
  still_due: Int,
  length: Int,
) {
  require has_come_to(unit, opens, done, start, step_due, still_due),
    0 < length <= still_due,
    done + length <= cam_turn(unit)

  claim 0 <= step_due < unit.steps and start + length <= cam_turn(unit)
  claim every time in 0..twelve_hours {
    is_in_stretch(unit, start, length, time) == (done <= past(unit, opens, time) < done + length)
  }

  claim every time in 0..twelve_hours {
    if is_in_stretch(unit, start, length, time) {
      step_owed(unit, time) == step_due and blows_owed(unit, time) == unit.blows_due(step_due)
    }
  }

  claim if length == still_due and done + length < cam_turn(unit) {
    has_come_to(
      unit,
      opens,
      done + length,
      if start + length == cam_turn(unit) { 0 } else { start + length },
      if step_due + 1 == unit.steps { 0 } else { step_due + 1 },
      unit.width,
    )
  }
}

proof fn a_blamed_step_is_suspect(watch: Movement, pull: Pull, unit: Unit, blamed: Fault) {
  spec struck = if blamed.cause == :out_of_reach { locked } else { blamed.struck }

  require are_racks_apart(watch, 0),
    is_within_play(watch, pull.slack),
    fault.fault_of(watch, pull, 0, unit) == blamed

  claim 0 <= blamed.step < unit.steps
    and blamed.due == blows_owed(unit, chime.time_shown(watch, pull))
  claim is_suspect(watch, unit, blamed.step, chime.time_shown(watch, pull))
  claim can_strike(watch, unit, blamed.step, struck) and struck != blamed.due

  a_rack_lands_where_it_can(watch, pull, unit)
  landing = chime.land(watch, pull, unit)
  prove blamed.step == landing.step
    and blamed.due == blows_owed(unit, chime.time_shown(watch, pull))
  counts.no_count_is_left_out(watch, pull.slack, unit, blamed.step, struck)
}

pub proof fn a_lone_fault_is_swept(watch: Movement, pull: Pull, unit: Unit) {
  require are_racks_apart(watch, 0), is_within_play(watch, pull.slack)

  claim if sweep(watch) returns swept and fault.fault_of(watch, pull, 0, unit) is not none {
    swept.is_wrong_at(chime.time_shown(watch, pull))
  }

  if fault.fault_of(watch, pull, 0, unit) is some(blamed) {
    a_blamed_step_is_suspect(watch, pull, unit, blamed)
  }
}

pub proof fn the_dial_owes(unit: Unit, time: Time) {
  claim unit.step_due(time) == step_owed(unit, time)
  claim unit.blows_due(unit.step_due(time)) == blows_owed(unit, time)
}

// Either the rack shows its miscount, or the hammers stay locked, which is the hour rack's fault.
proof fn a_miscount_has_a_pull(watch: Movement, unit: Unit, step: Int, time: Time) {
  require are_racks_apart(watch, 0), 0 <= step < unit.steps, is_suspect(watch, unit, step, time)

  claim can_be_faulty(watch, 0, time)

  due = blows_owed(unit, time)
  counts.a_miscount_has_a_slack(watch, unit, step, due)
  some_shift_is_aimed(watch, unit, step, time)
  slack = counts.miscounting_slack(watch, unit, step, due)
  pull = pull_for(watch, time, slack, unit, some_aim(watch, unit, step, time))
  prove is_within_play(watch, pull.slack) and not gives(watch, pull.slack, unit, step, due)
  the_dial_owes(unit, time)
  an_aimed_rack_lands(watch, pull, unit, step)
  blamed = fault.fault_of(watch, pull, 0, if chime.is_released(watch, pull) { unit } else { :hour })
  prove blamed is not none
}

proof fn a_suspect_has_a_pull(watch: Movement, unit: Unit, time: Time) {
  require are_racks_apart(watch, 0)

  claim if has_suspect(watch, unit, unit.steps, time) { can_be_faulty(watch, 0, time) }

  prove every step in 0..unit.steps {
    if is_suspect(watch, unit, step, time) { can_be_faulty(watch, 0, time) }
  } by {
    a_miscount_has_a_pull(watch, unit, step, time)
  }
}

pub proof fn a_marked_time_has_a_fault(watch: Movement, time: Time) {
  require are_racks_apart(watch, 0)

  claim if sweep(watch) returns swept and swept.is_wrong_at(time) { can_be_faulty(watch, 0, time) }

  // A time is only called wrong if one of the racks has a suspect step then.
  prove every unit: Unit {
    if has_suspect(watch, unit, unit.steps, time) { can_be_faulty(watch, 0, time) }
  } by {
    a_suspect_has_a_pull(watch, unit, time)
  }
}

pub proof fn a_lone_fault_is_listed(watch: Movement, pull: Pull, unit: Unit) {
  require are_racks_apart(watch, 0), is_within_play(watch, pull.slack)

  claim if sweep(watch) returns swept and fault.fault_of(watch, pull, 0, unit) is some(blamed) {
    swept.lists(blamed, chime.time_shown(watch, pull))
  }

  a_rack_lands_where_it_can(watch, pull, :hour)
  if fault.fault_of(watch, pull, 0, unit) is some(blamed) {
    prove is_heard(watch, unit, chime.time_shown(watch, pull))
    a_blamed_step_is_suspect(watch, pull, unit, blamed)
    time = chime.time_shown(watch, pull)
    the_dial_owes(unit, time)
    struck = if blamed.cause == :out_of_reach { locked } else { blamed.struck }
    if sweep(watch) returns swept {
      prove has_finding(unit, blamed.step, struck, time, swept.findings[Int(unit)])
    }
  }
}
