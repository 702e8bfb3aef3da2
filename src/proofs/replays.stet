// Why a finding's example has its fault, if each rack is tried alone.
part of sweep

// This shift is within the cam's play, and puts the step under the feeler for the time shown.
spec fn is_aimed(watch: Movement, unit: Unit, step: Int, shown: Int, shift: Int) -> Bool {
  -watch.play(unit.cam_part()) <= shift <= watch.play(unit.cam_part())
    and is_under_feeler(watch, unit, step, shown - lead(watch, unit) - shift)
}

// Where the pinion is as this rack lands, if the last lands at the time shown.
spec fn landing_for(watch: Movement, unit: Unit, shown: Int) -> Int {
  (shown - watch.longest_fall()).floor_mod(twelve_hours) + watch.rack(unit).fall
}

// A pull before twelve o'clock can land after it, and the cams are then as they were.
proof fn the_dial_comes_round(watch: Movement, unit: Unit, step: Int, shown: Int, shift: Int) {
  claim is_under_feeler(watch, unit, step, landing_for(watch, unit, shown) - shift)
    == is_under_feeler(watch, unit, step, shown - lead(watch, unit) - shift)
}

proof fn the_next_edge_is_within_play(
  watch: Movement,
  unit: Unit,
  step: Int,
  shown: Int,
  passed: Int,
) {
  spec play = watch.play(unit.cam_part())
  spec landing = landing_for(watch, unit, shown)
  spec next = passed + (step - passed).floor_mod(unit.steps)

  require can_be_on(watch, unit, step, shown),
    step_start(watch, unit, passed) <= landing - play < step_start(watch, unit, passed + 1)

  claim step_start(watch, unit, next) <= landing + play
  claim is_under_feeler(watch, unit, step, max(landing - play, step_start(watch, unit, next)))

  // The step is under the feeler somewhere within the play, and `next` is its first chance.
  shift = some_aim(watch, unit, step, shown)
  some_shift_is_aimed(watch, unit, step, shown)
  cams.a_step_has_arrived(watch, unit, step, landing - shift)
  count = cams.last_arrival(watch, unit, step, landing - shift)
  cams.edges_are_in_order(watch, unit, count + 1, passed)
  prove passed <= next <= count and next.floor_mod(unit.steps) == step
  cams.edges_are_in_order(watch, unit, next, next + 1)
  cams.a_step_follows_its_edge(
    watch,
    unit,
    next,
    max(landing - play, step_start(watch, unit, next)),
  )
}

spec fn some_aim(watch: Movement, unit: Unit, step: Int, shown: Int) -> Int {
  play = watch.play(unit.cam_part())
  min(past(unit, window_start(watch, unit, step), shown) - play, play)
}

proof fn some_shift_is_aimed(watch: Movement, unit: Unit, step: Int, shown: Int) {
  require 0 <= step < unit.steps, can_land(watch, unit, step, shown)

  claim is_aimed(watch, unit, step, shown, some_aim(watch, unit, step, shown))
}

proof fn an_aimed_rack_lands(watch: Movement, pull: Pull, unit: Unit, step: Int) {
  spec shown = chime.time_shown(watch, pull)
  spec shift = pull.slack.of(unit.cam_part())

  require is_aimed(watch, unit, step, shown, shift), watch.cam(unit).surprise == 0

  claim chime.land(watch, pull, unit).step == step

  the_dial_comes_round(watch, unit, step, shown, shift)
  cams.one_step_is_under_the_feeler(watch, unit, step, landing_for(watch, unit, shown) - shift)
}

proof fn the_dial_owes(unit: Unit, time: Time) {
  claim unit.step_due(time) == step_owed(unit, time)
  claim unit.blows_due(unit.step_due(time)) == blows_owed(unit, time)
}

proof fn a_real_finding_shows(watch: Movement, found: Finding, pull: Pull) {
  require are_racks_apart(watch, 0),
    is_real(watch, found),
    pull.percent == 100,
    is_within_play(watch, pull.slack),
    chime.time_shown(watch, pull) == found.first,
    is_aimed(watch, found.unit, found.step, found.first, pull.slack.of(found.unit.cam_part())),
    gives(watch, pull.slack, found.unit, found.step, found.fault().count()),
    found.unit == :hour or chime.is_released(watch, pull)

  claim shows(watch, 0, pull, found.fault(), found.first)

  an_aimed_rack_lands(watch, pull, found.unit, found.step)
  the_dial_owes(found.unit, found.first)
}

// Either the rack shows its miscount, or the hammers stay locked, which is the hour rack's fault.
proof fn a_miscount_has_a_pull(watch: Movement, unit: Unit, step: Int, time: Time) {
  require are_racks_apart(watch, 0), 0 <= step < unit.steps, is_suspect(watch, unit, step, time)

  claim can_be_faulty(watch, 0, time)

  due = blows_owed(unit, time)
  counts.a_miscount_has_a_slack(watch, unit, step, due)
  some_shift_is_aimed(watch, unit, step, time)
  slack = counts.miscounting_slack(watch, unit, step, due)
  pull = pull_for(watch, time, slack, unit, some_aim(watch, unit, step, time))
  prove is_within_play(watch, pull.slack) and not gives(watch, pull.slack, unit, step, due)
  the_dial_owes(unit, time)
  an_aimed_rack_lands(watch, pull, unit, step)
  blamed = fault.fault_of(watch, pull, 0, if chime.is_released(watch, pull) { unit } else { :hour })
  prove blamed is not none
}

proof fn a_suspect_has_a_pull(watch: Movement, unit: Unit, time: Time) {
  require are_racks_apart(watch, 0)

  claim if has_suspect(watch, unit, unit.steps, time) { can_be_faulty(watch, 0, time) }

  prove every step in 0..unit.steps {
    if is_suspect(watch, unit, step, time) { can_be_faulty(watch, 0, time) }
  } by {
    a_miscount_has_a_pull(watch, unit, step, time)
  }
}

proof fn a_marked_time_has_a_fault(watch: Movement, time: Time) {
  require are_racks_apart(watch, 0)

  claim if sweep_each_rack(watch) returns swept and swept.is_wrong_at(time) {
    can_be_faulty(watch, 0, time)
  }

  // A time is only called wrong if one of the racks has a suspect step then.
  prove every unit: Unit {
    if has_suspect(watch, unit, unit.steps, time) { can_be_faulty(watch, 0, time) }
  } by {
    a_suspect_has_a_pull(watch, unit, time)
  }
}

proof fn a_lone_fault_is_listed(watch: Movement, pull: Pull, unit: Unit) {
  require are_racks_apart(watch, 0), is_within_play(watch, pull.slack)

  claim if sweep_each_rack(watch) returns swept
      and fault.fault_of(watch, pull, 0, unit) is some(blamed) {
    swept.lists(blamed, chime.time_shown(watch, pull))
  }

  a_rack_lands_in_its_window(watch, pull, :hour)
  if fault.fault_of(watch, pull, 0, unit) is some(blamed) {
    prove is_heard(watch, unit, chime.time_shown(watch, pull))
    a_blamed_step_is_suspect(watch, pull, unit, blamed)
    time = chime.time_shown(watch, pull)
    the_dial_owes(unit, time)
    struck = if blamed.cause == :out_of_reach { locked } else { blamed.struck }
    if sweep_each_rack(watch) returns swept {
      prove has_finding(unit, blamed.step, struck, time, swept.findings[Int(unit)])
    }
  }
}
