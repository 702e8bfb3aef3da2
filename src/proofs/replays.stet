// Why a finding's example has its fault, if each rack is tried alone.
part of sweep

proof fn the_dial_owes(unit: Unit, time: Time) {
  claim unit.step_due(time) == step_owed(unit, time)
  claim unit.blows_due(unit.step_due(time)) == blows_owed(unit, time)
}

proof fn a_real_finding_shows(watch: Movement, found: Finding, pull: Pull) {
  require are_racks_apart(watch, 0),
    is_real(watch, found),
    pull.percent == 100,
    is_within_play(watch, pull.slack),
    chime.time_shown(watch, pull) == found.first,
    is_aimed(watch, found.unit, found.step, found.first, pull.slack.of(found.unit.cam_part())),
    gives(watch, pull.slack, found.unit, found.step, found.fault().count()),
    found.unit == :hour or chime.is_released(watch, pull)

  claim shows(watch, 0, pull, found.fault(), found.first)

  an_aimed_rack_lands(watch, pull, found.unit, found.step)
  the_dial_owes(found.unit, found.first)
}

// Either the rack shows its miscount, or the hammers stay locked, which is the hour rack's fault.
proof fn a_miscount_has_a_pull(watch: Movement, unit: Unit, step: Int, time: Time) {
  require are_racks_apart(watch, 0), 0 <= step < unit.steps, is_suspect(watch, unit, step, time)

  claim can_be_faulty(watch, 0, time)

  due = blows_owed(unit, time)
  counts.a_miscount_has_a_slack(watch, unit, step, due)
  some_shift_is_aimed(watch, unit, step, time)
  slack = counts.miscounting_slack(watch, unit, step, due)
  pull = pull_for(watch, time, slack, unit, some_aim(watch, unit, step, time))
  prove is_within_play(watch, pull.slack) and not gives(watch, pull.slack, unit, step, due)
  the_dial_owes(unit, time)
  an_aimed_rack_lands(watch, pull, unit, step)
  blamed = fault.fault_of(watch, pull, 0, if chime.is_released(watch, pull) { unit } else { :hour })
  prove blamed is not none
}

proof fn a_suspect_has_a_pull(watch: Movement, unit: Unit, time: Time) {
  require are_racks_apart(watch, 0)

  claim if has_suspect(watch, unit, unit.steps, time) { can_be_faulty(watch, 0, time) }

  prove every step in 0..unit.steps {
    if is_suspect(watch, unit, step, time) { can_be_faulty(watch, 0, time) }
  } by {
    a_miscount_has_a_pull(watch, unit, step, time)
  }
}

proof fn a_marked_time_has_a_fault(watch: Movement, time: Time) {
  require are_racks_apart(watch, 0)

  claim if sweep_each_rack(watch) returns swept and swept.is_wrong_at(time) {
    can_be_faulty(watch, 0, time)
  }

  // A time is only called wrong if one of the racks has a suspect step then.
  prove every unit: Unit {
    if has_suspect(watch, unit, unit.steps, time) { can_be_faulty(watch, 0, time) }
  } by {
    a_suspect_has_a_pull(watch, unit, time)
  }
}

proof fn a_lone_fault_is_listed(watch: Movement, pull: Pull, unit: Unit) {
  require are_racks_apart(watch, 0), is_within_play(watch, pull.slack)

  claim if sweep_each_rack(watch) returns swept
      and fault.fault_of(watch, pull, 0, unit) is some(blamed) {
    swept.lists(blamed, chime.time_shown(watch, pull))
  }

  a_rack_lands_where_it_can(watch, pull, :hour)
  if fault.fault_of(watch, pull, 0, unit) is some(blamed) {
    prove is_heard(watch, unit, chime.time_shown(watch, pull))
    a_blamed_step_is_suspect(watch, pull, unit, blamed)
    time = chime.time_shown(watch, pull)
    the_dial_owes(unit, time)
    struck = if blamed.cause == :out_of_reach { locked } else { blamed.struck }
    if sweep_each_rack(watch) returns swept {
      prove has_finding(unit, blamed.step, struck, time, swept.findings[Int(unit)])
    }
  }
}
