// Why the walk from scene to scene is right, and so why the sweep is, whichever way it goes.
part of sweep

pub spec fn can_be_faulty(watch: Movement, grace: Grace, time: Int) -> Bool {
  any found: Fault { can_show(watch, grace, found, time) }
}

// It's a real fault, in the terms that its way of sweeping uses.
pub spec fn has_a_replay(watch: Movement, grace: Grace, found: Finding) -> Bool {
  if are_racks_apart(watch, grace) { return is_real(watch, found) }
  can_show(watch, grace, found.fault(), found.first)
}

// The fault is listed, from this time or an earlier one.
spec fn Sweep.lists(self, blamed: Fault, time: Int) -> Bool {
  any found in @findings[Int(blamed.unit)] { found.fault() == blamed and found.first <= time }
}

spec fn has_just_the_faults(watch: Movement, grace: Grace, faults: Set<Fault>, time: Int) -> Bool {
  every found: Fault { faults.has(found) == can_show(watch, grace, found, time) }
}

// Each finding is kept under its own fault, which a pull has at its first moment.
spec fn are_shown(watch: Movement, grace: Grace, found: Map<Fault, Finding>, until: Int) -> Bool {
  every each: Fault {
    if found.get(each) is some(finding) {
      finding.fault() == each
        and 0 <= finding.first < min(until, twelve_hours)
        and can_show(watch, grace, each, finding.first)
    }
  }
}

spec fn misses_none(watch: Movement, grace: Grace, found: Map<Fault, Finding>, until: Int) -> Bool {
  every time in 0..until {
    every each: Fault {
      if can_show(watch, grace, each, time) {
        found.get(each) is some(finding) and finding.first <= time
      }
    }
  }
}

// A fault's finding keeps its first moment, and one is added just if the fault is noted.
spec fn is_kept_or_new(
  before: Map<Fault, Finding>,
  after: Map<Fault, Finding>,
  each: Fault,
  is_noted: Bool,
  time: Int,
) -> Bool {
  if before.get(each) is some(was) {
    return after.get(each) is some(now) and now.fault() == was.fault() and now.first == was.first
  }

  if after.get(each) is some(new) {
    is_noted and new.fault() == each and new.first == time
  } else {
    not is_noted
  }
}

proof fn a_scene_lasts(
  now: Scene,
  watch: Movement,
  timetable: Timetable,
  whole: Leeway,
  grace: Grace,
  faults: Set<Fault>,
  time: Time,
) {
  require timetable.is_of(watch),
    whole.is_all_of(watch),
    now.is_at(timetable, whole, grace, time),
    every found: Fault { faults.has(found) == now.gives(watch, found) }

  claim has_just_the_faults(watch, grace, faults, time)
  claim can_be_faulty(watch, grace, time) == not faults.is_empty()

  prove every found: Fault {
    now.gives(watch, found) == can_show(watch, grace, found, time)
  } by {
    scene.a_scene_gives_what_pulls_show(now, watch, timetable, whole, grace, found, time)
  }

  if faults.keys().first() is some(found) { prove can_show(watch, grace, found, time) }
}

pub proof fn a_fault_is_swept(watch: Movement, pull: Pull, grace: Grace, unit: Unit) {
  spec time = chime.time_shown(watch, pull)

  require is_within_play(watch, pull.slack)

  claim if sweep(watch, grace) returns swept
      and fault.fault_of(watch, pull, grace, unit) is some(blamed) {
    swept.is_wrong_at(time)
      and any found in swept.findings[Int(unit)] { found.fault() == blamed and found.first <= time }
  }

  if are_racks_apart(watch, grace) {
    a_lone_fault_is_swept(watch, pull, unit)
    a_lone_fault_is_listed(watch, pull, unit)
  } else if fault.fault_of(watch, pull, grace, unit) is some(blamed) {
    prove blamed.unit == unit and shows(watch, grace, pull, blamed, time)
    prove can_show(watch, grace, blamed, time)
  }
}

pub proof fn a_swept_time_has_a_fault(watch: Movement, grace: Grace, time: Time) {
  claim if sweep(watch, grace) returns swept and swept.is_wrong_at(time) {
    can_be_faulty(watch, grace, time)
  }

  if are_racks_apart(watch, grace) { a_marked_time_has_a_fault(watch, time) }
}
