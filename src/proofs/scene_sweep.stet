// Why the walk from scene to scene is right.
part of scene_sweep

spec fn has_just_the_faults(watch: Movement, grace: Grace, faults: Set<Fault>, time: Int) -> Bool {
  every found: Fault { faults.has(found) == can_show(watch, grace, found, time) }
}

// Each finding is kept under its own fault, which a pull has at its first moment.
spec fn are_shown(watch: Movement, grace: Grace, found: Map<Fault, Finding>, until: Int) -> Bool {
  every each: Fault {
    if found.get(each) is some(finding) {
      finding.fault() == each
        and 0 <= finding.first < min(until, twelve_hours)
        and can_show(watch, grace, each, finding.first)
    }
  }
}

spec fn misses_none(watch: Movement, grace: Grace, found: Map<Fault, Finding>, until: Int) -> Bool {
  every time in 0..until {
    every each: Fault {
      if can_show(watch, grace, each, time) {
        found.get(each) is some(finding) and finding.first <= time
      }
    }
  }
}

// A fault's finding keeps its first moment, and one is added just if the fault is noted.
spec fn is_kept_or_new(
  before: Map<Fault, Finding>,
  after: Map<Fault, Finding>,
  each: Fault,
  is_noted: Bool,
  time: Int,
) -> Bool {
  if before.get(each) is some(was) {
    return after.get(each) is some(now) and now.fault() == was.fault() and now.first == was.first
  }

  if after.get(each) is some(new) {
    is_noted and new.fault() == each and new.first == time
  } else {
    not is_noted
  }
}

proof fn a_scene_lasts(
  now: Scene,
  watch: Movement,
  timetable: Timetable,
  whole: Leeway,
  grace: Grace,
  faults: Set<Fault>,
  time: Time,
) {
  require timetable.is_of(watch),
    whole.is_all_of(watch),
    now.is_at(timetable, whole, grace, time),
    every found: Fault { faults.has(found) == now.gives(watch, found) }

  claim has_just_the_faults(watch, grace, faults, time)
  claim can_be_faulty(watch, grace, time) == not faults.is_empty()

  prove every found: Fault {
    now.gives(watch, found) == can_show(watch, grace, found, time)
  } by {
    scene.a_scene_gives_what_pulls_show(now, watch, timetable, whole, grace, found, time)
  }

  if faults.keys().first() is some(found) { prove can_show(watch, grace, found, time) }
}
