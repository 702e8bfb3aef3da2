// The sweep for a grace or a surprise piece, with which the racks depend on each other. It walks
// through the twelve hours, from each scene to the next. Its replays are in scene_replay.stet.
part proofs/scene_sweep

import ./dial { Time, hour, twelve_hours }
import ./fault { Fault, Grace }
import ./findings { Finding, Sweep }
import ./leeway { Leeway, Timetable }
import ./movement { Movement, Unit }
import ./scene { Scene, can_be_faulty, can_show }
import ./spans { Spans, covers }

pub fn sweep(watch: Movement, grace: Grace) -> Sweep {
  claim every time in 0..twelve_hours {
    result.is_wrong_at(time) == can_be_faulty(watch, grace, time)
  }

  claim every unit: Unit {
    every found in result.findings[Int(unit)] {
      found.unit == unit
        and can_show(watch, grace, found.fault(), found.first)
        and 0 <= found.first < twelve_hours
    }
  }

  claim every time in 0..twelve_hours {
    every blamed: Fault {
      if can_show(watch, grace, blamed, time) { result.lists(blamed, time) }
    }
  }

  (timetable, whole) = (Timetable(watch), Leeway(watch))
  var wrong = Spans(twelve_hours, room: 16), found = Map<Fault, Finding>(), time = 0
  while time < twelve_hours {
    // The times so far have just their faults marked and noted.
    invariant every at in 0..twelve_hours {
      covers(wrong.all, at) == (at < time and can_be_faulty(watch, grace, at))
    }

    invariant are_shown(watch, grace, found, time) and misses_none(watch, grace, found, time)

    now = Scene(timetable, whole, grace, time)
    faults = now.faults(watch)
    prove every at in time..now.until {
      has_just_the_faults(watch, grace, faults, at)
        and can_be_faulty(watch, grace, at) == not faults.is_empty()
    } by {
      a_scene_lasts(now, watch, timetable, whole, grace, faults, at)
    }

    if not faults.is_empty() { wrong.add(time, now.until) }
    note_faults(edit found, faults, time, now.until - time)
    time = now.until
  }

  findings = [findings_of(found, :hour), findings_of(found, :quarter), findings_of(found, :minute)]
  Sweep { wrong_once: wrong, wrong_hourly: Spans(hour, room: 0), findings }
}

fn note_faults(edit found: Map<Fault, Finding>, faults: Set<Fault>, time: Time, duration: Int) {
  claim every each: Fault {
    is_kept_or_new(old found, found, each, faults.has(each), time)
  }

  for each in faults {
    invariant every other: Fault {
      is_kept_or_new(old found, found, other, faults.has(other) and not _rest.has(other), time)
    }

    found.get_or_insert(each, Finding(each, first: time, duration: 0)).duration += i32(duration)
  }
}

fn findings_of(found: Map<Fault, Finding>, unit: Unit) -> List<Finding> {
  claim every finding in result {
    finding.unit == unit and any each: Fault { found.get(each) == finding }
  }

  claim every each: Fault {
    if found.get(each) is some(finding) and finding.unit == unit { result.has(finding) }
  }

  found.values().filter(finding => finding.unit == unit)
}
