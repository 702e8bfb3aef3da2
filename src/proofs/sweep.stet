// Why the sweep is right, whichever way it goes.
part of sweep

// It's a real fault, in the terms that its way of sweeping uses.
pub spec fn has_a_replay(watch: Movement, grace: Grace, found: Finding) -> Bool {
  if are_racks_apart(watch, grace) { return rack_sweep.is_real(watch, found) }
  can_show(watch, grace, found.fault(), found.first)
}

// Each rack's findings are its own, and each is a fault that really can happen.
pub spec fn has_real_findings(swept: Sweep, watch: Movement, grace: Grace) -> Bool {
  every unit: Unit {
    every found in swept.findings[Int(unit)] {
      found.unit == unit and has_a_replay(watch, grace, found)
    }
  }
}

pub proof fn a_fault_is_swept(watch: Movement, pull: Pull, grace: Grace, unit: Unit) {
  spec time = chime.time_shown(watch, pull)

  require is_within_play(watch, pull.slack)

  claim if sweep(watch, grace) returns swept
      and fault.fault_of(watch, pull, grace, unit) is some(blamed) {
    swept.is_wrong_at(time)
      and any found in swept.findings[Int(unit)] { found.fault() == blamed and found.first <= time }
  }

  if are_racks_apart(watch, grace) {
    rack_sweep.a_lone_fault_is_swept(watch, pull, unit)
    rack_sweep.a_lone_fault_is_listed(watch, pull, unit)
  } else if fault.fault_of(watch, pull, grace, unit) is some(blamed) {
    prove blamed.unit == unit and shows(watch, grace, pull, blamed, time)
    prove can_show(watch, grace, blamed, time)
  }
}

pub proof fn a_swept_time_has_a_fault(watch: Movement, grace: Grace, time: Time) {
  claim if sweep(watch, grace) returns swept and swept.is_wrong_at(time) {
    can_be_faulty(watch, grace, time)
  }

  if are_racks_apart(watch, grace) { rack_sweep.a_marked_time_has_a_fault(watch, time) }
}
