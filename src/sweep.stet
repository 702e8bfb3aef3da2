// Finds every moment in twelve hours at which a full pull can chime wrongly. Trying each second
// would miss a fault that lasts for less, as most faults of play do.
//
// There are two sweeps, each with its own replays, and this module chooses between them.
// scene_sweep.stet can take any movement and any grace. rack_sweep.stet is much faster, but needs
// each rack to be judged alone. A test compares the two.
part proofs/sweep

import ./chime { Pull }
import ./dial { Time, hour }
import ./fault { Cause, Fault, Grace }
import ./movement { Movement, Unit }
import ./rack_replay
import ./rack_sweep { are_racks_apart }
import ./scene { can_be_faulty, can_show, shows }
import ./scene_replay
import ./scene_sweep
import ./spans { Spans, covers }
import ./terms { is_uncrowded, is_within_play }

// There can be thousands, so a finding holds only what's needed to make its fault and its example.
pub data Finding {
  unit: Unit,
  step: u8,
  due: u8,
  struck: u8,
  cause: Cause,
  first: i32,     // When it can first happen.
  duration: i32,  // For how many milliseconds of the twelve hours it can happen.
}

pub data Sweep {
  wrong_once: Spans,             // Within the twelve hours.
  wrong_hourly: Spans,           // Within every hour.
  findings: [List<Finding>; 3],  // For each rack.
}

// Whether the sweep says that a chime can be wrong when the racks land at this time.
pub spec fn Sweep.is_wrong_at(self, time: Int) -> Bool {
  covers(@wrong_once.all, time) or covers(@wrong_hourly.all, time % hour)
}

// Each rack's findings are its own, and each is a fault that really can happen.
pub spec fn Sweep.has_real_findings(self, watch: Movement, grace: Grace) -> Bool {
  every unit: Unit {
    every found in @findings[Int(unit)] { found.unit == unit and has_a_replay(watch, grace, found) }
  }
}

pub fn sweep(watch: Movement, grace: Grace) -> Sweep {
  claim result.has_real_findings(watch, grace)

  if are_racks_apart(watch, grace) {
    rack_sweep.sweep(watch)
  } else {
    scene_sweep.sweep(watch, grace)
  }
}

pub fn Finding.new(found: Fault, first: Time, duration: Int) -> Finding {
  Fault { unit, step, due, struck, cause } = found
  Finding {
    unit,
    step: u8(step),
    due: u8(due),
    struck: u8(struck),
    cause,
    first: i32(first),
    duration: i32(duration),
  }
}

pub fn Finding.fault(self) -> Fault {
  Fault { unit: @unit, step: @step, due: @due, struck: @struck, cause: @cause }
}

// The first pull that has the fault.
pub fn Finding.example(self, watch: Movement, grace: Grace) -> Pull {
  claim if is_uncrowded(watch) and has_a_replay(watch, grace, self) {
    shows(watch, grace, result, @fault(), @first)
  }

  if are_racks_apart(watch, grace) { return rack_replay.example(watch, self) }
  scene_replay.example(watch, grace, @fault(), @first)
}

pub fn Sweep.has_findings(self) -> Bool { @findings.any(of_rack => not of_rack.is_empty()) }
