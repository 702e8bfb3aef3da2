// What a sweep finds, whichever of the two it is. All times are those shown when the racks land.
import ./dial { Time, hour }
import ./fault { Cause, Fault }
import ./movement { Unit }
import ./spans { Spans, covers }

// There can be thousands, so a finding holds only what's needed to make its fault and its example.
pub data Finding {
  unit: Unit,
  step: u8,
  due: u8,
  struck: u8,
  cause: Cause,
  first: i32,     // When it can first happen.
  duration: i32,  // For how many milliseconds of the twelve hours it can happen.
}

pub fn Finding.new(found: Fault, first: Time, duration: Int) -> Finding {
  Fault { unit, step, due, struck, cause } = found
  Finding {
    unit,
    step: u8(step),
    due: u8(due),
    struck: u8(struck),
    cause,
    first: i32(first),
    duration: i32(duration),
  }
}

pub fn Finding.fault(self) -> Fault {
  Fault { unit: @unit, step: @step, due: @due, struck: @struck, cause: @cause }
}

pub data Sweep {
  wrong_once: Spans,             // Within the twelve hours.
  wrong_hourly: Spans,           // Within every hour.
  findings: [List<Finding>; 3],  // For each rack.
}

pub fn Sweep.has_findings(self) -> Bool { @findings.any(of_rack => not of_rack.is_empty()) }

// Whether the sweep says that a chime can be wrong when the racks land at this time.
pub spec fn Sweep.is_wrong_at(self, time: Int) -> Bool {
  covers(@wrong_once.all, time) or covers(@wrong_hourly.all, time % hour)
}

// The fault is listed, from this time or an earlier one.
pub spec fn Sweep.lists(self, blamed: Fault, time: Int) -> Bool {
  any found in @findings[Int(blamed.unit)] { found.fault() == blamed and found.first <= time }
}
