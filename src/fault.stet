// Says whether a chime is wrong, and which rack and cam step are responsible.
import ./chime { Pull }
import ./movement { Movement, Unit }

pub type Cause =
  | out_of_reach  // The slide couldn't press the hour rack onto the step, so nothing struck.
  | wrong_step    // The rack landed on a step that doesn't stand for the time shown.
  | too_shallow   // It landed on the right step, but too few teeth passed their pallets.
  | too_deep      // It landed on the right step, but too many did.

pub data Fault {
  unit: Unit,  // Whose rack and cam.
  step: Int,   // The index of the step that the rack fell towards.
  due: Int,    // How many blows it should have given.
  struck: Int,
  cause: Cause,
}

// One fault for each rack that's responsible. Silence is the right answer to an incomplete pull.
pub fn faults(watch: Movement, pull: Pull) -> List<Fault> {
  claim every unit: Unit {
    if fault_of(watch, pull, unit) is some(found) { result.has(found) }
  }

  claim every found in result { fault_of(watch, pull, found.unit) == found }

  Unit.all.filter_map(unit => fault_of(watch, pull, unit))
}

pub fn fault_of(watch: Movement, pull: Pull, unit: Unit) -> Fault? {
  if pull.percent < 100 { return none }

  landing = chime.land(watch, pull, unit)
  step_due = unit.step_due(chime.time_shown(watch, pull))
  due = unit.blows_due(step_due)
  if not chime.is_released(watch, pull) {
    // The other racks never got their turn, so they aren't to blame.
    if unit != :hour { return none }
    return Fault { unit, step: landing.step, due, struck: 0, cause: :out_of_reach }
  }

  if landing.teeth == due { return none }
  cause = miscount_cause(is_on_its_step: landing.step == step_due, struck: landing.teeth, due: due)
  Fault { unit, step: landing.step, due, struck: landing.teeth, cause }
}

// Why a rack that got its turn struck the wrong number of blows.
pub fn miscount_cause(is_on_its_step: Bool, struck: Int, due: Int) -> Cause {
  if not is_on_its_step { :wrong_step } else if struck < due { :too_shallow } else { :too_deep }
}
