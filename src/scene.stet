// Every fault that a full pull can have if its racks land at one moment.
//
// A rack can't be judged alone. A surprise piece makes its step depend on the one above, and with a
// grace the three steps together say which minute it's judged against. But at most four sets of
// steps read the other minute that's within the grace, and any other set that has a rack on its
// step is as good as the next. So each step is tried with five readings.
part proofs/scene

import ./chime { Pull, Slack }
import ./counts { Counts, Lean, can_reach, can_strike, locked }
import ./dial { Time, minute, twelve_hours }
import ./fault { Fault, Grace, Minutes }
import ./leeway {
  Leeway, Steps, Timetable, a_pull_has_steps_that_meet, a_window_is_open_if_it_can_land,
  an_aimed_pull_lands, next_half_quarter, steps_that_can_meet_are_found,
}
import ./movement { Movement, Unit, arm_steps }
import ./terms { is_within_play }

pub data Scene {
  shown: Time,
  minutes: Minutes,
  // Each rack's and step's window, with the piece in and with it out.
  is_open: [[[Bool; 2]; 60]; 3],
  until: Int,  // All of it stays the same up to this time.
}

pub fn Scene.new(timetable: Timetable, leeway: Leeway, grace: Grace, shown: Time) -> Scene {
  claim shown < result.until <= twelve_hours
  claim every time in shown..result.until { result.is_at(timetable, leeway, grace, time) }

  var scene = Scene {
    shown,
    minutes: Minutes(shown, grace),
    is_open: [[[false; 2]; 60]; 3],
    until: min(minutes_change(shown, grace), next_half_quarter(shown)),
  }

  spec first_change = scene.until
  for done, unit in Unit.all {
    invariant shown < scene.until <= first_change

    for step in 0..unit.steps {
      // The steps so far have their windows noted, and none of those changes before `until`.
      invariant every time in shown..scene.until {
        scene.has_windows(timetable, leeway, unit, step, time) and every other: Unit {
          Int(other) >= done or scene.has_windows(timetable, leeway, other, other.steps, time)
        }
      }

      (tucked, out) =
        (timetable.window(leeway, unit, step, false), timetable.window(leeway, unit, step, true))
      scene.is_open[Int(unit)][step] = [tucked.wait(shown) == 0, out.wait(shown) == 0]
      scene.until = min(scene.until, min(tucked.next_change(shown), out.next_change(shown)))
    }
  }

  scene
}

// When the minute next turns, or the grace lets go of the last one or reaches the next.
fn minutes_change(shown: Time, grace: Grace) -> Int {
  claim shown < result <= twelve_hours
  claim every time in shown..result { Minutes(time, grace) == Minutes(shown, grace) }

  start = dial.start_of_minute(shown)
  if shown < start + grace { return start + grace }
  if shown < start + minute - grace { start + minute - grace } else { start + minute }
}

// Whether a rack can land on this step, if the one above it lands on that.
fn Scene.allows(self, unit: Unit, step: Int, above: Int?) -> Bool {
  @is_open[Int(unit)][step][Int(unit.is_piece_out(above, @shown))]
}

// Whether a set of steps reads the other minute that's within the grace.
pub type Reading =
  | ordinary          // It doesn't.
  | graced(arm: Arm)  // It does, with the minute rack on this arm of its cam.

type Arm = Int where 0 <= it < Unit.minute.steps / arm_steps

pub const readings: List<Reading> = [:ordinary, :graced(0), :graced(1), :graced(2), :graced(3)]

// Steps with this reading that the racks can land on together, one of them on the step that's
// given.
pub fn Scene.steps_for(
  self,
  watch: Movement,
  unit: Unit,
  step: Int,
  reading: Reading,
) -> [Int; 3]? {
  require 0 <= step < unit.steps

  match reading {
    :ordinary => @ordinary_steps(watch, unit, step)
    :graced(arm) => @graced_steps(watch, unit, step, arm)
  }
}

// An arm has just one set of steps that reads the other minute.
fn Scene.graced_steps(self, watch: Movement, unit: Unit, step: Int, arm: Arm) -> [Int; 3]? {
  claim every steps: [Int; 3] {
    (result == steps) == @fits(watch, steps, unit, step, :graced(arm))
  }

  steps = [
    Unit.hour.step_due(@minutes.graced),
    Unit.quarter.step_due(@minutes.graced),
    arm * arm_steps + Unit.minute.step_due(@minutes.graced) % arm_steps,
  ]

  is_found = steps[Int(unit)] == step
    and @minutes.is_other_read(steps)
    and @allows(:hour, steps[0], none)
    and @allows(:quarter, steps[1], steps[0])
    and @allows(:minute, steps[2], steps[1])
    and gets_its_turn(watch, unit, steps[0])
  if is_found { steps } else { none }
}

// The first set of steps that doesn't read it, since any is as good as the next.
fn Scene.ordinary_steps(self, watch: Movement, unit: Unit, step: Int) -> [Int; 3]? {
  require 0 <= step < unit.steps

  claim if result is some(steps) { @fits(watch, steps, unit, step, :ordinary) }
  claim every steps: [Int; 3] {
    if @fits(watch, steps, unit, step, :ordinary) { result is not none }
  }

  var first = [0; 3], end = [Unit.hour.steps, Unit.quarter.steps, Unit.minute.steps]
  (first[Int(unit)], end[Int(unit)]) = (step, step + 1)
  for hour_step in first[0]..end[0] {
    // No steps that come before these will do.
    invariant every steps: [Int; 3] {
      if @fits(watch, steps, unit, step, :ordinary) { steps[0] >= hour_step }
    }

    if not @allows(:hour, hour_step, none) or not gets_its_turn(watch, unit, hour_step) { continue }
    for quarter_step in first[1]..end[1] {
      invariant every steps: [Int; 3] {
        if @fits(watch, steps, unit, step, :ordinary) {
          steps[0] > hour_step or steps[1] >= quarter_step
        }
      }

      if not @allows(:quarter, quarter_step, hour_step) { continue }
      for minute_step in first[2]..end[2] {
        steps = [hour_step, quarter_step, minute_step]
        if @allows(:minute, minute_step, quarter_step) and not @minutes.is_other_read(steps) {
          return steps
        }
      }
    }
  }

  none
}

// The hour rack is judged on any step, and the others only if it can let the hammers go.
fn gets_its_turn(watch: Movement, unit: Unit, hour_step: Int) -> Bool {
  unit == :hour or can_reach(watch, hour_step)
}

pub fn Scene.faults(self, watch: Movement) -> Set<Fault> {
  claim every found: Fault { result.has(found) == @gives(watch, found) }

  var faults = Set<Fault>()
  for done, unit in Unit.all {
    // It has just the faults of the steps so far.
    invariant every found: Fault {
      faults.has(found) == (Int(found.unit) < done and @gives(watch, found))
    }

    for step in 0..unit.steps {
      invariant every found: Fault {
        faults.has(found)
          == (@gives(watch, found)
            and (Int(found.unit) < done or (found.unit == unit and found.step < step)))
      }

      if @is_open[Int(unit)][step] != [false, false] { @add_faults(edit faults, watch, unit, step) }
    }
  }

  faults
}

fn Scene.add_faults(self, edit faults: Set<Fault>, watch: Movement, unit: Unit, step: Int) {
  claim every found: Fault {
    faults.has(found)
      == ((old faults).has(found)
        or (found.unit == unit and found.step == step and @gives(watch, found)))
  }

  prove every witness: Witness {
    if @has(watch, witness) { @is_tried(watch, witness) }
  } by {
    // Its slack gives its count, so the loops below come to it.
    a_witness_has_its_count(self, watch, witness)
  }

  possible = Counts(watch, unit, step)
  for done, reading in readings {
    // It has gained only faults of this step, and all of those that the readings so far give.
    invariant @has_gained(watch, old faults, faults, unit, step)
    invariant every witness: Witness {
      if @has_of_step(watch, witness, unit, step)
          and readings[..done].has(@reading_of(witness.steps)) {
        faults.has(witness.found)
      }
    }

    if possible.is_only(@due(unit, reading)) { continue }

    steps = @steps_for(watch, unit, step, reading) else continue
    for struck in locked..unit.teeth + 1 {
      invariant @has_gained(watch, old faults, faults, unit, step)
      invariant every witness: Witness {
        if @has_of_step(watch, witness, unit, step)
            and (readings[..done].has(@reading_of(witness.steps))
              or (@reading_of(witness.steps) == reading and witness.found.count() < struck)) {
          faults.has(witness.found)
        }
      }

      if not possible.has(struck) { continue }
      if @try_count(watch, steps, unit, struck) is some((found, _)) { faults.add(found) }
    }
  }
}

// What the rack should strike with this reading, unless all three are right for the hands.
fn Scene.due(self, unit: Unit, reading: Reading) -> Int {
  unit.blows_at(if reading == :ordinary { @minutes.hands } else { @minutes.graced })
}

// The rack's fault in striking this count on these steps, and a slack that gives it. If the count
// is the hands' but the steps read the other minute, it's only a fault when another rack miscounts
// too.
pub fn Scene.try_count(
  self,
  watch: Movement,
  steps: [Int; 3],
  unit: Unit,
  struck: Int,
) -> (Fault, Slack)? {
  claim if @meets(steps) and result is some((found, slack)) {
    found.unit == unit
      and found.step == steps[Int(unit)]
      and @has(watch, Witness { steps, slack, found })
      and @gives(watch, found)
  }

  claim every witness: Witness {
    if @can_stand_in(watch, steps, witness)
        and witness.found.unit == unit
        and witness.found.count() == struck {
      result is some((found, _)) and found == witness.found
    }
  } by {
    a_leaning_slack_has_the_fault(self, watch, steps, witness)
  }

  @try_lean(watch, steps, unit, struck, :deep) else @try_lean(watch, steps, unit, struck, :shallow)
}

fn Scene.try_lean(
  self,
  watch: Movement,
  steps: [Int; 3],
  unit: Unit,
  struck: Int,
  lean: Lean,
) -> (Fault, Slack)? {
  slack = try counts.leaning_slack(watch, steps, unit, struck, lean)
  (try fault.fault_on(watch, slack, steps, @minutes, unit), slack)
}

pub fn all_of(steps: [Int; 3]) -> Steps { [steps[0], steps[1], steps[2]] }
