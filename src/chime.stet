// What one pull of the slide strikes.
//
// The pull drops each rack onto its cam. A rack is held from the moment that it lands, so the cams
// can turn on without changing what it will strike. Once all three have landed, the striking train
// gathers them back to rest in turn, and each tooth lets a hammer go as it passes the pallet.
import ./angle { Shift }
import ./dial { Time, second }
import ./movement { Hammer, Movement, Part, Unit, part_count }
import ./terms

// Where each part sits within its play. A positive shift makes a cam later, a rack deeper, the
// slide's travel longer, and a hammer's pallet further for a tooth to reach.
pub data Slack { shifts: [Shift; part_count] = [0; part_count] }

pub fn Slack.of(self, part: Part) -> Shift { @shifts[Int(part)] }
pub fn Slack.set(edit self, part: Part, shift: Shift) { @shifts[Int(part)] = shift }

pub type Percent = Int where 0 <= it <= 100

pub data Pull {
  time: Time,
  percent: Percent = 100,  // How much of the way to where the slide stops.
  slack: Slack = Slack {},
}

// The time that the chime should tell, which is when the last rack lands.
pub fn time_shown(watch: Movement, pull: Pull) -> Time {
  dial.time_at(pull.time + watch.longest_fall())
}

pub data Landing {
  step: Int,   // The index of the cam step that the rack falls onto.
  drop: Int,   // How far it falls.
  teeth: Int,  // How many of its teeth pass their pallets on the way.
}

pub fn land(watch: Movement, pull: Pull, unit: Unit) -> Landing {
  claim 0 <= result.step < unit.steps and 0 <= result.teeth <= unit.teeth

  land_on(watch, pull.slack, unit, steps_landed(watch, pull)[Int(unit)])
}

// The index of the step that each rack lands on. That decides whether the next cam's surprise piece
// is out, whichever rack lands first.
pub fn steps_landed(watch: Movement, pull: Pull) -> [Int; 3] {
  claim 0 <= result[0] < 12 and 0 <= result[1] < 4 and 0 <= result[2] < 60

  shown = time_shown(watch, pull)
  hours = step_felt(watch, pull, :hour, is_out: false)
  quarters = step_felt(watch, pull, :quarter, Unit.quarter.is_piece_out(hours, shown))
  [hours, quarters, step_felt(watch, pull, :minute, Unit.minute.is_piece_out(quarters, shown))]
}

pub fn step_felt(watch: Movement, pull: Pull, unit: Unit, is_out: Bool) -> Int {
  pinion = pull.time + watch.rack(unit).fall - pull.slack.of(unit.cam_part())
  watch.cam(unit).step_felt(pinion, is_out)
}

pub fn is_on_its_piece(watch: Movement, pull: Pull, unit: Unit) -> Bool {
  steps_landed(watch, pull)[Int(unit)] != step_felt(watch, pull, unit, is_out: false)
}

pub fn land_on(watch: Movement, slack: Slack, unit: Unit, step: Int) -> Landing {
  require 0 <= step < unit.steps

  claim result.step == step and 0 <= result.teeth <= unit.teeth
  claim result.drop == max(watch.cam(unit).steps[step].depth + slack.of(unit.rack_part()), 0)
  claim every tooth in 0..result.teeth { contact(watch, slack, unit, tooth) <= result.drop }
  claim result.teeth == unit.teeth or contact(watch, slack, unit, result.teeth) > result.drop
  claim result.drop == terms.drop_onto(watch, slack, unit, step)
  claim terms.passes(watch, slack, unit, step, result.teeth)

  drop = drop_on(watch, slack, unit, step)
  var teeth = 0
  while teeth < unit.teeth and contact(watch, slack, unit, teeth) <= drop { teeth += 1 }
  Landing { step, drop, teeth }
}

// However it sits, a rack can't go back past its rest.
pub fn drop_on(watch: Movement, slack: Slack, unit: Unit, step: Int) -> Int {
  max(watch.cam(unit).steps[step].depth + slack.of(unit.rack_part()), 0)
}

// How far from rest the rack is when this tooth meets its pallet.
pub fn contact(watch: Movement, slack: Slack, unit: Unit, tooth: Int) -> Int {
  require 0 <= tooth < unit.teeth

  watch.rack(unit).teeth[tooth] + slack.of(unit.hammer(tooth).part())
}

// How far the slide can drive the hour rack.
pub fn reach(watch: Movement, slack: Slack) -> Int { watch.travel + slack.of(:slide) }

// Whether the slide stops before it has pressed the hour rack onto this step.
pub fn falls_short(watch: Movement, slack: Slack, hour_step: Int) -> Bool {
  drop_on(watch, slack, :hour, hour_step) > reach(watch, slack)
}

// The all-or-nothing piece locks the hammers until the slide presses the hour rack against its cam.
pub fn is_released(watch: Movement, pull: Pull) -> Bool {
  pull.percent == 100 and not falls_short(watch, pull.slack, steps_landed(watch, pull)[0])
}

pub data Blow {
  unit: Unit,
  tooth: Int,
  hammer: Hammer,
  gathered: Int,  // How far the striking train has turned since the last rack landed.
}

pub fn blows(watch: Movement, pull: Pull) -> List<Blow> {
  var struck = List<Blow>()
  if not is_released(watch, pull) { return struck }

  struck.reserve_exact(Unit.hour.teeth + Unit.quarter.teeth + Unit.minute.teeth)
  hours_end = gather(watch, pull, :hour, 0, edit struck)
  quarters_end = gather(watch, pull, :quarter, hours_end, edit struck)
  _ = gather(watch, pull, :minute, quarters_end, edit struck)
  struck
}

// Adds one rack's blows, given the striking train's angle as it picks the rack up. Returns its
// angle when the rack is back at rest.
fn gather(watch: Movement, pull: Pull, unit: Unit, start: Int, edit struck: List<Blow>) -> Int {
  claim every other: Unit {
    struck.count(blow => blow.unit == other)
      == (old struck).count(blow => blow.unit == other)
        + if other == unit { land(watch, pull, unit).teeth } else { 0 }
  }

  claim struck.size == old struck.size + land(watch, pull, unit).teeth
  claim every i in 0..old struck.size { struck[i] == (old struck)[i] }
  claim every i in old struck.size..struck.size {
    struck[i].hammer == unit.hammer(struck.size - 1 - i)
  }

  claim every i in old struck.size..struck.size {
    struck[i].unit == unit and struck[i].tooth == struck.size - 1 - i
  }

  claim result == start + land(watch, pull, unit).drop
  claim every i in old struck.size..struck.size {
    struck[i].gathered == result - terms.pallet_at(watch, pull.slack, unit, struck.size - 1 - i)
  }

  landing = land(watch, pull, unit)
  at_rest = start + landing.drop
  for index in 0..landing.teeth {
    tooth = landing.teeth - 1 - index
    gathered = at_rest - contact(watch, pull.slack, unit, tooth)
    struck.push(Blow { unit, tooth, hammer: unit.hammer(tooth), gathered })
  }

  at_rest
}

// How many milliseconds the striking train takes to turn through an angle, rounded up.
pub fn time_to_gather(watch: Movement, angle: Int) -> Int { (angle * second).ceil_div(watch.speed) }

// How many milliseconds after the pull a blow sounds.
pub fn time_of(watch: Movement, blow: Blow) -> Int {
  watch.longest_fall() + time_to_gather(watch, blow.gathered)
}
