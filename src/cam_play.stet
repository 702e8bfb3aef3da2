// What one cam's play can bring under its feeler, leaving out any surprise piece and the other
// cams. leeway.stet is for the searches that need those.
//
// All times here are those shown when the racks land.
part proofs/cam_play

import ./angle { Shift }
import ./chime { Pull, Slack }
import ./dial { hour, twelve_hours }
import ./movement { Movement, Unit }
import ./proofs/cams
import ./terms { cam_turn, is_under_feeler, is_within_play, step_start }

// From when, and for how long, the cam's play lets its rack land on this step.
pub inline fn landing_times(watch: Movement, unit: Unit, step: Int) -> (Int, Int) {
  require 0 <= step < unit.steps

  claim result.0 == landings_start(watch, unit, step)
    and result.1 == landings_length(watch, unit, step)

  play = watch.play(unit.cam_part())
  opens = watch.arrival(unit, step) - play
  (opens, watch.arrival(unit, step + 1) + play - opens)
}

// No shift if the cam has the step under the feeler anyway, and otherwise the latest that does.
pub fn shift_onto_step(watch: Movement, unit: Unit, step: Int, shown: Int) -> Int {
  claim if can_be_on(watch, unit, step, shown) { is_aimed(watch, unit, step, shown, result) }

  cam = watch.cam(unit)
  landing = dial.time_at(shown - watch.longest_fall()) + watch.rack(unit).fall
  proof cams.one_step_is_under_the_feeler(watch, unit, step, landing)
  if cam.step_at(landing) == step { return 0 }

  earliest = landing - watch.play(unit.cam_part())
  passed = cam.edges_passed(earliest)
  next = passed + (step - passed).floor_mod(unit.steps)
  proof cams.edges_start_steps(watch, unit, next)
  shift = landing - max(earliest, cam.edge_at(next))
  prove if can_be_on(watch, unit, step, shown) { is_aimed(watch, unit, step, shown, shift) } by {
    the_next_edge_is_within_play(watch, unit, step, shown, passed)
    the_dial_comes_round(watch, unit, step, shown, shift)
  }

  shift
}

// A full pull whose racks land at the time shown, with this slack and with one cam so late.
pub fn pull_for(watch: Movement, shown: Int, others: Slack, unit: Unit, late: Shift) -> Pull {
  var slack = others
  slack.set(unit.cam_part(), late)
  Pull { time: dial.time_at(shown - watch.longest_fall()), slack }
}
