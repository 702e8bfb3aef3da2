// The replays for rack_sweep.stet's findings.
part proofs/rack_replay

import ./cam_play {
  a_rack_lands_where_it_can, an_aimed_rack_lands, can_land, is_aimed, landing_times, pull_for,
  shift_onto_step,
}
import ./chime { Pull }
import ./counts { can_reach, gives }
import ./dial { Time, twelve_hours }
import ./findings { Finding }
import ./movement { Movement, Part, Unit }
import ./rack_sweep { are_racks_apart, is_in_reach, is_real, lets_go, the_dial_owes }
import ./scene { shows }
import ./terms { is_uncrowded, is_within_play }

// The first pull that has the finding's fault.
pub fn example(watch: Movement, found: Finding) -> Pull {
  proved require are_racks_apart(watch, 0)
  claim if is_uncrowded(watch) and is_real(watch, found) {
    shows(watch, 0, result, found.fault(), found.first)
  }

  Finding { unit, step, first, .. } = found
  slack = counts.slack_to_strike(watch, unit, step, found.fault().count())
  var pull = pull_for(watch, first, slack, unit, shift_onto_step(watch, unit, step, first))
  if unit != :hour { let_go(watch, edit pull) }
  prove if is_uncrowded(watch) and is_real(watch, found) {
    shows(watch, 0, pull, found.fault(), found.first)
  } by {
    a_real_finding_shows(watch, found, pull)
  }

  pull
}

// Moves the slide, the hour rack and its cam, if they have to move for the hammers to be let go.
fn let_go(watch: Movement, edit pull: Pull) {
  claim pull.time == old pull.time and pull.percent == old pull.percent
  claim every part: Part {
    part is :slide | :hour_cam | :hour_rack or pull.slack.of(part) == (old pull).slack.of(part)
  }

  claim if is_within_play(watch, old pull.slack) { is_within_play(watch, pull.slack) }
  claim pull.percent < 100 or chime.is_released(watch, pull)

  shown = chime.time_shown(watch, pull)
  step = step_in_reach(watch, shown) else panic("the hammers can be let go at this time")
  counts.reach_for(watch, step, edit pull.slack)
  pull.slack.set(:hour_cam, shift_onto_step(watch, :hour, step, shown))
  proof an_aimed_rack_lands(watch, pull, :hour, step)
}

// A step that the hour rack can be pressed onto at this time, and if it can, the one that it lands
// on with its cam in its place.
fn step_in_reach(watch: Movement, shown: Time) -> Int? {
  claim if result is some(step) {
    0 <= step < 12 and can_land(watch, :hour, step, shown) and is_in_reach(watch, step)
  }

  claim result is not none or not lets_go(watch, 12, shown)

  pull = Pull { time: dial.time_at(shown - watch.longest_fall()) }
  in_place = chime.land(watch, pull, :hour).step
  proof a_rack_lands_where_it_can(watch, pull, :hour)
  if can_reach(watch, in_place) { return in_place }

  for step in 0..Unit.hour.steps {
    (opens, length) = landing_times(watch, :hour, step)
    if can_reach(watch, step) and (shown - opens).floor_mod(twelve_hours) < length { return step }
  }

  none
}
