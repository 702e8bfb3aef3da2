// The words in which cam_play.stet's claims are made, and the lemmas that tie them to pulls.
part of cam_play

// How long before the last rack this one lands.
spec fn lead(watch: Movement, unit: Unit) -> Int { watch.longest_fall() - watch.rack(unit).fall }

// From when, and for how long, the cam's play lets its rack land on a step.
pub spec fn landings_start(watch: Movement, unit: Unit, step: Int) -> Int {
  step_start(watch, unit, step) + lead(watch, unit) - watch.play(unit.cam_part())
}

pub spec fn landings_length(watch: Movement, unit: Unit, step: Int) -> Int {
  step_start(watch, unit, step + 1)
    - step_start(watch, unit, step)
    + 2 * watch.play(unit.cam_part())
}

// How long it is since a moment that comes round with the cam.
pub spec fn past(unit: Unit, moment: Int, time: Int) -> Int {
  claim 0 <= result < cam_turn(unit)

  if unit == :hour {
    (time - moment).floor_mod(twelve_hours)
  } else {
    (time - moment).floor_mod(hour)
  }
}

pub spec fn can_land(watch: Movement, unit: Unit, step: Int, time: Int) -> Bool {
  past(unit, landings_start(watch, unit, step), time) < landings_length(watch, unit, step)
}

pub spec fn can_be_on(watch: Movement, unit: Unit, step: Int, time: Int) -> Bool {
  0 <= step < unit.steps and 0 <= time < twelve_hours and can_land(watch, unit, step, time)
}

// This shift is within the cam's play, and puts the step under the feeler for the time shown.
pub spec fn is_aimed(watch: Movement, unit: Unit, step: Int, shown: Int, shift: Int) -> Bool {
  -watch.play(unit.cam_part()) <= shift <= watch.play(unit.cam_part())
    and is_under_feeler(watch, unit, step, shown - lead(watch, unit) - shift)
}

// Where the pinion is as this rack lands, if the last lands at the time shown.
spec fn landing_for(watch: Movement, unit: Unit, shown: Int) -> Int {
  (shown - watch.longest_fall()).floor_mod(twelve_hours) + watch.rack(unit).fall
}

// A pull before twelve o'clock can land after it, and the cams are then as they were.
proof fn the_dial_comes_round(watch: Movement, unit: Unit, step: Int, shown: Int, shift: Int) {
  claim is_under_feeler(watch, unit, step, landing_for(watch, unit, shown) - shift)
    == is_under_feeler(watch, unit, step, shown - lead(watch, unit) - shift)
}

proof fn the_next_edge_is_within_play(
  watch: Movement,
  unit: Unit,
  step: Int,
  shown: Int,
  passed: Int,
) {
  spec play = watch.play(unit.cam_part())
  spec landing = landing_for(watch, unit, shown)
  spec next = passed + (step - passed).floor_mod(unit.steps)

  require can_be_on(watch, unit, step, shown),
    step_start(watch, unit, passed) <= landing - play < step_start(watch, unit, passed + 1)

  claim step_start(watch, unit, next) <= landing + play
  claim is_under_feeler(watch, unit, step, max(landing - play, step_start(watch, unit, next)))

  // The step is under the feeler somewhere within the play, and `next` is its first chance.
  shift = some_aim(watch, unit, step, shown)
  some_shift_is_aimed(watch, unit, step, shown)
  cams.a_step_has_arrived(watch, unit, step, landing - shift)
  count = cams.last_arrival(watch, unit, step, landing - shift)
  cams.edges_are_in_order(watch, unit, count + 1, passed)
  prove passed <= next <= count and next.floor_mod(unit.steps) == step
  cams.edges_are_in_order(watch, unit, next, next + 1)
  cams.a_step_follows_its_edge(
    watch,
    unit,
    next,
    max(landing - play, step_start(watch, unit, next)),
  )
}

pub spec fn some_aim(watch: Movement, unit: Unit, step: Int, shown: Int) -> Int {
  play = watch.play(unit.cam_part())
  min(past(unit, landings_start(watch, unit, step), shown) - play, play)
}

pub proof fn some_shift_is_aimed(watch: Movement, unit: Unit, step: Int, shown: Int) {
  require 0 <= step < unit.steps, can_land(watch, unit, step, shown)

  claim is_aimed(watch, unit, step, shown, some_aim(watch, unit, step, shown))
}

pub proof fn an_aimed_rack_lands(watch: Movement, pull: Pull, unit: Unit, step: Int) {
  spec shown = chime.time_shown(watch, pull)
  spec shift = pull.slack.of(unit.cam_part())

  require is_aimed(watch, unit, step, shown, shift), watch.cam(unit).surprise == 0

  claim chime.land(watch, pull, unit).step == step

  the_dial_comes_round(watch, unit, step, shown, shift)
  cams.one_step_is_under_the_feeler(watch, unit, step, landing_for(watch, unit, shown) - shift)
}

pub proof fn a_rack_lands_where_it_can(watch: Movement, pull: Pull, unit: Unit) {
  require is_within_play(watch, pull.slack), watch.cam(unit).surprise == 0

  claim can_land(watch, unit, chime.land(watch, pull, unit).step, chime.time_shown(watch, pull))

  step = chime.land(watch, pull, unit).step
  cams.one_step_is_under_the_feeler(watch, unit, step, terms.angle_at_landing(watch, pull, unit))
  prove is_under_feeler(watch, unit, step, terms.angle_at_landing(watch, pull, unit))
}
