// Lemmas about which step a cam has under its feeler.
import ../movement { Movement, Unit }
import ../terms { cam_turn, is_under_feeler, step_start }

// There's always just one such step, and it's the one that the simulation finds.
pub proof fn one_step_is_under_the_feeler(watch: Movement, unit: Unit, step: Int, pinion: Int) {
  require -1_000_000_000 <= pinion <= 1_000_000_000

  claim is_under_feeler(watch, unit, step, pinion) == (step == watch.cam(unit).step_at(pinion))

  passed = watch.cam(unit).edges_passed(pinion)
  a_step_follows_its_edge(watch, unit, passed, pinion)
  if is_under_feeler(watch, unit, step, pinion) {
    count = last_arrival(watch, unit, step, pinion)
    a_step_has_arrived(watch, unit, step, pinion)
    edges_are_in_order(watch, unit, count + 1, passed)
    edges_are_in_order(watch, unit, passed + 1, count)
    prove count == passed
  }
}

pub proof fn edges_start_steps(watch: Movement, unit: Unit, count: Int) {
  require -1_000_000 <= count <= 1_000_000

  claim watch.cam(unit).edge_at(count) == step_start(watch, unit, count)
}

pub proof fn edges_are_in_order(watch: Movement, unit: Unit, first: Int, second: Int) {
  claim if first <= second {
    step_start(watch, unit, first) <= step_start(watch, unit, second)
  }

  claim if first < second {
    step_start(watch, unit, first) < step_start(watch, unit, second)
  }
}

pub proof fn a_cam_comes_round(watch: Movement, unit: Unit, count: Int, turns: Int) {
  claim step_start(watch, unit, count + turns * unit.steps)
    == step_start(watch, unit, count) + turns * cam_turn(unit)
}

pub proof fn a_step_follows_its_edge(watch: Movement, unit: Unit, count: Int, pinion: Int) {
  require step_start(watch, unit, count) <= pinion < step_start(watch, unit, count + 1)

  claim is_under_feeler(watch, unit, count.floor_mod(unit.steps), pinion)

  a_cam_comes_round(watch, unit, count.floor_mod(unit.steps) + 1, count.floor_div(unit.steps))
}

// The count of the edge that last brought this step up.
pub spec fn last_arrival(watch: Movement, unit: Unit, step: Int, pinion: Int) -> Int {
  step + (pinion - step_start(watch, unit, step)).floor_div(cam_turn(unit)) * unit.steps
}

pub proof fn a_step_has_arrived(watch: Movement, unit: Unit, step: Int, pinion: Int) {
  require is_under_feeler(watch, unit, step, pinion)

  claim last_arrival(watch, unit, step, pinion).floor_mod(unit.steps) == step
  claim step_start(watch, unit, last_arrival(watch, unit, step, pinion))
    <= pinion
    < step_start(watch, unit, last_arrival(watch, unit, step, pinion) + 1)
}
