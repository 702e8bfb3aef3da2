// Lemmas about which step a cam has under its feeler.
import ../chime { Pull }
import ../movement { Movement, Unit }
import ../terms {
  angle_at_landing, cam_turn, is_felt, is_over_piece, is_piece_out, is_under_feeler, lands_on,
  last_landing, step_owed, step_start,
}

// There's always just one such step, and it's the one that the simulation finds.
pub proof fn one_step_is_under_the_feeler(watch: Movement, unit: Unit, step: Int, pinion: Int) {
  require -1_000_000_000 <= pinion <= 1_000_000_000

  claim is_under_feeler(watch, unit, step, pinion) == (step == watch.cam(unit).step_at(pinion))

  passed = watch.cam(unit).edges_passed(pinion)
  a_step_follows_its_edge(watch, unit, passed, pinion)
  if is_under_feeler(watch, unit, step, pinion) {
    count = last_arrival(watch, unit, step, pinion)
    a_step_has_arrived(watch, unit, step, pinion)
    edges_are_in_order(watch, unit, count + 1, passed)
    edges_are_in_order(watch, unit, passed + 1, count)
    prove count == passed
  }
}

pub proof fn edges_start_steps(watch: Movement, unit: Unit, count: Int) {
  require -1_000_000 <= count <= 1_000_000

  claim watch.cam(unit).edge_at(count) == step_start(watch, unit, count)
}

pub proof fn edges_are_in_order(watch: Movement, unit: Unit, first: Int, second: Int) {
  claim if first <= second {
    step_start(watch, unit, first) <= step_start(watch, unit, second)
  }

  claim if first < second {
    step_start(watch, unit, first) < step_start(watch, unit, second)
  }
}

pub proof fn a_cam_comes_round(watch: Movement, unit: Unit, count: Int, turns: Int) {
  claim step_start(watch, unit, count + turns * unit.steps)
    == step_start(watch, unit, count) + turns * cam_turn(unit)
}

pub proof fn a_step_follows_its_edge(watch: Movement, unit: Unit, count: Int, pinion: Int) {
  require step_start(watch, unit, count) <= pinion < step_start(watch, unit, count + 1)

  claim is_under_feeler(watch, unit, count.floor_mod(unit.steps), pinion)

  a_cam_comes_round(watch, unit, count.floor_mod(unit.steps) + 1, count.floor_div(unit.steps))
}

// The count of the edge that last brought this step up.
pub spec fn last_arrival(watch: Movement, unit: Unit, step: Int, pinion: Int) -> Int {
  step + (pinion - step_start(watch, unit, step)).floor_div(cam_turn(unit)) * unit.steps
}

pub proof fn a_step_has_arrived(watch: Movement, unit: Unit, step: Int, pinion: Int) {
  require is_under_feeler(watch, unit, step, pinion)

  claim last_arrival(watch, unit, step, pinion).floor_mod(unit.steps) == step
  claim step_start(watch, unit, last_arrival(watch, unit, step, pinion))
    <= pinion
    < step_start(watch, unit, last_arrival(watch, unit, step, pinion) + 1)
}

// Where a step starts for a rack, which for a zero step is sooner if the surprise piece is out.
pub spec fn felt_start(watch: Movement, unit: Unit, is_out: Bool, count: Int) -> Int {
  start = step_start(watch, unit, count)
  is_zero =
    (unit == :quarter and count.floor_mod(4) == 0) or (unit == :minute and count.floor_mod(15) == 0)
  if not (is_out and is_zero) { return start }
  max(start - watch.cams[Int(unit)].surprise, step_start(watch, unit, count - 1))
}

pub proof fn pieces_start_steps(watch: Movement, unit: Unit, count: Int) {
  require -900_000 <= count <= 900_000

  claim step_start(watch, unit, count) - watch.cam(unit).piece_before(count)
    == felt_start(watch, unit, true, count)
  claim step_start(watch, unit, count - 1)
    <= felt_start(watch, unit, true, count)
    <= step_start(watch, unit, count)
}

// A rack is on a piece just if it's on the step before, and has reached the piece's start.
proof fn a_piece_ends_its_step(watch: Movement, unit: Unit, step: Int, pinion: Int) {
  spec next = if step + 1 == unit.steps { 0 } else { step + 1 }
  spec age = (pinion - step_start(watch, unit, step)).floor_mod(cam_turn(unit))

  require 0 <= step < unit.steps

  claim is_over_piece(watch, unit, next, pinion)
      == (is_under_feeler(watch, unit, step, pinion)
        and step_start(watch, unit, step) + age >= felt_start(watch, unit, true, step + 1)) by {
    cases unit
  }

  a_cam_comes_round(watch, unit, 0, 1)
}

// So with the piece out, it's as if the cam had other edges.
pub proof fn a_step_is_felt_from_its_start(
  watch: Movement,
  unit: Unit,
  is_out: Bool,
  step: Int,
  pinion: Int,
) {
  spec start = felt_start(watch, unit, is_out, step)

  require 0 <= step < unit.steps

  claim is_felt(watch, unit, is_out, step, pinion)
      == ((pinion - start).floor_mod(cam_turn(unit))
        < felt_start(watch, unit, is_out, step + 1) - start) by {
    cases unit
  }

  a_piece_ends_its_step(watch, unit, step, pinion)
  a_piece_ends_its_step(watch, unit, if step == 0 { unit.steps - 1 } else { step - 1 }, pinion)
  a_cam_comes_round(watch, unit, -1, 1)
  a_cam_comes_round(watch, unit, 0, 1)
}

// There's always just one step that's felt, and it's the one that the simulation finds.
pub proof fn one_step_is_felt(watch: Movement, unit: Unit, is_out: Bool, step: Int, pinion: Int) {
  require -1_000_000_000 <= pinion <= 1_000_000_000

  claim is_felt(watch, unit, is_out, step, pinion)
    == (step == watch.cam(unit).step_felt(pinion, is_out))

  under = watch.cam(unit).step_at(pinion)
  the_piece_is_found(watch, unit, is_out, pinion)
  one_step_is_under_the_feeler(watch, unit, under, pinion)
}

proof fn the_piece_is_found(watch: Movement, unit: Unit, is_out: Bool, pinion: Int) {
  spec under = watch.cam(unit).step_at(pinion)
  spec next = if under + 1 == unit.steps { 0 } else { under + 1 }

  require -1_000_000_000 <= pinion <= 1_000_000_000

  claim watch.cam(unit).step_felt(pinion, is_out)
    == if is_out and is_over_piece(watch, unit, next, pinion) { next } else { under }

  passed = watch.cam(unit).edges_passed(pinion)
  edges_start_steps(watch, unit, passed)
  edges_start_steps(watch, unit, passed + 1)
  prove (passed + 1).floor_mod(unit.steps) == next
  a_cam_comes_round(watch, unit, next, (passed + 1).floor_div(unit.steps))
  prove (step_start(watch, unit, next) - pinion).floor_mod(cam_turn(unit))
    == step_start(watch, unit, passed + 1) - pinion

  one_step_is_under_the_feeler(watch, unit, under, pinion)
}

pub proof fn the_pieces_are_out(watch: Movement, pull: Pull) {
  spec steps = chime.steps_landed(watch, pull)
  spec shown = chime.time_shown(watch, pull)

  claim is_piece_out(watch, pull, :quarter) == Unit.quarter.is_piece_out(steps[0], shown)
  claim is_piece_out(watch, pull, :minute) == Unit.minute.is_piece_out(steps[1], shown)

  hours = step_owed(:hour, last_landing(watch, pull) + 1_800_000)
  quarters = step_owed(:quarter, last_landing(watch, pull) + 450_000)
  prove hours == Unit.hour.step_nearest(shown) and quarters == Unit.quarter.step_nearest(shown)
  one_step_is_felt(watch, :hour, false, hours, angle_at_landing(watch, pull, :hour))
  one_step_is_felt(
    watch,
    :quarter,
    is_piece_out(watch, pull, :quarter),
    quarters,
    angle_at_landing(watch, pull, :quarter),
  )
}

pub proof fn a_rack_lands_on_one_step(watch: Movement, pull: Pull, unit: Unit, step: Int) {
  claim lands_on(watch, pull, unit, step) == (step == chime.land(watch, pull, unit).step)

  the_pieces_are_out(watch, pull)
  one_step_is_felt(
    watch,
    unit,
    is_piece_out(watch, pull, unit),
    step,
    angle_at_landing(watch, pull, unit),
  )
}
