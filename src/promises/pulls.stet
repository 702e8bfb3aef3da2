// What's promised of one pull.
part of promises

// Each step arrives on time, and lets just the teeth that it stands for pass their pallets.
spec fn is_cut_true(watch: Movement, unit: Unit) -> Bool {
  cam = watch.cams[Int(unit)]
  teeth = watch.racks[Int(unit)].teeth
  cam.offset == 0 and every step in 0..cam.steps.size {
    cam.steps[step].edge == 0 and every tooth in 0..teeth.size {
      (teeth[tooth] <= cam.steps[step].depth)
        == (tooth < match unit {
          :hour => step + 1
          :quarter => 2 * step
          :minute => step % 15
        })
    }
  }
}

// Its cams are cut true, its racks land together, and its slide reaches every hour. It may have any
// surprise pieces.
spec fn is_perfect(watch: Movement) -> Bool {
  is_cut_true(watch, :hour)
    and is_cut_true(watch, :quarter)
    and is_cut_true(watch, :minute)
    and watch.racks[0].fall == watch.racks[1].fall == watch.racks[2].fall
    and every step in watch.cams[0].steps { step.depth <= watch.travel }
}

pub proof fn a_perfect_movement_strikes_the_time_shown(watch: Movement, pull: Pull) {
  require is_perfect(watch), pull.percent == 100, every part: Part { pull.slack.of(part) == 0 }

  claim tells(chime.blows(watch, pull), last_landing(watch, pull))

  no_piece_is_landed_on(watch, pull)
  a_true_cam_counts_the_time(watch, pull, :hour)     // Each rack counts its share of the time:
  a_true_cam_counts_the_time(watch, pull, :quarter)  // the quarters since the hour,
  a_true_cam_counts_the_time(watch, pull, :minute)   // and the minutes since the quarter.

  // So no rack is to blame, and a chime with nobody to blame is right.
  prove every unit: Unit { fault.fault_of(watch, pull, 0, unit) is none } by {
    the_dial_counts_the_time(watch, pull, unit)
  }

  no_wrong_chime_goes_unblamed(watch, pull, 0)
}

// The harm that the all-or-nothing piece prevents is a count that sounds right but stops short.
pub proof fn an_incomplete_pull_strikes_nothing(watch: Movement, pull: Pull) {
  claim if pull.percent < 100 { chime.blows(watch, pull).is_empty() }
  claim if watch.travel + pull.slack.of(:slide) < chime.land(watch, pull, :hour).drop {
    chime.blows(watch, pull).is_empty()
  }
}

// The list of blows is the order in which they're heard, and none sounds while a rack is falling.
// A fast governor can put two in one millisecond, but never at one angle of the striking train.
pub proof fn blows_sound_in_order(watch: Movement, pull: Pull, first: Size, later: Size) {
  require is_uncrowded(watch), is_within_play(watch, pull.slack)

  spec blows = chime.blows(watch, pull)
  claim if first < later < blows.size {
    blows[first].gathered < blows[later].gathered
      and chime.time_of(watch, blows[first]) <= chime.time_of(watch, blows[later])
  }

  claim if first < blows.size {
    pull.time + chime.time_of(watch, blows[first]) >= last_landing(watch, pull)
  }
}

// The rules of the surprise pieces. With none, it's the step that's under the feeler.
pub proof fn the_pieces_pick_the_step(watch: Movement, pull: Pull, unit: Unit, step: Int) {
  claim lands_on(watch, pull, unit, step) == (step == chime.land(watch, pull, unit).step)

  cams.a_rack_lands_on_one_step(watch, pull, unit, step)
}

// The three rules of the grace. With none, the minute is always the hands'.
pub proof fn the_grace_picks_the_minute(
  watch: Movement,
  pull: Pull,
  grace: Grace,
  steps: [Int; 3],
) {
  spec shown = last_landing(watch, pull) % 43_200_000
  spec read_as = ((steps[0] + 1) % 12 * 60 + 15 * steps[1] + steps[2] % 15) * 60_000
  spec is_right = every unit: Unit {
    passes(watch, pull.slack, unit, steps[Int(unit)], blows_owed(unit, shown))
  }

  require lands_on(watch, pull, :hour, steps[0]),
    lands_on(watch, pull, :quarter, steps[1]),
    lands_on(watch, pull, :minute, steps[2])

  claim fault.minute_judged(watch, pull, grace)
    == if not is_right
        and is_within_grace(read_as, shown, grace)
        and slide_reaches(watch, pull.slack, steps[0]) {
          read_as
        } else {
          shown - shown % 60_000
        }

  cams.a_rack_lands_on_one_step(watch, pull, :hour, steps[0])
  cams.a_rack_lands_on_one_step(watch, pull, :quarter, steps[1])
  cams.a_rack_lands_on_one_step(watch, pull, :minute, steps[2])
}

pub proof fn no_wrong_chime_goes_unblamed(watch: Movement, pull: Pull, grace: Grace) {
  require pull.percent == 100, every unit: Unit { fault.fault_of(watch, pull, grace, unit) is none }

  claim tells(chime.blows(watch, pull), fault.minute_judged(watch, pull, grace))
  claim tells_within(chime.blows(watch, pull), last_landing(watch, pull), grace)

  // Each rack strikes its share of the minute that's judged against, which is within the grace.
  (shown, judged) = (last_landing(watch, pull), fault.minute_judged(watch, pull, grace))
  prove chime.is_released(watch, pull) by {
    prove fault.fault_of(watch, pull, grace, :hour) is none
  }

  prove every unit: Unit {
    chime.land(watch, pull, unit).teeth == blows_owed(unit, judged)
  } by {
    prove fault.fault_of(watch, pull, grace, unit) is none
  }

  right_counts_tell_the_time(watch, pull, judged)
  a_minute_has_one_chime(chime.blows(watch, pull), judged, shown)
  a_minute_has_one_chime(chime.blows(watch, pull), judged, shown + grace)
  a_minute_has_one_chime(chime.blows(watch, pull), judged, shown - grace + 43_200_000)
}

pub proof fn a_wider_grace_keeps_a_right_chime_right(
  watch: Movement,
  pull: Pull,
  grace: Grace,
  wider: Grace,
) {
  require grace <= wider, every unit: Unit { fault.fault_of(watch, pull, grace, unit) is none }

  claim every unit: Unit { fault.fault_of(watch, pull, wider, unit) is none }
}

pub proof fn a_blamed_rack_struck_wrongly(watch: Movement, pull: Pull, grace: Grace, unit: Unit) {
  claim if fault.fault_of(watch, pull, grace, unit) is some(blamed) {
    blamed.unit == unit
      and blamed.step == chime.land(watch, pull, unit).step
      and blamed.struck == chime.blows(watch, pull).count(blow => blow.unit == unit)
      and blamed.due == blows_owed(unit, fault.minute_judged(watch, pull, grace))
      and blamed.struck != blamed.due
  }
}

// The harm is to send the watchmaker to file a step that the rack never touched, nor its piece.
pub proof fn the_blamed_step_was_under_the_feeler(
  watch: Movement,
  pull: Pull,
  grace: Grace,
  unit: Unit,
  step: Int,
) {
  claim if fault.fault_of(watch, pull, grace, unit) is some(blamed) {
    lands_on(watch, pull, unit, step) == (step == blamed.step)
  }

  cams.a_rack_lands_on_one_step(watch, pull, unit, step)
}

// Each cause says what to mend: the slide's travel, the cam's timing, or the step's depth.
pub proof fn the_cause_is_true(watch: Movement, pull: Pull, grace: Grace, unit: Unit) {
  claim if fault.fault_of(watch, pull, grace, unit) is some(blamed) {
    drop = drop_onto(watch, pull.slack, unit, blamed.step)
    is_reached = unit != :hour or slide_reaches(watch, pull.slack, blamed.step)
    is_on_its_step = stands_for(unit, blamed.step, fault.minute_judged(watch, pull, grace))
    match blamed.cause {
      :out_of_reach => not is_reached and chime.blows(watch, pull).is_empty()
      :wrong_step => is_reached and not is_on_its_step
      :too_shallow => is_reached
        and is_on_its_step
        and blamed.struck < blamed.due
        and drop < pallet_at(watch, pull.slack, unit, blamed.struck)
      :too_deep => is_reached
        and is_on_its_step
        and blamed.struck > blamed.due
        and drop >= pallet_at(watch, pull.slack, unit, blamed.due)
    }
  }
}

// The harm is to send the watchmaker to re-time a cam that had the right step under its feeler.
pub proof fn a_step_called_early_or_late_is_away(
  watch: Movement,
  pull: Pull,
  grace: Grace,
  unit: Unit,
) {
  spec pinion = angle_at_landing(watch, pull, unit)

  claim if fault.fault_of(watch, pull, grace, unit) is some(blamed)
      and blamed.cause == :wrong_step
      and fault.miss_of(watch, pull, grace, unit) returns miss {
    (miss.whereabouts is :yet_to_arrive | :gone_by)
        == not is_under_feeler(watch, unit, miss.step_due, pinion)
      and if miss.whereabouts == :under_the_piece {
        is_piece_out(watch, pull, unit) and is_over_piece(watch, unit, blamed.step, pinion)
      }
  }

  if fault.miss_of(watch, pull, grace, unit) returns miss {
    cams.one_step_is_under_the_feeler(watch, unit, miss.step_due, pinion)
    step = chime.land(watch, pull, unit).step
    cams.one_step_is_under_the_feeler(watch, unit, step, pinion)
    cams.a_rack_lands_on_one_step(watch, pull, unit, step)
  }
}

// On the minute cam, it's the nearest of the four that are due, and it's late just if it's ahead.
pub proof fn the_step_called_due_is_the_nearest(
  watch: Movement,
  pull: Pull,
  grace: Grace,
  unit: Unit,
) {
  claim if fault.fault_of(watch, pull, grace, unit) is some(blamed)
      and blamed.cause == :wrong_step
      and fault.miss_of(watch, pull, grace, unit) returns miss {
    ahead = (miss.step_due - blamed.step).floor_mod(60)
    0 <= miss.step_due < watch.cams[Int(unit)].steps.size
      and stands_for(unit, miss.step_due, fault.minute_judged(watch, pull, grace))
      and if unit == :minute {
        if miss.whereabouts == :yet_to_arrive { 1 <= ahead <= 7 } else { 53 <= ahead <= 59 }
      }
  }

  the_cause_is_true(watch, pull, grace, unit)
}
