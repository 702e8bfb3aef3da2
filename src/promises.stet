// The spec's three rules, stated from its words and proved of the code that simulates a pull.
import ./chime { Blow, Pull, Slack }
import ./dial { Time }
import ./fault { Grace }
import ./gaps
import ./movement { Movement, Part, Unit }
import ./place { Place }
import ./proofs/cams
import ./rhythm { Rhythm }
import ./scene
import ./sweep
import ./terms {
  angle_at_landing, blows_owed, drop_onto, ends_gap, is_over_piece, is_piece_out, is_uncrowded,
  is_under_feeler, is_within_grace, is_within_play, lands_on, last_landing, pallet_at, passes,
  slide_reaches, stands_for, step_owed, tells, tells_within,
}
import ./trial { Trial }

// Each step arrives on time, and lets just the teeth that it stands for pass their pallets.
spec fn is_cut_true(watch: Movement, unit: Unit) -> Bool {
  cam = watch.cams[Int(unit)]
  teeth = watch.racks[Int(unit)].teeth
  cam.offset == 0 and every step in 0..cam.steps.size {
    cam.steps[step].edge == 0 and every tooth in 0..teeth.size {
      (teeth[tooth] <= cam.steps[step].depth)
        == (tooth < match unit {
          :hour => step + 1
          :quarter => 2 * step
          :minute => step % 15
        })
    }
  }
}

// Its cams are cut true, its racks land together, and its slide reaches every hour. It may have any
// surprise pieces.
spec fn is_perfect(watch: Movement) -> Bool {
  is_cut_true(watch, :hour)
    and is_cut_true(watch, :quarter)
    and is_cut_true(watch, :minute)
    and watch.racks[0].fall == watch.racks[1].fall == watch.racks[2].fall
    and every step in watch.cams[0].steps { step.depth <= watch.travel }
}

pub proof fn a_perfect_movement_strikes_the_time_shown(watch: Movement, pull: Pull) {
  require is_perfect(watch), pull.percent == 100, every part: Part { pull.slack.of(part) == 0 }

  claim tells(chime.blows(watch, pull), last_landing(watch, pull))

  no_piece_is_landed_on(watch, pull)
  a_true_cam_counts_the_time(watch, pull, :hour)     // Each rack counts its share of the time:
  a_true_cam_counts_the_time(watch, pull, :quarter)  // the quarters since the hour,
  a_true_cam_counts_the_time(watch, pull, :minute)   // and the minutes since the quarter.

  // So no rack is to blame, and a chime with nobody to blame is right.
  prove every unit: Unit { fault.fault_of(watch, pull, 0, unit) is none } by {
    the_dial_counts_the_time(watch, pull, unit)
  }

  no_wrong_chime_goes_unblamed(watch, pull, 0)
}

// A piece is only out once the cam above has turned, and by then a true cam has turned too.
proof fn no_piece_is_landed_on(watch: Movement, pull: Pull) {
  spec steps = chime.steps_landed(watch, pull)

  require is_perfect(watch), every part: Part { pull.slack.of(part) == 0 }

  claim every unit: Unit {
    steps[Int(unit)] == step_owed(unit, last_landing(watch, pull))
  }

  time = last_landing(watch, pull)
  prove steps[0] == step_owed(:hour, time)
  prove steps[1] == step_owed(:quarter, time)
  prove steps[2] == step_owed(:minute, time)
}

proof fn a_true_cam_counts_the_time(watch: Movement, pull: Pull, unit: Unit) {
  require is_cut_true(watch, unit),
    every part: Part { pull.slack.of(part) == 0 },
    chime.land(watch, pull, unit).step == step_owed(unit, last_landing(watch, pull))

  claim chime.land(watch, pull, unit).teeth == blows_owed(unit, last_landing(watch, pull))
}

// The harm that the all-or-nothing piece prevents is a count that sounds right but stops short.
pub proof fn an_incomplete_pull_strikes_nothing(watch: Movement, pull: Pull) {
  claim if pull.percent < 100 { chime.blows(watch, pull).is_empty() }
  claim if watch.travel + pull.slack.of(:slide) < chime.land(watch, pull, :hour).drop {
    chime.blows(watch, pull).is_empty()
  }
}

// The list of blows is the order in which they're heard, and none sounds while a rack is falling.
// A fast governor can put two in one millisecond, but never at one angle of the striking train.
pub proof fn blows_sound_in_order(watch: Movement, pull: Pull, first: Size, later: Size) {
  require is_uncrowded(watch), is_within_play(watch, pull.slack)

  spec blows = chime.blows(watch, pull)
  claim if first < later < blows.size {
    blows[first].gathered < blows[later].gathered
      and chime.time_of(watch, blows[first]) <= chime.time_of(watch, blows[later])
  }

  claim if first < blows.size {
    pull.time + chime.time_of(watch, blows[first]) >= last_landing(watch, pull)
  }
}

pub proof fn no_wrong_chime_goes_unblamed(watch: Movement, pull: Pull, grace: Grace) {
  require pull.percent == 100, every unit: Unit { fault.fault_of(watch, pull, grace, unit) is none }

  claim tells(chime.blows(watch, pull), fault.minute_judged(watch, pull, grace))
  claim tells_within(chime.blows(watch, pull), last_landing(watch, pull), grace)

  // Each rack strikes its share of the minute that's judged against, which is within the grace.
  (shown, judged) = (last_landing(watch, pull), fault.minute_judged(watch, pull, grace))
  prove chime.is_released(watch, pull) by {
    prove fault.fault_of(watch, pull, grace, :hour) is none
  }

  prove every unit: Unit {
    chime.land(watch, pull, unit).teeth == blows_owed(unit, judged)
  } by {
    prove fault.fault_of(watch, pull, grace, unit) is none
  }

  right_counts_tell_the_time(watch, pull, judged)
  a_minute_has_one_chime(chime.blows(watch, pull), judged, shown)
  a_minute_has_one_chime(chime.blows(watch, pull), judged, shown + grace)
  a_minute_has_one_chime(chime.blows(watch, pull), judged, shown - grace + 43_200_000)
}

proof fn right_counts_tell_the_time(watch: Movement, pull: Pull, time: Time) {
  require chime.is_released(watch, pull),
    every unit: Unit {
      chime.land(watch, pull, unit).teeth == blows_owed(unit, time)
    }

  claim tells(chime.blows(watch, pull), time)
}

proof fn a_minute_has_one_chime(blows: [Blow], start: Time, time: Size) {
  claim if time % 43_200_000 - time % 60_000 == start { tells(blows, time) == tells(blows, start) }
}

// The rules of the surprise pieces. With none, it's the step that's under the feeler.
pub proof fn the_pieces_pick_the_step(watch: Movement, pull: Pull, unit: Unit, step: Int) {
  claim lands_on(watch, pull, unit, step) == (step == chime.land(watch, pull, unit).step)

  cams.a_rack_lands_on_one_step(watch, pull, unit, step)
}

// The three rules of the grace. With none, the minute is always the hands'.
pub proof fn the_grace_picks_the_minute(
  watch: Movement,
  pull: Pull,
  grace: Grace,
  steps: [Int; 3],
) {
  spec shown = last_landing(watch, pull) % 43_200_000
  spec read_as = ((steps[0] + 1) % 12 * 60 + 15 * steps[1] + steps[2] % 15) * 60_000
  spec is_right = every unit: Unit {
    passes(watch, pull.slack, unit, steps[Int(unit)], blows_owed(unit, shown))
  }

  require lands_on(watch, pull, :hour, steps[0]),
    lands_on(watch, pull, :quarter, steps[1]),
    lands_on(watch, pull, :minute, steps[2])

  claim fault.minute_judged(watch, pull, grace)
    == if not is_right
        and is_within_grace(read_as, shown, grace)
        and slide_reaches(watch, pull.slack, steps[0]) {
          read_as
        } else {
          shown - shown % 60_000
        }

  cams.a_rack_lands_on_one_step(watch, pull, :hour, steps[0])
  cams.a_rack_lands_on_one_step(watch, pull, :quarter, steps[1])
  cams.a_rack_lands_on_one_step(watch, pull, :minute, steps[2])
}

pub proof fn a_wider_grace_keeps_a_right_chime_right(
  watch: Movement,
  pull: Pull,
  grace: Grace,
  wider: Grace,
) {
  require grace <= wider, every unit: Unit { fault.fault_of(watch, pull, grace, unit) is none }

  claim every unit: Unit { fault.fault_of(watch, pull, wider, unit) is none }
}

pub proof fn a_blamed_rack_struck_wrongly(watch: Movement, pull: Pull, grace: Grace, unit: Unit) {
  claim if fault.fault_of(watch, pull, grace, unit) is some(blamed) {
    blamed.unit == unit
      and blamed.step == chime.land(watch, pull, unit).step
      and blamed.struck == chime.blows(watch, pull).count(blow => blow.unit == unit)
      and blamed.due == blows_owed(unit, fault.minute_judged(watch, pull, grace))
      and blamed.struck != blamed.due
  }
}

// The harm is to send the watchmaker to file a step that the rack never touched, nor its piece.
pub proof fn the_blamed_step_was_under_the_feeler(
  watch: Movement,
  pull: Pull,
  grace: Grace,
  unit: Unit,
  step: Int,
) {
  claim if fault.fault_of(watch, pull, grace, unit) is some(blamed) {
    lands_on(watch, pull, unit, step) == (step == blamed.step)
  }

  cams.a_rack_lands_on_one_step(watch, pull, unit, step)
}

// Each cause says what to mend: the slide's travel, the cam's timing, or the step's depth.
pub proof fn the_cause_is_true(watch: Movement, pull: Pull, grace: Grace, unit: Unit) {
  claim if fault.fault_of(watch, pull, grace, unit) is some(blamed) {
    drop = drop_onto(watch, pull.slack, unit, blamed.step)
    is_reached = unit != :hour or slide_reaches(watch, pull.slack, blamed.step)
    is_on_its_step = stands_for(unit, blamed.step, fault.minute_judged(watch, pull, grace))
    match blamed.cause {
      :out_of_reach => not is_reached and chime.blows(watch, pull).is_empty()
      :wrong_step => is_reached and not is_on_its_step
      :too_shallow => is_reached
        and is_on_its_step
        and blamed.struck < blamed.due
        and drop < pallet_at(watch, pull.slack, unit, blamed.struck)
      :too_deep => is_reached
        and is_on_its_step
        and blamed.struck > blamed.due
        and drop >= pallet_at(watch, pull.slack, unit, blamed.due)
    }
  }
}

// On the minute cam, it's the nearest of the four that are due, and it's late just if it's ahead.
pub proof fn the_step_called_due_is_the_nearest(
  watch: Movement,
  pull: Pull,
  grace: Grace,
  unit: Unit,
) {
  claim if fault.fault_of(watch, pull, grace, unit) is some(blamed)
      and blamed.cause == :wrong_step
      and fault.miss_of(watch, pull, grace, unit) returns miss {
    ahead = (miss.step_due - blamed.step).floor_mod(60)
    0 <= miss.step_due < watch.cams[Int(unit)].steps.size
      and stands_for(unit, miss.step_due, fault.minute_judged(watch, pull, grace))
      and if unit == :minute {
        if miss.whereabouts == :yet_to_arrive { 1 <= ahead <= 7 } else { 53 <= ahead <= 59 }
      }
  }

  the_cause_is_true(watch, pull, grace, unit)
}

// The harm is to send the watchmaker to re-time a cam that had the right step under its feeler.
pub proof fn a_step_called_early_or_late_is_away(
  watch: Movement,
  pull: Pull,
  grace: Grace,
  unit: Unit,
) {
  spec pinion = angle_at_landing(watch, pull, unit)

  claim if fault.fault_of(watch, pull, grace, unit) is some(blamed)
      and blamed.cause == :wrong_step
      and fault.miss_of(watch, pull, grace, unit) returns miss {
    (miss.whereabouts is :yet_to_arrive | :gone_by)
        == not is_under_feeler(watch, unit, miss.step_due, pinion)
      and if miss.whereabouts == :under_the_piece {
        is_piece_out(watch, pull, unit) and is_over_piece(watch, unit, blamed.step, pinion)
      }
  }

  if fault.miss_of(watch, pull, grace, unit) returns miss {
    cams.one_step_is_under_the_feeler(watch, unit, miss.step_due, pinion)
    step = chime.land(watch, pull, unit).step
    cams.one_step_is_under_the_feeler(watch, unit, step, pinion)
    cams.a_rack_lands_on_one_step(watch, pull, unit, step)
  }
}

// The harm is a time that the sweep calls safe, at which the watch then tells the wrong one.
pub proof fn the_sweep_misses_no_wrong_chime(watch: Movement, pull: Pull, grace: Grace) {
  require pull.percent == 100, is_within_play(watch, pull.slack)

  claim if sweep.sweep(watch, grace) returns swept {
    swept.is_wrong_at(last_landing(watch, pull) % 43_200_000)
      or tells_within(chime.blows(watch, pull), last_landing(watch, pull), grace)
  }

  sweep.a_fault_is_swept(watch, pull, grace, :hour)
  sweep.a_fault_is_swept(watch, pull, grace, :quarter)
  sweep.a_fault_is_swept(watch, pull, grace, :minute)
  if every unit: Unit { fault.fault_of(watch, pull, grace, unit) is none } {
    no_wrong_chime_goes_unblamed(watch, pull, grace)
  }
}

// Nor does it send the watchmaker after a fault that isn't there.
pub proof fn a_time_called_wrong_can_be_wrong(watch: Movement, grace: Grace, time: Time) {
  claim if sweep.sweep(watch, grace) returns swept and swept.is_wrong_at(time) {
    scene.can_be_faulty(watch, grace, time)
  }

  sweep.a_swept_time_has_a_fault(watch, grace, time)
}

// Each finding's replay is a full pull within the parts' play, at the time that's reported, and
// `fault_of` gives it that very fault. So the promises above hold of the sweep's blame too.
pub proof fn each_replay_shows_its_fault(watch: Movement, grace: Grace, unit: Unit, index: Size) {
  require is_uncrowded(watch)

  claim if sweep.sweep(watch, grace) returns swept
      and swept.findings[Int(unit)].get(index) is some(found)
      and sweep.example(watch, grace, found) returns replay {
    replay.percent == 100
      and is_within_play(watch, replay.slack)
      and last_landing(watch, replay) % 43_200_000 == found.first
      and fault.fault_of(watch, replay, grace, unit) == found.fault()
  }
}

// Whatever fault a pull can have, the sweep lists that very one, from that time or an earlier one.
pub proof fn the_sweep_lists_every_fault(watch: Movement, pull: Pull, grace: Grace, unit: Unit) {
  require is_within_play(watch, pull.slack)

  claim if sweep.sweep(watch, grace) returns swept
      and fault.fault_of(watch, pull, grace, unit) is some(blamed) {
    any found in swept.findings[Int(unit)] {
      found.fault() == blamed and found.first <= last_landing(watch, pull) % 43_200_000
    }
  }

  sweep.a_fault_is_swept(watch, pull, grace, unit)
}

// The worst harm of all is a clean report on a watch that can tell the wrong time.
pub proof fn a_clean_sweep_means_no_wrong_chime(watch: Movement, pull: Pull, grace: Grace) {
  require pull.percent == 100, is_within_play(watch, pull.slack)

  claim if sweep.sweep(watch, grace) returns swept and not swept.has_findings() {
    tells_within(chime.blows(watch, pull), last_landing(watch, pull), grace)
  }

  the_sweep_lists_every_fault(watch, pull, grace, :hour)
  the_sweep_lists_every_fault(watch, pull, grace, :quarter)
  the_sweep_lists_every_fault(watch, pull, grace, :minute)
  if every unit: Unit { fault.fault_of(watch, pull, grace, unit) is none } {
    no_wrong_chime_goes_unblamed(watch, pull, grace)
  }
}

// The harm is a watch that goes back with a limp that the sweep left out, or made light of.
pub proof fn the_sweep_lists_every_uneven_gap(
  watch: Movement,
  tolerance: Size,
  pull: Pull,
  at: Int,
  place: Place,
  length: Int,
) {
  require is_within_play(watch, pull.slack),
    ends_gap(watch, pull, chime.blows(watch, pull), at, place, length)

  claim if Rhythm(watch) returns measured
      and gaps.uneven_gaps(measured, tolerance) returns listed
      and gaps.Survey(measured, place.kind) returns survey {
    standard = survey.standard_for(place)
    (length - standard).abs() <= tolerance or any gap in listed {
      gap.place == place
        and gap.standard == standard
        and (gap.length - standard).abs() >= (length - standard).abs()
    }
  }

  if Rhythm(watch) returns measured {
    rhythm.every_gap_is_measured(measured, pull, at, place, length)
  }
}

// Either of two gaps may be the one at fault, so listing just one could blame good teeth.
pub proof fn two_places_are_listed_together(
  measured: Rhythm,
  tolerance: Size,
  first: Place,
  second: Place,
) {
  require first.kind == second.kind, first != second, first.exists(), second.exists()

  claim if gaps.uneven_gaps(measured, tolerance) returns listed
      and gaps.Survey(measured, first.kind) returns _
      and every place: Place {
        if place.kind == first.kind and place.exists() and measured.spread(place) returns spread {
          (spread is not none) == (place == first or place == second)
        }
      } {
    listed.any(gap => gap.place == first) == listed.any(gap => gap.place == second)
  }
}

// The harm is to send the watchmaker to listen for a limp that the pull doesn't have.
pub proof fn each_replay_has_its_gap(watch: Movement, tolerance: Size, index: Size) {
  require is_uncrowded(watch)

  claim if Rhythm(watch) returns measured
      and gaps.uneven_gaps(measured, tolerance) returns listed
      and listed.get(index) is some(gap)
      and measured.example(gap.place, gap.length) returns replay
      and chime.blows(watch, replay) returns blows {
    replay.percent == 100
      and is_within_play(watch, replay.slack)
      and any at in 1..blows.size { ends_gap(watch, replay, blows, at, gap.place, gap.length) }
  }
}

// The harm is a report that stops partway, at a gap whose replay the search has passed over.
pub proof fn each_listed_gap_has_a_replay(watch: Movement, tolerance: Size, index: Size) {
  claim if Rhythm(watch) returns measured
      and gaps.uneven_gaps(measured, tolerance) returns listed
      and listed.get(index) is some(gap)
      and measured.find_example(gap.place, gap.length) returns replay {
    replay is not none
  }
}

spec fn names_each_part_once(trials: [Trial]) -> Bool {
  every later in 0..trials.size {
    every first in 0..later { trials[first].part != trials[later].part }
  }
}

// So all of the above holds of a run with --play, as it would with those plays written in the file.
pub proof fn a_trial_changes_just_its_plays(filed: Movement, trials: [Trial]) {
  require is_uncrowded(filed), names_each_part_once(trials)

  claim if trial.with_plays(filed, trials) returns watch {
    is_uncrowded(watch)
      and watch == Movement { ..filed, plays: watch.plays }
      and every tried in trials { watch.plays[Int(tried.part)] == tried.play }
      and every part: Part {
        watch.plays[Int(part)] == filed.plays[Int(part)]
          or any tried in trials { tried.part == part }
      }
  }
}

// The harm is a replay that chime refuses, because the file has less play than the sweep tried.
pub proof fn a_replay_has_the_play_that_it_needs(filed: Movement, trials: [Trial], slack: Slack) {
  require is_uncrowded(filed), every tried in trials { tried.filed == filed.plays[Int(tried.part)] }

  claim if trial.with_plays(filed, trials) returns swept and is_within_play(swept, slack) {
    trial.with_plays(filed, trial.needed_for(trials, slack)) returns replayed
      and is_within_play(replayed, slack)
  }
}

// So a replay has the same faults whether or not it repeats the plays.
pub proof fn only_the_slack_moves_a_part(
  watch: Movement,
  other: Movement,
  pull: Pull,
  grace: Grace,
  unit: Unit,
) {
  require other == Movement { ..watch, plays: other.plays }

  claim fault.fault_of(other, pull, grace, unit) == fault.fault_of(watch, pull, grace, unit)
}

proof fn the_dial_counts_the_time(watch: Movement, pull: Pull, unit: Unit) {
  claim unit.blows_due(unit.step_due(chime.time_shown(watch, pull)))
    == blows_owed(unit, last_landing(watch, pull))
}
