// The words in which the promises are made. They read a movement's measurements and nothing else,
// and have their own numbers, so that a slip in the simulation can't be a slip here too.
import ./chime { Blow, Pull, Slack }
import ./movement { Movement, Unit }
import ./place { Place }

// What each rack should strike at a time, given in milliseconds since twelve o'clock.
pub spec fn blows_owed(unit: Unit, time: Int) -> Int {
  hours = time / 3_600_000 % 12
  minutes = time / 60_000 % 60
  match unit {
    :hour => if hours == 0 { 12 } else { hours }
    :quarter => 2 * (minutes / 15)
    :minute => minutes % 15
  }
}

// The index of the step that stands for a time. The hour cam's first step is for one o'clock.
pub spec fn step_owed(unit: Unit, time: Int) -> Int {
  match unit {
    :hour => (time / 3_600_000 + 11) % 12
    :quarter => time / 900_000 % 4
    :minute => time / 60_000 % 60
  }
}

// The step is cut for what its rack should strike at this time. Four of the minute cam's are.
pub spec fn stands_for(unit: Unit, step: Int, time: Int) -> Bool {
  if unit == :minute { step % 15 == blows_owed(unit, time) } else { step == step_owed(unit, time) }
}

// A low blow for each hour, a high and a low for each quarter, and a high for each minute since.
pub spec fn tells(blows: [Blow], time: Int) -> Bool {
  hours = blows_owed(:hour, time)
  quarters_end = hours + blows_owed(:quarter, time)
  blows.size == quarters_end + blows_owed(:minute, time) and every i in 0..blows.size {
    (blows[i].hammer == :low) == (i < hours or (i < quarters_end and (i - hours) % 2 == 1))
  }
}

// It tells the time shown, or a time that's the grace before or after it.
pub spec fn tells_within(blows: [Blow], time: Int, grace: Int) -> Bool {
  tells(blows, time) or tells(blows, time + grace) or tells(blows, time - grace + 43_200_000)
}

// Some millisecond of the minute with this start is at most the grace from this time, on the dial.
pub spec fn is_within_grace(start: Int, time: Int, grace: Int) -> Bool {
  (time + grace - start).floor_mod(43_200_000) <= 59_999 + 2 * grace
}

pub spec fn last_landing(watch: Movement, pull: Pull) -> Int {
  pull.time + max(watch.racks[0].fall, max(watch.racks[1].fall, watch.racks[2].fall))
}

// How far the cannon pinion turns while a cam goes round once.
pub spec fn cam_turn(unit: Unit) -> Int {
  if unit == :hour { 43_200_000 } else { 3_600_000 }
}

// The pinion's angle as a step comes under the feeler. The last step ends where the first comes
// round again.
pub spec fn step_start(watch: Movement, unit: Unit, step: Int) -> Int {
  cam = watch.cams[Int(unit)]
  cam.offset + match unit {
    :hour => (step + 1) * 3_600_000 + cam.steps[step.floor_mod(12)].edge
    :quarter => step * 900_000 + cam.steps[step.floor_mod(4)].edge
    :minute => step * 60_000 + cam.steps[step.floor_mod(60)].edge
  }
}

// At this angle of the pinion, the step's edge has gone by and the next step's hasn't.
pub spec fn is_under_feeler(watch: Movement, unit: Unit, step: Int, pinion: Int) -> Bool {
  start = step_start(watch, unit, step)
  0 <= step < watch.cams[Int(unit)].steps.size
    and (pinion - start).floor_mod(cam_turn(unit)) < step_start(watch, unit, step + 1) - start
}

// How far a cam has turned when its own rack lands.
pub spec fn angle_at_landing(watch: Movement, pull: Pull, unit: Unit) -> Int {
  pull.time + watch.racks[Int(unit)].fall - match unit {
    :hour => pull.slack.of(:hour_cam)
    :quarter => pull.slack.of(:quarter_cam)
    :minute => pull.slack.of(:minute_cam)
  }
}

// A zero step arrives at most its cam's `surprise` from this angle, and the step before it is under
// the feeler.
pub spec fn is_over_piece(watch: Movement, unit: Unit, step: Int, pinion: Int) -> Bool {
  cam = watch.cams[Int(unit)]
  ((unit == :quarter and step == 0) or (unit == :minute and step is 0 | 15 | 30 | 45))
    and is_under_feeler(watch, unit, if step == 0 { cam.steps.size - 1 } else { step - 1 }, pinion)
    and (step_start(watch, unit, step) - pinion).floor_mod(3_600_000) <= cam.surprise
}

// At this angle of the pinion, a rack lands on the step, or on its surprise piece if that's out.
pub spec fn is_felt(watch: Movement, unit: Unit, is_out: Bool, step: Int, pinion: Int) -> Bool {
  next = if step + 1 == watch.cams[Int(unit)].steps.size { 0 } else { step + 1 }
  if is_out and is_over_piece(watch, unit, step, pinion) { return true }
  is_under_feeler(watch, unit, step, pinion)
    and not (is_out and is_over_piece(watch, unit, next, pinion))
}

// A piece is out if the rack above lands on the step for the nearest hour or quarter.
pub spec fn is_piece_out(watch: Movement, pull: Pull, unit: Unit) -> Bool {
  hours = step_owed(:hour, last_landing(watch, pull) + 1_800_000)
  quarters = step_owed(:quarter, last_landing(watch, pull) + 450_000)
  has_turned = is_under_feeler(watch, :hour, hours, angle_at_landing(watch, pull, :hour))
  match unit {
    :hour => false
    :quarter => has_turned
    :minute =>
      is_felt(watch, :quarter, has_turned, quarters, angle_at_landing(watch, pull, :quarter))
  }
}

pub spec fn lands_on(watch: Movement, pull: Pull, unit: Unit, step: Int) -> Bool {
  is_felt(watch, unit, is_piece_out(watch, pull, unit), step, angle_at_landing(watch, pull, unit))
}

// How far a rack falls onto a step.
pub spec fn drop_onto(watch: Movement, slack: Slack, unit: Unit, step: Int) -> Int {
  depth = watch.cams[Int(unit)].steps.get(step)?.depth else 0
  deeper = match unit {
    :hour => slack.of(:hour_rack)
    :quarter => slack.of(:quarter_rack)
    :minute => slack.of(:minute_rack)
  }

  max(depth + deeper, 0)
}

// How far a rack has to fall for a tooth to pass its hammer's pallet.
pub spec fn pallet_at(watch: Movement, slack: Slack, unit: Unit, tooth: Int) -> Int {
  is_low = unit == :hour or (unit == :quarter and tooth % 2 == 0)
  place = watch.racks[Int(unit)].teeth.get(tooth) else 0
  place + if is_low { slack.of(:low_hammer) } else { slack.of(:high_hammer) }
}

// Just this many of a rack's teeth pass their pallets as it falls onto a step.
pub spec fn passes(watch: Movement, slack: Slack, unit: Unit, step: Int, teeth: Int) -> Bool {
  drop = drop_onto(watch, slack, unit, step)
  all_teeth = watch.racks[Int(unit)].teeth.size
  0 <= teeth <= all_teeth
    and (every tooth in 0..teeth { pallet_at(watch, slack, unit, tooth) <= drop })
    and (teeth == all_teeth or pallet_at(watch, slack, unit, teeth) > drop)
}

pub spec fn slide_reaches(watch: Movement, slack: Slack, step: Int) -> Bool {
  drop_onto(watch, slack, :hour, step) <= watch.travel + slack.of(:slide)
}

pub spec fn is_within_play(watch: Movement, slack: Slack) -> Bool {
  every part in 0..9 {
    -watch.plays[part] <= slack.shifts[part] <= watch.plays[part]
  }
}

// A falling rack's teeth pass their pallets first to last, and none is past it at rest.
pub spec fn are_in_turn(watch: Movement, slack: Slack, unit: Unit) -> Bool {
  pallet_at(watch, slack, unit, 0) > 0 and every tooth in 1..watch.racks[Int(unit)].teeth.size {
    pallet_at(watch, slack, unit, tooth - 1) < pallet_at(watch, slack, unit, tooth)
  }
}

// However its parts sit within their play, every rack's teeth are in turn.
pub spec fn is_uncrowded(watch: Movement) -> Bool {
  every slack: Slack {
    every unit: Unit {
      if is_within_play(watch, slack) { are_in_turn(watch, slack, unit) }
    }
  }
}

// How many milliseconds the striking train takes to turn through an angle, rounded up.
pub spec fn time_for(watch: Movement, angle: Int) -> Int { (angle * 1000).ceil_div(watch.speed) }

// This blow of a pull and the one before it have a gap of so many milliseconds, at this place.
pub spec fn ends_gap(
  watch: Movement,
  pull: Pull,
  blows: [Blow],
  at: Int,
  place: Place,
  length: Int,
) -> Bool {
  if not 1 <= at < blows.size { return false }
  (before, after) = (blows[at - 1], blows[at])
  is_of_kind = match place.kind {
    :between_hours => before.unit == :hour and after.unit == :hour
    :hours_to_quarters => before.unit == :hour and after.unit == :quarter
    :within_quarter => before.unit == :quarter and after.unit == :quarter and after.hammer == :low
    :between_quarters =>
      before.unit == :quarter and after.unit == :quarter and after.hammer == :high
    :quarters_to_minutes => before.unit == :quarter and after.unit == :minute
    :hours_to_minutes => before.unit == :hour and after.unit == :minute
    :between_minutes => before.unit == :minute and after.unit == :minute
  }

  is_of_kind
    and length == time_for(watch, after.gathered - before.gathered)
    and if before.unit == after.unit {
      place.index == after.tooth
    } else {
      lands_on(watch, pull, after.unit, place.index)
    }
}
