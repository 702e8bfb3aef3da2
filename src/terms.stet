// The words in which the promises are made. They read a movement's measurements and nothing else,
// and have their own numbers, so that a slip in the simulation can't be a slip here too.
import ./chime { Blow, Pull, Slack }
import ./movement { Movement, Unit }
import ./place { Place }

// What each rack should strike at a time, given in milliseconds since twelve o'clock.
pub spec fn blows_owed(unit: Unit, time: Int) -> Int {
  hours = time / 3_600_000 % 12
  minutes = time / 60_000 % 60
  match unit {
    :hour => if hours == 0 { 12 } else { hours }
    :quarter => 2 * (minutes / 15)
    :minute => minutes % 15
  }
}

// The index of the step that stands for a time. The hour cam's first step is for one o'clock.
pub spec fn step_owed(unit: Unit, time: Int) -> Int {
  match unit {
    :hour => (time / 3_600_000 + 11) % 12
    :quarter => time / 900_000 % 4
    :minute => time / 60_000 % 60
  }
}

// A low blow for each hour, a high and a low for each quarter, and a high for each minute since.
pub spec fn tells(blows: [Blow], time: Int) -> Bool {
  hours = blows_owed(:hour, time)
  quarters_end = hours + blows_owed(:quarter, time)
  blows.size == quarters_end + blows_owed(:minute, time) and every i in 0..blows.size {
    (blows[i].hammer == :low) == (i < hours or (i < quarters_end and (i - hours) % 2 == 1))
  }
}

pub spec fn last_landing(watch: Movement, pull: Pull) -> Int {
  pull.time + max(watch.racks[0].fall, max(watch.racks[1].fall, watch.racks[2].fall))
}

// How far the cannon pinion turns while a cam goes round once.
pub spec fn cam_turn(unit: Unit) -> Int {
  if unit == :hour { 43_200_000 } else { 3_600_000 }
}

// The pinion's angle as a step comes under the feeler. The last step ends where the first comes
// round again.
pub spec fn step_start(watch: Movement, unit: Unit, step: Int) -> Int {
  cam = watch.cams[Int(unit)]
  cam.offset + match unit {
    :hour => (step + 1) * 3_600_000 + cam.steps[step.floor_mod(12)].edge
    :quarter => step * 900_000 + cam.steps[step.floor_mod(4)].edge
    :minute => step * 60_000 + cam.steps[step.floor_mod(60)].edge
  }
}

// At this angle of the pinion, the step's edge has gone by and the next step's hasn't.
pub spec fn is_under_feeler(watch: Movement, unit: Unit, step: Int, pinion: Int) -> Bool {
  start = step_start(watch, unit, step)
  0 <= step < watch.cams[Int(unit)].steps.size
    and (pinion - start).floor_mod(cam_turn(unit)) < step_start(watch, unit, step + 1) - start
}

// How far a cam has turned when its own rack lands.
pub spec fn angle_at_landing(watch: Movement, pull: Pull, unit: Unit) -> Int {
  pull.time + watch.racks[Int(unit)].fall - match unit {
    :hour => pull.slack.of(:hour_cam)
    :quarter => pull.slack.of(:quarter_cam)
    :minute => pull.slack.of(:minute_cam)
  }
}

// How far a rack falls onto a step.
pub spec fn drop_onto(watch: Movement, slack: Slack, unit: Unit, step: Int) -> Int {
  depth = watch.cams[Int(unit)].steps.get(step)?.depth else 0
  deeper = match unit {
    :hour => slack.of(:hour_rack)
    :quarter => slack.of(:quarter_rack)
    :minute => slack.of(:minute_rack)
  }

  max(depth + deeper, 0)
}

// How far a rack has to fall for a tooth to pass its hammer's pallet.
pub spec fn pallet_at(watch: Movement, slack: Slack, unit: Unit, tooth: Int) -> Int {
  is_low = unit == :hour or (unit == :quarter and tooth % 2 == 0)
  place = watch.racks[Int(unit)].teeth.get(tooth) else 0
  place + if is_low { slack.of(:low_hammer) } else { slack.of(:high_hammer) }
}

// Just this many of a rack's teeth pass their pallets as it falls onto a step.
pub spec fn passes(watch: Movement, slack: Slack, unit: Unit, step: Int, teeth: Int) -> Bool {
  drop = drop_onto(watch, slack, unit, step)
  all_teeth = watch.racks[Int(unit)].teeth.size
  0 <= teeth <= all_teeth
    and (every tooth in 0..teeth { pallet_at(watch, slack, unit, tooth) <= drop })
    and (teeth == all_teeth or pallet_at(watch, slack, unit, teeth) > drop)
}

pub spec fn slide_reaches(watch: Movement, slack: Slack, step: Int) -> Bool {
  drop_onto(watch, slack, :hour, step) <= watch.travel + slack.of(:slide)
}

pub spec fn is_within_play(watch: Movement, slack: Slack) -> Bool {
  every part in 0..9 {
    -watch.plays[part] <= slack.shifts[part] <= watch.plays[part]
  }
}

// A falling rack's teeth pass their pallets first to last, and none is past it at rest.
pub spec fn are_in_turn(watch: Movement, slack: Slack, unit: Unit) -> Bool {
  pallet_at(watch, slack, unit, 0) > 0 and every tooth in 1..watch.racks[Int(unit)].teeth.size {
    pallet_at(watch, slack, unit, tooth - 1) < pallet_at(watch, slack, unit, tooth)
  }
}

// However its parts sit within their play, every rack's teeth are in turn.
pub spec fn is_uncrowded(watch: Movement) -> Bool {
  every slack: Slack {
    every unit: Unit {
      if is_within_play(watch, slack) { are_in_turn(watch, slack, unit) }
    }
  }
}

// How many milliseconds the striking train takes to turn through an angle, rounded up.
pub spec fn time_for(watch: Movement, angle: Int) -> Int { (angle * 1000).ceil_div(watch.speed) }

// This blow of a pull and the one before it have a gap of so many milliseconds, at this place.
pub spec fn ends_gap(
  watch: Movement,
  pull: Pull,
  blows: [Blow],
  at: Int,
  place: Place,
  length: Int,
) -> Bool {
  if not 1 <= at < blows.size { return false }
  (before, after) = (blows[at - 1], blows[at])
  is_of_kind = match place.kind {
    :between_hours => before.unit == :hour and after.unit == :hour
    :hours_to_quarters => before.unit == :hour and after.unit == :quarter
    :within_quarter => before.unit == :quarter and after.unit == :quarter and after.hammer == :low
    :between_quarters =>
      before.unit == :quarter and after.unit == :quarter and after.hammer == :high
    :quarters_to_minutes => before.unit == :quarter and after.unit == :minute
    :hours_to_minutes => before.unit == :hour and after.unit == :minute
    :between_minutes => before.unit == :minute and after.unit == :minute
  }

  is_of_kind
    and length == time_for(watch, after.gathered - before.gathered)
    and if before.unit == after.unit {
      place.index == after.tooth
    } else {
      is_under_feeler(watch, after.unit, place.index, angle_at_landing(watch, pull, after.unit))
    }
}
