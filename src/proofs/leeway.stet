// The words in which leeway.stet's claims are made, and the lemmas that tie its windows to pulls.
part of leeway

pub spec fn Leeway.is_all_of(self, watch: Movement) -> Bool {
  every part in 0..9 {
    @least.shifts[part] == -watch.plays[part] and @most.shifts[part] == watch.plays[part]
  }
}

// It lets each part stay in its place, and takes none beyond its play.
pub spec fn Leeway.is_part_of(self, watch: Movement) -> Bool {
  every part in 0..9 {
    -watch.plays[part] <= @least.shifts[part] <= 0 <= @most.shifts[part] <= watch.plays[part]
  }
}

// The time shown if this unit's rack lands just as this step arrives, with the cam in its place.
spec fn arrival(watch: Movement, unit: Unit, is_out: Bool, step: Int) -> Int {
  cams.felt_start(watch, unit, is_out, step) + watch.longest_fall() - watch.rack(unit).fall
}

pub spec fn Timetable.is_of(self, watch: Movement) -> Bool {
  every unit: Unit {
    every step in 0..unit.steps + 1 {
      @arrivals[Int(unit)][0][step] == arrival(watch, unit, false, step)
        and @arrivals[Int(unit)][1][step] == arrival(watch, unit, true, step)
    }
  }
}

pub spec fn is_in_window(unit: Unit, opens: Int, length: Int, time: Int) -> Bool {
  if unit == :hour {
    (time - opens).floor_mod(twelve_hours) < length
  } else {
    (time - opens).floor_mod(hour) < length
  }
}

pub spec fn Window.is_open(self, time: Int) -> Bool { is_in_window(@unit, @opens, @length, time) }

pub spec fn are_open(chances: [Chance; 3], time: Int) -> Bool {
  0 <= time < twelve_hours
    and chances[0].window_at(time).is_open(time)
    and chances[1].window_at(time).is_open(time)
    and chances[2].window_at(time).is_open(time)
}

// Some shift of the cam within the leeway has the rack land on this step at this time.
pub spec fn Leeway.can_land(
  self,
  watch: Movement,
  unit: Unit,
  is_out: Bool,
  step: Int,
  time: Int,
) -> Bool {
  (start, end) = (arrival(watch, unit, is_out, step), arrival(watch, unit, is_out, step + 1))
  (opens, closes) = (start + @least.of(unit.cam_part()), end + @most.of(unit.cam_part()))
  0 <= step < unit.steps and start != end and is_in_window(unit, opens, closes - opens, time)
}

// Some shifts of the three cams have the racks land on these steps together.
pub spec fn Leeway.can_meet(self, watch: Movement, steps: [Int; 3], time: Int) -> Bool {
  0 <= time < twelve_hours
    and @can_land(watch, :hour, false, steps[0], time)
    and @can_land(watch, :quarter, Unit.quarter.is_piece_out(steps[0], time), steps[1], time)
    and @can_land(watch, :minute, Unit.minute.is_piece_out(steps[1], time), steps[2], time)
}

// The steps that are given exist, and so does each that says whether one's piece is out.
pub spec fn are_enough(watch: Movement, steps: Steps) -> Bool {
  steps[0] is not none
    and (steps[1] is not none or steps[2] is none or watch.cams[2].surprise == 0)
    and every unit: Unit {
      if steps[Int(unit)] is some(step) { 0 <= step < unit.steps }
    }
}

pub spec fn agrees_with(given: Steps, steps: [Int; 3]) -> Bool {
  (given[0] is none or given[0] == steps[0])
    and (given[1] is none or given[1] == steps[1])
    and (given[2] is none or given[2] == steps[2])
}

pub proof fn a_window_is_open_if_it_can_land(
  watch: Movement,
  timetable: Timetable,
  leeway: Leeway,
  unit: Unit,
  is_out: Bool,
  step: Int,
  time: Time,
) {
  require timetable.is_of(watch), 0 <= step < unit.steps

  claim timetable.window(leeway, unit, step, is_out).is_open(time)
    == leeway.can_land(watch, unit, is_out, step, time)
}

proof fn the_widest_window_is_open(
  watch: Movement,
  timetable: Timetable,
  leeway: Leeway,
  unit: Unit,
  is_out: Bool,
  step: Int,
  time: Time,
) {
  require timetable.is_of(watch), leeway.can_land(watch, unit, is_out, step, time)

  claim timetable.widest(leeway, unit, step).is_open(time)
}

pub proof fn steps_that_can_meet_are_found(
  watch: Movement,
  timetable: Timetable,
  leeway: Leeway,
  steps: [Int; 3],
  given: Steps,
  time: Int,
) {
  require timetable.is_of(watch),
    leeway.can_meet(watch, steps, time),
    are_enough(watch, given),
    agrees_with(given, steps)

  claim timetable.may_meet(leeway, given[1], given[2])
  claim are_open(timetable.chances(leeway, given), time)

  (quarter_is_out, minute_is_out) =
    (Unit.quarter.is_piece_out(steps[0], time), Unit.minute.is_piece_out(steps[1], time))
  the_widest_window_is_open(watch, timetable, leeway, :quarter, quarter_is_out, steps[1], time)
  the_widest_window_is_open(watch, timetable, leeway, :minute, minute_is_out, steps[2], time)
  a_missing_piece_changes_nothing(watch, leeway, steps[2], time)
}

proof fn a_missing_piece_changes_nothing(watch: Movement, leeway: Leeway, step: Int, time: Time) {
  claim if watch.cams[2].surprise == 0 {
    leeway.can_land(watch, :minute, true, step, time)
      == leeway.can_land(watch, :minute, false, step, time)
  }
}

proof fn a_felt_step_can_be_landed_on(
  watch: Movement,
  whole: Leeway,
  pull: Pull,
  unit: Unit,
  is_out: Bool,
  step: Int,
) {
  require terms.is_within_play(watch, pull.slack),
    whole.is_all_of(watch),
    0 <= step < unit.steps,
    terms.is_felt(watch, unit, is_out, step, terms.angle_at_landing(watch, pull, unit))

  claim whole.can_land(watch, unit, is_out, step, chime.time_shown(watch, pull)) by { cases unit }

  cams.a_step_is_felt_from_its_start(
    watch,
    unit,
    is_out,
    step,
    terms.angle_at_landing(watch, pull, unit),
  )
}

pub proof fn a_pull_has_steps_that_meet(watch: Movement, whole: Leeway, pull: Pull) {
  spec steps = chime.steps_landed(watch, pull)

  require terms.is_within_play(watch, pull.slack), whole.is_all_of(watch)

  claim whole.can_meet(watch, steps, chime.time_shown(watch, pull))

  cams.the_pieces_are_out(watch, pull)
  cams.a_rack_lands_on_one_step(watch, pull, :quarter, steps[1])
  cams.a_rack_lands_on_one_step(watch, pull, :minute, steps[2])
  a_felt_step_can_be_landed_on(watch, whole, pull, :hour, false, steps[0])
  a_felt_step_can_be_landed_on(
    watch,
    whole,
    pull,
    :quarter,
    terms.is_piece_out(watch, pull, :quarter),
    steps[1],
  )
  a_felt_step_can_be_landed_on(
    watch,
    whole,
    pull,
    :minute,
    terms.is_piece_out(watch, pull, :minute),
    steps[2],
  )
}

proof fn a_shifted_cam_has_its_step(
  watch: Movement,
  timetable: Timetable,
  leeway: Leeway,
  unit: Unit,
  is_out: Bool,
  step: Int,
  pull: Pull,
  shown: Time,
) {
  spec window = timetable.window(leeway, unit, step, is_out)
  spec angle = terms.angle_at_landing(watch, pull, unit)

  require timetable.is_of(watch),
    leeway.is_part_of(watch),
    0 <= step < unit.steps,
    window.is_open(shown),
    pull.time == dial.time_at(shown - watch.longest_fall()),
    pull.slack.of(unit.cam_part()) == leeway.cam_shift(window, shown)

  claim watch.cam(unit).step_felt(angle, is_out) == step

  cams.pieces_start_steps(watch, unit, step)
  cams.pieces_start_steps(watch, unit, step + 1)
  cams.edges_are_in_order(watch, unit, step, step + 1)
  cams.a_step_is_felt_from_its_start(watch, unit, is_out, step, angle)
  prove terms.is_felt(watch, unit, is_out, step, angle) by { cases unit }
  cams.one_step_is_felt(watch, unit, is_out, step, angle)
}

// It's a full pull at this time, whose racks land on the steps that are given. Only its cams have
// moved from the other slack, and they're within their play.
pub spec fn is_aimed_at(
  watch: Movement,
  pull: Pull,
  steps: Steps,
  shown: Int,
  others: Slack,
) -> Bool {
  pull.percent == 100
    and chime.time_shown(watch, pull) == shown
    and agrees_with(steps, chime.steps_landed(watch, pull))
    and every part in 0..9 {
      if part is 1 | 3 | 5 {
        -watch.plays[part] <= pull.slack.shifts[part] <= watch.plays[part]
      } else {
        pull.slack.shifts[part] == others.shifts[part]
      }
    }
}

pub proof fn an_aimed_pull_lands(
  watch: Movement,
  timetable: Timetable,
  leeway: Leeway,
  steps: Steps,
  shown: Time,
  others: Slack,
) {
  spec pull = timetable.aimed_pull(watch, leeway, steps, shown, others)

  require timetable.is_of(watch),
    leeway.is_part_of(watch),
    are_enough(watch, steps),
    are_open(timetable.chances(leeway, steps), shown)

  claim is_aimed_at(watch, pull, steps, shown, others)

  prove chime.time_shown(watch, pull) == shown
  if steps[0] is some(step) {
    a_shifted_cam_has_its_step(watch, timetable, leeway, :hour, false, step, pull, shown)
  }

  if steps[1] is some(step) {
    a_shifted_cam_has_its_step(
      watch,
      timetable,
      leeway,
      :quarter,
      Unit.quarter.is_piece_out(steps[0], shown),
      step,
      pull,
      shown,
    )
  }

  if steps[2] is some(step) {
    a_shifted_cam_has_its_step(
      watch,
      timetable,
      leeway,
      :minute,
      Unit.minute.is_piece_out(steps[1], shown),
      step,
      pull,
      shown,
    )
  }
}
