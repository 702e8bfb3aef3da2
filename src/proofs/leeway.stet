// The words in which leeway.stet's claims are made.
part of leeway

pub spec fn Leeway.is_all_of(self, watch: Movement) -> Bool {
  every part in 0..9 {
    @least.shifts[part] == -watch.plays[part] and @most.shifts[part] == watch.plays[part]
  }
}

// It lets each part stay in its place, and takes none beyond its play.
pub spec fn Leeway.is_part_of(self, watch: Movement) -> Bool {
  every part in 0..9 {
    -watch.plays[part] <= @least.shifts[part] <= 0 <= @most.shifts[part] <= watch.plays[part]
  }
}

// The time shown if this unit's rack lands just as this step arrives, with the cam in its place.
spec fn arrival(watch: Movement, unit: Unit, step: Int) -> Int {
  step_start(watch, unit, step) + watch.longest_fall() - watch.rack(unit).fall
}

pub spec fn Timetable.is_of(self, watch: Movement) -> Bool {
  every unit: Unit {
    every step in 0..unit.steps + 1 { @arrivals[Int(unit)][0][step] == arrival(watch, unit, step) }
  }
}

pub spec fn is_in_window(unit: Unit, opens: Int, length: Int, time: Int) -> Bool {
  if unit == :hour {
    (time - opens).floor_mod(twelve_hours) < length
  } else {
    (time - opens).floor_mod(hour) < length
  }
}

pub spec fn Window.is_open(self, time: Int) -> Bool { is_in_window(@unit, @opens, @length, time) }

pub spec fn are_open(chances: [Chance; 3], time: Int) -> Bool {
  0 <= time < twelve_hours
    and chances[0].window_at(time).is_open(time)
    and chances[1].window_at(time).is_open(time)
    and chances[2].window_at(time).is_open(time)
}

// Some shift of the cam within the leeway has the rack land on this step at this time.
pub spec fn Leeway.can_land(self, watch: Movement, unit: Unit, step: Int, time: Int) -> Bool {
  opens = arrival(watch, unit, step) + @least.of(unit.cam_part())
  closes = arrival(watch, unit, step + 1) + @most.of(unit.cam_part())
  0 <= step < unit.steps and is_in_window(unit, opens, closes - opens, time)
}

pub proof fn a_shifted_cam_has_its_step(
  watch: Movement,
  timetable: Timetable,
  leeway: Leeway,
  unit: Unit,
  step: Int,
  pull: Pull,
  shown: Time,
) {
  spec window = timetable.window(leeway, unit, step)

  require timetable.is_of(watch),
    leeway.is_part_of(watch),
    0 <= step < unit.steps,
    window.is_open(shown),
    pull.time == dial.time_at(shown - watch.longest_fall()),
    pull.slack.of(unit.cam_part()) == leeway.cam_shift(window, shown)

  claim chime.land(watch, pull, unit).step == step

  cams.edges_are_in_order(watch, unit, step, step + 1)
  prove terms.is_under_feeler(watch, unit, step, terms.angle_at_landing(watch, pull, unit))

  cams.one_step_is_under_the_feeler(watch, unit, step, terms.angle_at_landing(watch, pull, unit))
}
