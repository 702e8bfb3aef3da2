// Why the search for gaps is right. Its loops are tied to the terms here, and the lemmas tie those
// to whole pulls.
part of rhythm

// All of a pull that matters to one of its gaps.
data Hearing { time: Int, steps: [Int; 3], gap: Gap }

spec fn Hearing.is_possible(self, watch: Movement, leeway: Leeway, place: Place) -> Bool {
  leeway.can_meet(watch, @steps, @time)
    and @can_drop(watch, leeway, :hour)
    and @can_drop(watch, leeway, :quarter)
    and @can_drop(watch, leeway, :minute)
    and @gap.drops[0] <= watch.travel + leeway.most.of(:slide)
    and leeway.least.of(:low_hammer) <= @gap.hammers[0] <= leeway.most.of(:low_hammer)
    and leeway.least.of(:high_hammer) <= @gap.hammers[1] <= leeway.most.of(:high_hammer)
    and @gap.is_at(watch, place)
    and (not place.kind.is_pause or @steps[Int(place.kind.unit)] == place.index)
}

spec fn Hearing.can_drop(self, watch: Movement, leeway: Leeway, unit: Unit) -> Bool {
  step = @steps[Int(unit)]
  terms.drop_onto(watch, leeway.least, unit, step)
    <= @gap.drops[Int(unit)]
    <= terms.drop_onto(watch, leeway.most, unit, step)
}

spec fn Hearing.way(self, watch: Movement, kind: Kind) -> Way {
  match kind {
    :between_hours => Way { quarter: none, minute: none }
    :hours_to_quarters | :within_quarter | :between_quarters => Way {
      quarter: @steps[1],
      minute: none,
    }
    :between_minutes if not has_minute_piece(watch) => Way { quarter: none, minute: @steps[2] }
    else => Way { quarter: @steps[1], minute: @steps[2] }
  }
}

// It's one of this place's ways.
spec fn Way.is_for(self, watch: Movement, place: Place) -> Bool {
  has_quarter = @quarter is some(step) and 0 <= step < 4
  has_minute = @minute is some(step) and 0 <= step < 60
  match place.kind {
    :between_hours => @quarter is none and @minute is none
    :hours_to_quarters => @quarter == Int(place.index) and @minute is none
    :within_quarter | :between_quarters => has_quarter and @minute is none
    :quarters_to_minutes | :hours_to_minutes => has_quarter and @minute == Int(place.index)
    :between_minutes => has_minute
      and if has_minute_piece(watch) { has_quarter } else { @quarter is none }
  }
}

spec fn Way.is_before(self, other: Way) -> Bool {
  (@minute else 0) < (other.minute else 0)
    or (@minute == other.minute and (@quarter else 0) < (other.quarter else 0))
}

spec fn Ways.are_for(self, watch: Movement, place: Place) -> Bool {
  @kind == place.kind and if @upcoming is some(way) { way.is_for(watch, place) }
}

spec fn Ways.has_passed(self, way: Way) -> Bool {
  if @upcoming is some(next) { way.is_before(next) }
}

// The search for this way doesn't pass over the steps of a gap that's possible.
proof fn a_hearing_is_found(measured: Rhythm, leeway: Leeway, place: Place, heard: Hearing) {
  spec watch = measured.watch
  spec way = heard.way(watch, place.kind)

  require heard.is_possible(watch, leeway, place)

  claim measured.timetable.may_meet(leeway, way.quarter, way.minute)
  claim are_open(
    measured.timetable.chances(leeway, [heard.steps[0], way.quarter, way.minute]),
    heard.time,
  )

  steps_that_can_meet_are_found(
    watch,
    measured.timetable,
    leeway,
    heard.steps,
    [heard.steps[0], way.quarter, way.minute],
    heard.time,
  )
}

fn gap_in(watch: Movement, pull: Pull, tooth: Int, angle: Int) -> Gap {
  Gap {
    tooth,
    angle,
    drops: [
      chime.land(watch, pull, :hour).drop,
      chime.land(watch, pull, :quarter).drop,
      chime.land(watch, pull, :minute).drop,
    ],
    hammers: [pull.slack.of(:low_hammer), pull.slack.of(:high_hammer)],
  }
}

// The blows from `start` on are this rack's, which is back at rest at the angle `rest`.
spec fn has_run(
  watch: Movement,
  slack: Slack,
  blows: [Blow],
  unit: Unit,
  start: Int,
  count: Int,
  rest: Int,
) -> Bool {
  0 <= start and start + count <= blows.size and every at in start..start + count {
    blows[at].unit == unit
      and blows[at].tooth == start + count - 1 - at
      and blows[at].hammer == unit.hammer(start + count - 1 - at)
      and blows[at].gathered == rest - pallet_at(watch, slack, unit, start + count - 1 - at)
  }
}

proof fn the_racks_strike_in_turn(watch: Movement, pull: Pull) {
  spec blows = chime.blows(watch, pull)
  spec hours = chime.land(watch, pull, :hour)
  spec quarters = chime.land(watch, pull, :quarter)
  spec minutes = chime.land(watch, pull, :minute)

  require chime.is_released(watch, pull)

  claim blows.size == hours.teeth + quarters.teeth + minutes.teeth
  claim has_run(watch, pull.slack, blows, :hour, 0, hours.teeth, hours.drop)
  claim has_run(
    watch,
    pull.slack,
    blows,
    :quarter,
    hours.teeth,
    quarters.teeth,
    hours.drop + quarters.drop,
  )
  claim has_run(
    watch,
    pull.slack,
    blows,
    :minute,
    hours.teeth + quarters.teeth,
    minutes.teeth,
    hours.drop + quarters.drop + minutes.drop,
  )
}

proof fn two_blows_make_a_gap(watch: Movement, pull: Pull, at: Int, place: Place, length: Int) {
  spec blows = chime.blows(watch, pull)

  require ends_gap(watch, pull, blows, at, place, length)

  claim chime.is_released(watch, pull) and place.exists()
  claim gap_in(watch, pull, blows[at].tooth, blows[at].gathered - blows[at - 1].gathered)
    .is_at(watch, place)

  claim not place.kind.is_pause or chime.land(watch, pull, place.kind.unit).step == place.index

  the_racks_strike_in_turn(watch, pull)
  cams.a_rack_lands_on_one_step(watch, pull, place.kind.unit, place.index)
}

pub proof fn every_gap_is_measured(
  measured: Rhythm,
  pull: Pull,
  at: Int,
  place: Place,
  length: Int,
) {
  spec watch = measured.watch
  spec blows = chime.blows(watch, pull)

  require is_within_play(watch, pull.slack), ends_gap(watch, pull, blows, at, place, length)

  claim place.exists()
  claim if measured.spread(place) returns spread {
    spread is some(ends) and ends.shortest <= length <= ends.longest
  }

  two_blows_make_a_gap(watch, pull, at, place, length)
  a_pull_has_steps_that_meet(watch, measured.whole, pull)
  heard = Hearing {
    time: chime.time_shown(watch, pull),
    steps: chime.steps_landed(watch, pull),
    gap: gap_in(watch, pull, blows[at].tooth, blows[at].gathered - blows[at - 1].gathered),
  }

  prove heard.is_possible(watch, measured.whole, place)
}

// This is a full pull within the play, and two of its blows have this gap.
pub spec fn shows(watch: Movement, pull: Pull, place: Place, length: Int) -> Bool {
  pull.percent == 100
    and is_within_play(watch, pull.slack)
    and if chime.blows(watch, pull) returns blows {
      any at in 1..blows.size { ends_gap(watch, pull, blows, at, place, length) }
    }
}

spec fn can_replay(watch: Movement, leeway: Leeway, place: Place) -> Bool {
  is_uncrowded(watch) and leeway.is_part_of(watch) and place.exists()
}

// A gap at one end of its room, on an hour and a way whose steps come together at this time.
data Lead { way: Way, hour: Int, time: Int, gap: Gap }

spec fn Lead.is_good(self, measured: Rhythm, leeway: Leeway, place: Place) -> Bool {
  watch = measured.watch
  if not (place.exists() and @way.is_for(watch, place) and 0 <= @hour < 12) { return false }

  Way { quarter, minute } = @way
  measured.timetable.may_meet(leeway, quarter, minute)
    and are_open(measured.timetable.chances(leeway, [@hour, quarter, minute]), @time)
    and room_on(watch, leeway, [@hour, quarter, minute]) is some(room)
    and room.has_end(watch, place, @gap)
}

spec fn Rhythm.leads_to_angle(self, leeway: Leeway, place: Place, angle: Int) -> Bool {
  any lead: Lead {
    lead.is_good(self, leeway, place) and lead.gap.angle == angle
  }
}

// Both ends of the range have a good lead.
spec fn Rhythm.leads_to_ends(self, leeway: Leeway, place: Place, angles: Range?) -> Bool {
  if leeway.is_part_of(@watch) and place.exists() and angles is some(ends) {
    @leads_to_angle(leeway, place, ends.least) and @leads_to_angle(leeway, place, ends.most)
  }
}

spec fn Rhythm.leads_to(self, leeway: Leeway, place: Place, length: Int?) -> Bool {
  any lead: Lead {
    lead.is_good(self, leeway, place) and lead.gap.lasts(@watch, length)
  }
}

// The search for a replay will find this length at this place.
pub spec fn Rhythm.can_find(self, place: Place, length: Int) -> Bool {
  @leads_to(@whole, place, length)
}

spec fn is_right(watch: Movement, best: Showing?, place: Place, length: Int?) -> Bool {
  if best is some(showing) and length is some(wanted) { shows(watch, showing.pull, place, wanted) }
}

proof fn pallets_are_in_order(watch: Movement, slack: Slack, unit: Unit, first: Int, later: Int) {
  require terms.are_in_turn(watch, slack, unit)

  claim if 0 <= first <= later < unit.teeth {
    pallet_at(watch, slack, unit, first) <= pallet_at(watch, slack, unit, later)
  }

  if 0 <= first < later < unit.teeth { pallets_are_in_order(watch, slack, unit, first, later - 1) }
}

proof fn a_gap_has_two_blows(watch: Movement, pull: Pull, place: Place, tooth: Int, angle: Int) {
  spec unit = place.kind.unit

  require is_uncrowded(watch),
    is_within_play(watch, pull.slack),
    chime.is_released(watch, pull),
    gap_in(watch, pull, tooth, angle).is_at(watch, place),
    not place.kind.is_pause or chime.land(watch, pull, unit).step == place.index

  claim shows(watch, pull, place, time_for(watch, angle))

  the_racks_strike_in_turn(watch, pull)
  teeth = chime.land(watch, pull, unit).teeth
  pallets_are_in_order(watch, pull.slack, unit, teeth, tooth)
  pallets_are_in_order(watch, pull.slack, unit, teeth, tooth + 1)
  cams.a_rack_lands_on_one_step(watch, pull, unit, place.index)
  (hours, quarters) =
    (chime.land(watch, pull, :hour).teeth, chime.land(watch, pull, :quarter).teeth)
  at = teeth - 1 - tooth + match unit {
    :hour => 0
    :quarter => hours
    :minute => hours + quarters
  }

  prove 1 <= at
      and ends_gap(watch, pull, chime.blows(watch, pull), at, place, time_for(watch, angle)) by {
    cases place.kind
  }
}

// The steps are given for each rack that matters to the place.
spec fn are_steps_for(watch: Movement, place: Place, steps: Steps) -> Bool {
  are_enough(watch, steps)
    and (place.kind is :between_hours | :between_minutes or steps[1] is not none)
    and (place.kind.unit != :minute or steps[2] is not none)
    and (not place.kind.is_pause or steps[Int(place.kind.unit)] == Int(place.index))
}

proof fn the_pull_has_its_gap(
  measured: Rhythm,
  leeway: Leeway,
  place: Place,
  steps: Steps,
  gap: Gap,
  shown: Time,
  pull: Pull,
) {
  spec watch = measured.watch

  require can_replay(watch, leeway, place),
    are_steps_for(watch, place, steps),
    are_open(measured.timetable.chances(leeway, steps), shown),
    room_on(watch, leeway, steps) is some(room) and room.has(gap),
    gap.is_at(watch, place),
    pull == measured.timetable.aimed_pull(watch, leeway, steps, shown, gap.slack(watch, steps))

  claim shows(watch, pull, place, time_for(watch, gap.angle))

  an_aimed_pull_lands(watch, measured.timetable, leeway, steps, shown, gap.slack(watch, steps))
  prove is_within_play(watch, pull.slack)
  prove chime.land(watch, pull, :hour).drop == gap.drops[0]
  prove steps[1] is none or chime.land(watch, pull, :quarter).drop == gap.drops[1]
  prove steps[2] is none or chime.land(watch, pull, :minute).drop == gap.drops[2]
  a_gap_has_two_blows(watch, pull, place, gap.tooth, gap.angle)
}
