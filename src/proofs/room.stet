// The words in which room.stet's claims are made.
part of room

pub spec fn includes(range: Range?, value: Int) -> Bool {
  range is some(ends) and ends.least <= value <= ends.most
}

spec fn Range.has(self, value: Int) -> Bool { @least <= value <= @most }

pub spec fn Room.is_in_order(self) -> Bool {
  (every at in 0..3 { @drops[at].least <= @drops[at].most })
    and every at in 0..2 { @hammers[at].least <= @hammers[at].most }
}

// The gap's drops and hammers are all within the room.
pub spec fn Room.has(self, gap: Gap) -> Bool {
  (every at in 0..3 { @drops[at].has(gap.drops[at]) })
    and every at in 0..2 { @hammers[at].has(gap.hammers[at]) }
}

// Those that matter to this kind of gap are, and the room's hours would do as well as the gap's.
pub spec fn Room.covers(self, watch: Movement, kind: Kind, gap: Gap) -> Bool {
  @hammers[0].has(gap.hammers[0])
    and @hammers[1].has(gap.hammers[1])
    and (kind is :between_hours | :between_minutes or @drops[1].has(gap.drops[1]))
    and (kind.unit != :minute or @drops[2].has(gap.drops[2]))
    and (gap.drops[0] <= @drops[0].most
      or (kind != :between_hours and watch.racks[0].teeth[0] + @hammers[0].most <= @drops[0].most))
}

pub spec fn Room.allows(self, watch: Movement, place: Place, gap: Gap) -> Bool {
  @covers(watch, place.kind, gap) and gap.is_at(watch, place)
}

// The gap is the shortest or the longest that its tooth can end here.
pub spec fn Room.has_end(self, watch: Movement, place: Place, gap: Gap) -> Bool {
  @has(gap)
    and gap.is_at(watch, place)
    and (@gap(watch, place.kind, gap.tooth, :least) == gap
      or @gap(watch, place.kind, gap.tooth, :most) == gap)
}

pub spec fn Room.ends_at(self, watch: Movement, place: Place, angle: Int) -> Bool {
  any gap: Gap { @has_end(watch, place, gap) and gap.angle == angle }
}

// With no length, any will do.
pub spec fn Gap.lasts(self, watch: Movement, length: Int?) -> Bool {
  length is none or length == terms.time_for(watch, @angle)
}

pub spec fn Gap.pallet(self, watch: Movement, unit: Unit, tooth: Int) -> Int {
  is_low = unit == :hour or (unit == :quarter and tooth % 2 == 0)
  (watch.racks[Int(unit)].teeth.get(tooth) else 0) + if is_low { @hammers[0] } else { @hammers[1] }
}

pub spec fn Gap.passes(self, watch: Movement, unit: Unit, tooth: Int) -> Bool {
  0 <= tooth < unit.teeth and @pallet(watch, unit, tooth) <= @drops[Int(unit)]
}

spec fn can_end(kind: Kind, tooth: Int) -> Bool {
  0 <= tooth < kind.unit.teeth and match kind {
    :within_quarter => tooth % 2 == 0
    :between_quarters => tooth % 2 == 1
    else => true
  }
}

// With the gap's drops and hammers, its tooth ends a gap of this kind, and of just its angle.
pub spec fn Gap.is_heard(self, watch: Movement, kind: Kind) -> Bool {
  ends_at = @pallet(watch, kind.unit, @tooth)
  is_first = @passes(watch, kind.unit, @tooth) and not @passes(watch, kind.unit, @tooth + 1)
  match kind {
    :hours_to_quarters => @passes(watch, :hour, 0)
      and is_first
      and @angle == @pallet(watch, :hour, 0) + @drops[1] - ends_at
    :quarters_to_minutes => @passes(watch, :quarter, 0)
      and is_first
      and @angle == @pallet(watch, :quarter, 0) + @drops[2] - ends_at
    :hours_to_minutes => @passes(watch, :hour, 0)
      and not @passes(watch, :quarter, 0)
      and is_first
      and @angle == @pallet(watch, :hour, 0) + @drops[1] + @drops[2] - ends_at
    else => can_end(kind, @tooth)
      and @passes(watch, kind.unit, @tooth + 1)
      and @angle == @pallet(watch, kind.unit, @tooth + 1) - ends_at
  }
}

pub spec fn Gap.is_at(self, watch: Movement, place: Place) -> Bool {
  @is_heard(watch, place.kind) and (place.kind.is_pause or @tooth == place.index)
}

// How far apart a place's two teeth are.
pub spec fn pitch(watch: Movement, place: Place) -> Int {
  teeth = watch.racks[Int(place.kind.unit)].teeth
  (teeth.get(place.index + 1) else 0) - (teeth.get(place.index) else 0)
}

// The slack has the gap's hammers and drops, and a slide that's just long enough for its hours.
pub spec fn Gap.is_given_by(self, watch: Movement, steps: Steps, slack: Slack) -> Bool {
  slack.of(:slide) == max(@drops[0] - watch.travel, 0)
    and slack.of(:low_hammer) == @hammers[0]
    and slack.of(:high_hammer) == @hammers[1]
    and slack.of(:hour_rack) == @rack_shift(watch, steps, :hour)
    and slack.of(:quarter_rack) == @rack_shift(watch, steps, :quarter)
    and slack.of(:minute_rack) == @rack_shift(watch, steps, :minute)
}

spec fn Gap.rack_shift(self, watch: Movement, steps: Steps, unit: Unit) -> Int {
  step = steps[Int(unit)] else return 0
  @drops[Int(unit)] - (watch.cams[Int(unit)].steps.get(step)?.depth else 0)
}
