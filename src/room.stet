// How short and how long a gap can be, once the racks' steps are given.
//
// While the same teeth pass their pallets, a gap changes steadily with each drop and each hammer.
// So it's at its shortest and longest where those reach the end of their leeway, or where a tick
// more would change a count. Each tooth that can end the gap is tried in turn.
part proofs/room

import ./chime { Slack }
import ./leeway { Leeway, Steps }
import ./movement { Hammer, Movement, Unit }
import ./place { Kind, Place }
import ./terms

// Both ends are included.
pub data Range { least: Int, most: Int }

type End = least | most

fn End.opposite(self) -> End {
  if self == :least { :most } else { :least }
}

fn Range.at(self, end: End) -> Int {
  if end == :least { @least } else { @most }
}

pub fn Range.joined(self, other: Range?) -> Range {
  more = other else return self
  Range { least: min(@least, more.least), most: max(@most, more.most) }
}

// How far each rack can drop, and where each hammer can sit.
pub data Room { drops: [Range; 3], hammers: [Range; 2] }

// It's none if the slide can't press the hour rack onto its step.
pub fn room_on(watch: Movement, leeway: Leeway, steps: Steps) -> Room? {
  var room = Room {
    drops: [Range { least: 0, most: 0 }; 3],
    hammers: [
      Range { least: leeway.least.of(:low_hammer), most: leeway.most.of(:low_hammer) },
      Range { least: leeway.least.of(:high_hammer), most: leeway.most.of(:high_hammer) },
    ],
  }

  for unit in Unit.all {
    depth = watch.cam(unit).steps[steps[Int(unit)] else continue].depth
    room.drops[Int(unit)] = Range {
      least: max(depth + leeway.least.of(unit.rack_part()), 0),
      most: max(depth + leeway.most.of(unit.rack_part()), 0),
    }
  }

  edit hours = room.drops[Int(Unit.hour)]
  hours.most = min(hours.most, chime.reach(watch, leeway.most))
  if hours.least <= hours.most { room } else { none }
}

// Whether no other hour could give more gaps of this kind. All that a gap after the hours asks of
// them is that one strikes.
pub fn Room.has_enough_hours(self, watch: Movement, kind: Kind) -> Bool {
  kind != :between_hours
    and watch.rack(:hour).teeth[0] + @hammers[Int(Hammer.low)].most <= @drops[Int(Unit.hour)].most
}

// The shortest and longest angles of this place's gap, if it can have one.
pub fn Room.angles(self, watch: Movement, place: Place) -> Range? {
  claim every gap: Gap {
    if @allows(watch, place, gap) { includes(result, gap.angle) }
  }

  claim if place.kind.has_one_length() and result is not none {
    includes(result, pitch(watch, place))
  }

  claim if @is_in_order() and place.exists() and result is some(ends) {
    @ends_at(watch, place, ends.least) and @ends_at(watch, place, ends.most)
  }

  var found: Range? = none
  (first, end) = @ending_teeth(watch, place)
  for tooth in first..end {
    // It takes in every gap that an earlier tooth can end.
    invariant every gap: Gap {
      if @allows(watch, place, gap) and gap.tooth < tooth { includes(found, gap.angle) }
    }

    invariant if @is_in_order() and place.exists() and found is some(ends) {
      @ends_at(watch, place, ends.least) and @ends_at(watch, place, ends.most)
    }

    shortest = @gap(watch, place.kind, tooth, :least) else continue
    longest = @gap(watch, place.kind, tooth, :most) else continue
    found = Range { least: shortest.angle, most: longest.angle }.joined(found)
  }

  found
}

// A gap of this many milliseconds, which has to be as short or as long as the place's can be.
// With no length, any will do.
pub fn Room.gap_of(self, watch: Movement, place: Place, length: Int?) -> Gap? {
  claim if @is_in_order() and place.exists() and result is some(gap) {
    @has(gap) and gap.is_at(watch, place) and gap.lasts(watch, length)
  }

  claim every gap: Gap {
    if @has_end(watch, place, gap) and gap.lasts(watch, length) { result is not none }
  }

  (first, end) = @ending_teeth(watch, place)
  for tooth in first..end {
    invariant every gap: Gap {
      if @has_end(watch, place, gap) and gap.lasts(watch, length) { gap.tooth >= tooth }
    }

    for side in End.all {
      gap = @gap(watch, place.kind, tooth, side) else continue
      if length is none or length == chime.time_to_gather(watch, gap.angle) { return gap }
    }
  }

  none
}

// Whether no other hour could give this place a gap of this length, or with no length, any gap.
// One that's between this room's shortest and longest may be the longest of a shallower hour.
pub fn Room.rules_out(self, watch: Movement, place: Place, length: Int?) -> Bool {
  claim every gap: Gap {
    if result and @allows(watch, place, gap) { not gap.lasts(watch, length) }
  }

  claim if result { @has_enough_hours(watch, place.kind) }

  if not @has_enough_hours(watch, place.kind) { return false }
  Range { least, most } = @angles(watch, place) else return true
  length is some(ms)
    and not chime.time_to_gather(watch, least) <= ms <= chime.time_to_gather(watch, most)
}

// The first tooth that may end this place's gap, and the one after the last.
fn Room.ending_teeth(self, watch: Movement, place: Place) -> (Int, Int) {
  claim if place.kind.is_pause {
    0 <= result.0 and result.1 <= place.kind.unit.teeth
  } else {
    result.0 == place.index and result.1 == place.index + 1
  }

  claim every gap: Gap {
    if @allows(watch, place, gap) { result.0 <= gap.tooth < result.1 }
  }

  if not place.kind.is_pause { return (place.index, place.index + 1) }

  (teeth, drops) = (watch.rack(place.kind.unit).teeth, @drops[Int(place.kind.unit)])
  hammers = @hammers[0].joined(@hammers[1])
  (always_passed, ever_passed) = (drops.least - hammers.most, drops.most - hammers.least)
  var first = 0, end = teeth.size
  while end > 0 and teeth[end - 1] > ever_passed { end -= 1 }
  while first + 1 < end and teeth[first + 1] <= always_passed { first += 1 }
  (first, end)
}

fn Room.hammer(self, unit: Unit, tooth: Int) -> edit Range { @hammers[Int(unit.hammer(tooth))] }

// The tooth that ends a gap, and its angle, with the drops and the hammers' shifts that give it.
pub data Gap { tooth: Int, angle: Int, drops: [Int; 3], hammers: [Int; 2] }

// The shortest or the longest gap of this kind that this tooth ends.
fn Room.gap(self, watch: Movement, kind: Kind, tooth: Int, end: End) -> Gap? {
  claim if @is_in_order() and can_end(kind, tooth) and result is some(gap) {
    @has(gap) and gap.tooth == tooth and gap.is_heard(watch, kind)
  }

  claim if kind.has_one_length() and result is some(gap) {
    gap.angle == watch.rack(kind.unit).teeth[tooth + 1] - watch.rack(kind.unit).teeth[tooth]
  }

  claim every other: Gap {
    if @covers(watch, kind, other) and other.tooth == tooth and other.is_heard(watch, kind) {
      result is some(gap)
        and if end == :least { gap.angle <= other.angle } else { gap.angle >= other.angle }
    }
  }

  var room = self
  is_heard = match kind {
    :between_hours | :within_quarter | :between_quarters | :between_minutes =>
      room.pass(watch, kind.unit, tooth + 1)
    :hours_to_quarters => room.pass(watch, :hour, 0) and room.stop(watch, :quarter, tooth + 1, end)
    :quarters_to_minutes =>
      room.pass(watch, :quarter, 0) and room.stop(watch, :minute, tooth + 1, end)
    :hours_to_minutes => room.pass(watch, :hour, 0)
      and room.stop(watch, :quarter, 0, end)
      and room.stop(watch, :minute, tooth + 1, end)
  }

  if not is_heard { return none }

  // The further a pallet, the sooner its blow. So the hammer that starts the gap lengthens it.
  low_end = if kind == :within_quarter { end.opposite() } else { end }
  var gap = Gap {
    tooth,
    angle: 0,
    drops: [room.drops[0].most, room.drops[1].most, room.drops[2].most],
    hammers: [room.hammers[0].at(low_end), room.hammers[1].at(low_end.opposite())],
  }

  start = match kind {
    :between_hours | :within_quarter | :between_quarters | :between_minutes =>
      gap.contact(watch, kind.unit, tooth + 1)
    :hours_to_quarters => gap.contact(watch, :hour, 0) + gap.drops[1]
    :quarters_to_minutes => gap.contact(watch, :quarter, 0) + gap.drops[2]
    :hours_to_minutes => gap.contact(watch, :hour, 0) + gap.drops[1] + gap.drops[2]
  }

  gap.angle = start - gap.contact(watch, kind.unit, tooth)
  gap
}

fn Gap.contact(self, watch: Movement, unit: Unit, tooth: Int) -> Int {
  watch.rack(unit).teeth[tooth] + @hammers[Int(unit.hammer(tooth))]
}

// Keeps this tooth's pallet within reach of the rack's deepest drop. Returns whether it can be.
fn Room.pass(edit self, watch: Movement, unit: Unit, tooth: Int) -> Bool {
  edit hammer = @hammer(unit, tooth)
  hammer.most = min(hammer.most, @drops[Int(unit)].most - watch.rack(unit).teeth[tooth])
  hammer.least <= hammer.most
}

// Fixes the rack at its least or its most drop that passes just `count` teeth, and keeps the
// hammers where it does. Returns whether any drop does.
fn Room.stop(edit self, watch: Movement, unit: Unit, count: Int, end: End) -> Bool {
  teeth = watch.rack(unit).teeth
  var drops = copy @drops[Int(unit)]
  if count > 0 {
    drops.least = max(drops.least, teeth[count - 1] + @hammer(unit, count - 1).least)
  }

  if count < unit.teeth {
    drops.most = min(drops.most, teeth[count] + @hammer(unit, count).most - 1)
  }

  if drops.least > drops.most { return false }
  drop = drops.at(end)
  @drops[Int(unit)] = Range { least: drop, most: drop }
  if count < unit.teeth {
    edit hammer = @hammer(unit, count)
    hammer.least = max(hammer.least, drop - teeth[count] + 1)
  }

  count == 0 or @pass(watch, unit, count - 1)
}

// Where the slide, the racks and the hammers sit for this gap.
pub fn Gap.slack(self, watch: Movement, steps: Steps) -> Slack {
  claim @is_given_by(watch, steps, result)

  var slack = Slack {}
  slack.set(:slide, max(@drops[Int(Unit.hour)] - watch.travel, 0))
  slack.set(:low_hammer, @hammers[Int(Hammer.low)])
  slack.set(:high_hammer, @hammers[Int(Hammer.high)])
  for unit in Unit.all {
    depth = watch.cam(unit).steps[steps[Int(unit)] else continue].depth
    slack.set(unit.rack_part(), @drops[Int(unit)] - depth)
  }

  slack
}
