// Measures the gaps between blows, in every full pull with any slack within the play.
//
// No chime has to be simulated. A gap depends on the time only through the steps that the racks
// land on, so the search tries each set of steps that matters to a place and can come up together,
// and asks room.stet how short and how long the gap can be on them.
part proofs/rhythm

import ./chime { Blow, Pull, Slack }
import ./dial { Time }
import ./leeway {
  Leeway, Moment, Steps, Timetable, a_pull_has_steps_that_meet, an_aimed_pull_lands, are_enough,
  are_open, best_moment, first_moment, steps_that_can_meet_are_found,
}
import ./movement { Movement, Part, Unit }
import ./place { Kind, Place }
import ./proofs/cams
import ./room { Gap, Range, includes, pitch, room_on }
import ./terms { ends_gap, is_uncrowded, is_within_play, pallet_at, time_for }

pub type Rhythm {
  pub readonly watch: read Movement,
  timetable: Timetable,
  whole: Leeway,   // All of the play.
  steady: Leeway,  // The same, with the parts that time the blows in their places.
}
  claim @timetable.is_of(@watch) and @whole.is_all_of(@watch)

// The hour rack strikes first, so its slack only decides which gaps are heard.
const timing_parts = [Part.quarter_rack, :minute_rack, :low_hammer, :high_hammer]

pub fn Rhythm.new(watch: Movement) -> Rhythm {
  var rhythm = Rhythm {
    watch,
    timetable: Timetable(watch),
    whole: Leeway(watch),
    steady: Leeway(watch),
  }

  for part in timing_parts { rhythm.steady.hold(part, 0) }
  rhythm
}

// A place's gap, in milliseconds. Its `own` length is the shortest that it has with the timing
// parts in their places, or if it has none so, its shortest of all.
pub data Spread { own: Int, shortest: Int, longest: Int }

// It's none if no chime has a gap there.
pub fn Rhythm.spread(self, place: Place) -> Spread? {
  claim every heard: Hearing {
    if heard.is_possible(@watch, @whole, place) {
      result is some(ends) and ends.shortest <= time_for(@watch, heard.gap.angle) <= ends.longest
    }
  }

  claim if place.exists() and result is some(ends) {
    @can_find(place, ends.shortest) and @can_find(place, ends.longest)
  }

  all = try @lengths(@whole, place)

  // If the gap has just one length, that's its own.
  own = if all.least == all.most { all } else { @lengths(@steady, place) else all }
  Spread { own: own.least, shortest: all.least, longest: all.most }
}

// The shortest and longest gap at this place, in milliseconds, of any pull within the leeway.
fn Rhythm.lengths(self, leeway: Leeway, place: Place) -> Range? {
  claim every heard: Hearing {
    if heard.is_possible(@watch, leeway, place) {
      includes(result, time_for(@watch, heard.gap.angle))
    }
  }

  claim if leeway.is_part_of(@watch) and place.exists() and result is some(ends) {
    @leads_to(leeway, place, ends.least) and @leads_to(leeway, place, ends.most)
  }

  var angles: Range? = none
  for way in Ways(@watch, place) {
    invariant _rest.are_for(@watch, place) and @leads_to_ends(leeway, place, angles)

    // It takes in every gap of the ways so far.
    invariant every heard: Hearing {
      if heard.is_possible(@watch, leeway, place)
          and _rest.has_passed(heard.way(@watch, place.kind)) {
        includes(angles, heard.gap.angle)
      }
    }

    if @angles_of_way(leeway, place, way) is some(more) {
      angles = more.joined(angles)
      if place.kind.has_one_length() { break }
    }
  }

  // That holds after a `break` too, since the other ways could only give the same length.
  prove every heard: Hearing {
    if heard.is_possible(@watch, leeway, place) { includes(angles, heard.gap.angle) }
  }

  Range { least, most } = try angles
  Range { least: chime.time_to_gather(@watch, least), most: chime.time_to_gather(@watch, most) }
}

// One choice of the quarter and minute cams' steps. Each is none if it doesn't matter to the place.
data Way { quarter: Int?, minute: Int? }

// Goes through a place's ways, trying each quarter step before it moves to the next minute step.
data Ways { kind: Kind, upcoming: Way? }

// A pause's place gives the step of the rack that ends it. Between minutes, the quarter step
// matters only to the minute cam's surprise piece.
fn Ways.new(watch: Movement, place: Place) -> Ways {
  first = match place.kind {
    :between_hours => Way { quarter: none, minute: none }
    :hours_to_quarters => Way { quarter: Int(place.index), minute: none }
    :within_quarter | :between_quarters => Way { quarter: 0, minute: none }
    :quarters_to_minutes | :hours_to_minutes => Way { quarter: 0, minute: Int(place.index) }
    :between_minutes if has_minute_piece(watch) => Way { quarter: 0, minute: 0 }
    :between_minutes => Way { quarter: none, minute: 0 }
  }

  Ways { kind: place.kind, upcoming: first }
}

Ways is Iterator {
  fn next(edit self) -> Way? {
    way = try @upcoming
    @upcoming = way.following(@kind)
    way
  }
}

fn Way.following(self, kind: Kind) -> Way? {
  if kind != :hours_to_quarters and @quarter is some(step) and step + 1 < Unit.quarter.steps {
    return Way { quarter: step + 1, minute: @minute }
  }

  if kind == :between_minutes and @minute is some(step) and step + 1 < Unit.minute.steps {
    return Way { quarter: if @quarter is none { none } else { 0 }, minute: step + 1 }
  }

  none
}

fn has_minute_piece(watch: Movement) -> Bool { watch.cam(:minute).surprise > 0 }

fn Rhythm.angles_of_way(self, leeway: Leeway, place: Place, way: Way) -> Range? {
  claim every heard: Hearing {
    if heard.is_possible(@watch, leeway, place) and heard.way(@watch, place.kind) == way {
      includes(result, heard.gap.angle)
    }
  }

  claim if place.kind.has_one_length() and result is not none {
    includes(result, pitch(@watch, place))
  }

  claim if way.is_for(@watch, place) { @leads_to_ends(leeway, place, result) }

  Way { quarter, minute } = way
  prove every heard: Hearing {
    if heard.is_possible(@watch, leeway, place) and heard.way(@watch, place.kind) == way {
      @timetable.may_meet(leeway, quarter, minute)
        and are_open(@timetable.chances(leeway, [heard.steps[0], quarter, minute]), heard.time)
    }
  } by {
    a_hearing_is_found(self, leeway, place, heard)
  }

  if not @timetable.may_meet(leeway, quarter, minute) { return none }

  var angles: Range? = none
  for hour in reverse 0..Unit.hour.steps {
    invariant if way.is_for(@watch, place) { @leads_to_ends(leeway, place, angles) }

    // It takes in every gap of this way with the hours so far.
    invariant every heard: Hearing {
      if heard.is_possible(@watch, leeway, place)
          and heard.way(@watch, place.kind) == way
          and heard.steps[0] >= hour {
        includes(angles, heard.gap.angle)
      }
    }

    steps: Steps = [hour, quarter, minute]
    room = room_on(@watch, leeway, steps) else continue
    found = room.angles(@watch, place)
    is_enough = room.has_enough_hours(@watch, place.kind)
    if found is none and is_enough { break }  // That saves searching the dial for these steps.

    time = first_moment(@timetable.chances(leeway, steps)) else continue
    prove every gap: Gap {
      if place.exists() and way.is_for(@watch, place) and room.has_end(@watch, place, gap) {
        Lead { way, hour, time, gap }.is_good(self, leeway, place)
      }
    }

    // So both of this hour's ends have a lead. Saying so makes the proof much quicker.
    prove if way.is_for(@watch, place) { @leads_to_ends(leeway, place, found) }
    if found is some(more) { angles = more.joined(angles) }
    if is_enough { break }
  }

  angles
}

// A pull in which this place has a gap of this many milliseconds, which has to be its shortest or
// its longest. It moves as few parts as it can, and then lands at the best moment.
pub fn Rhythm.example(self, place: Place, length: Int) -> Pull {
  claim if is_uncrowded(@watch) and place.exists() { shows(@watch, result, place, length) }

  @find_example(place, length) else panic("some pull has that gap")
}

pub fn Rhythm.find_example(self, place: Place, length: Int) -> Pull? {
  claim if @can_find(place, length) { result is not none }
  claim if is_uncrowded(@watch) and place.exists() and result is some(pull) {
    shows(@watch, pull, place, length)
  }

  // Some timing parts plainly have to move, and the rest are tried in ever larger sets.
  var spare: Parts = 0
  for part in Part.all {
    bit: Parts = 1 << Int(part)
    if @watch.play(part) == 0 { continue }
    if not timing_parts.has(part) or @can_show(@holding(bit), place, length) { spare |= bit }
  }

  for count in 0..spare.count_ones() + 1 {
    // The last set is every part that may have to move.
    invariant count <= spare.count_ones() or not @can_find(place, length)

    var best: Showing? = none
    for moved in 0..spare + 1 {
      invariant if moved > spare and count == spare.count_ones() and @can_find(place, length) {
        best is not none
      }

      if (moved & ~spare) != 0 or moved.count_ones() != count { continue }
      @improve(edit best, @holding(spare & ~moved), place, length)
    }

    if best is some(showing) { return showing.pull }
  }

  none
}

fn Rhythm.can_show(self, leeway: Leeway, place: Place, length: Int) -> Bool {
  @lengths(leeway, place) is some(ends) and (ends.least == length or ends.most == length)
}

// A bit for each part.
type Parts = u16

fn Rhythm.holding(self, parts: Parts) -> Leeway {
  claim result.is_part_of(@watch) and (parts != 0 or result == @whole)

  var leeway = @whole
  for part in Part.all {
    if ((parts >> Int(part)) & 1) == 1 { leeway.hold(part, 0) }
  }

  leeway
}

data Showing { moment: Moment, pull: Pull }

// Takes any pull within the leeway that has the gap at a better moment. With no length, any will
// do.
fn Rhythm.improve(self, edit best: Showing?, leeway: Leeway, place: Place, length: Int?) {
  claim if can_replay(@watch, leeway, place) and is_right(@watch, old best, place, length) {
    is_right(@watch, best, place, length)
  }

  claim if old best is not none or @leads_to(leeway, place, length) { best is not none }

  spec was_right = can_replay(@watch, leeway, place) and is_right(@watch, best, place, length)
  for way in Ways(@watch, place) {
    invariant _rest.are_for(@watch, place)
    invariant if was_right { is_right(@watch, best, place, length) }
    invariant best is not none
      or (old best is none and every lead: Lead {
        if lead.is_good(self, leeway, place) and lead.gap.lasts(@watch, length) {
          not _rest.has_passed(lead.way)
        }
      })

    Way { quarter, minute } = way
    if not @timetable.may_meet(leeway, quarter, minute) { continue }

    // The dial starts at twelve o'clock, and the hours after a good moment can be passed over.
    for done, hour in [11, 0, 1, 2, 3, 4, 5, 6, 7, 8, 9, 10] {
      invariant if was_right { is_right(@watch, best, place, length) }
      invariant best is not none
        or (old best is none and every lead: Lead {
          if lead.is_good(self, leeway, place) and lead.gap.lasts(@watch, length) {
            way.is_before(lead.way) or (lead.way == way and (lead.hour + 1) % 12 >= done)
          }
        })

      hours = @timetable.window(leeway, :hour, hour)
      if best is some(known)
          and known.moment <= Moment { is_off_middle: false, time: hours.wait(0) } {
        continue
      }

      steps: Steps = [hour, quarter, minute]
      room = room_on(@watch, leeway, steps) else continue
      gap = room.gap_of(@watch, place, length) else {
        if room.rules_out(@watch, place, length) { break }
        continue
      }

      moment = best_moment(@timetable.chances(leeway, steps)) else continue
      if best is some(known) and known.moment <= moment { continue }

      pull = @timetable.aimed_pull(@watch, leeway, steps, moment.time, gap.slack(@watch, steps))
      best = Showing { moment, pull }
      prove if was_right { is_right(@watch, best, place, length) } by {
        the_pull_has_its_gap(self, leeway, place, steps, gap, moment.time, pull)
      }
    }
  }
}

// `mix` is an index of `mixes`, or `beyond_the_mixes`.
pub data FirstChime { mix: Int, time: Time }

const beyond_the_mixes = mixes.size

// The first chime with any gap at this place, by its mix of slack and then by its time. It's one in
// the middle of a minute if any mix has that. A mix leaves the cams in their places and never
// deepens the hour rack, and a place that needs either comes last.
pub fn Rhythm.first_chime(self, place: Place) -> FirstChime {
  var leeway = @whole, off_middle: FirstChime? = none
  for unit in Unit.all { leeway.hold(unit.cam_part(), 0) }
  leeway.most.set(:hour_rack, 0)

  for index, sides in mixes {
    var mixed = copy leeway
    for at, part in timing_parts { mixed.hold(part, sides[at] * @watch.play(part)) }
    if @first_heard(mixed, place) is some(moment) {
      first = FirstChime { mix: index, time: moment.time }
      if not moment.is_off_middle { return first }
      off_middle = off_middle else first
    }

    // No mix can do better than all of them together.
    best = @first_heard(leeway, place) else break
    if best.is_off_middle and off_middle is not none { break }
  }

  if off_middle is some(first) { return first }
  moment = @first_heard(@whole, place) else panic("some pull has a gap there")
  FirstChime { mix: beyond_the_mixes, time: moment.time }
}

fn Rhythm.first_heard(self, leeway: Leeway, place: Place) -> Moment? {
  var first: Showing? = none
  @improve(edit first, leeway, place, none)
  first?.moment
}

// Each timing part in its place (0) or at an end of its play, and only after every mix without it.
const mixes: List<[i8; 4]> = mixes_in_order()

fn mixes_in_order() -> List<[i8; 4]> {
  var all: List<[i8; 4]> = [[0; 4]]
  for part in 0..timing_parts.size {
    for at in 0..all.size {
      for side in [i8(-1), 1] {
        var mix = all[at]
        mix[part] = side
        all.push(mix)
      }
    }
  }

  all
}
