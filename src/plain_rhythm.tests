// The plain search of every full pull for its gaps, for the tests to compare with.
//
// There are too many pulls to make, so it lists every three steps that the racks can land on
// together, and tries each slack at which a gap can turn. It does that for the hours and quarters,
// and for the minutes by themselves, and then adds the two halves of the pause between them.
import random
import ./chime { Blow, Pull, Slack }
import ./dial { minute, twelve_hours }
import ./movement { Movement, Part, Unit }
import ./place { Kind, Place }
import ./plain
import ./samples { every_slack, tiny_at_random, with_pieces }

// What a replay takes. The least is the best.
pub data Effort { parts_moved: Int, is_off_middle: Bool, shown: Int }

Effort is Ordered

pub fn effort_of(watch: Movement, pull: Pull) -> Effort {
  shown = chime.time_shown(watch, pull)
  Effort {
    parts_moved: parts_moved(pull.slack),
    is_off_middle: shown % minute != minute / 2,
    shown,
  }
}

fn parts_moved(slack: Slack) -> Int { slack.shifts.count(shift => shift != 0) }

// A length in milliseconds, and the best replay that has it.
pub data Sample { length: Int, effort: Effort }

pub data Spread {
  shortest: Sample,
  longest: Sample,
  first: Effort,  // The best moment with any gap there, if moving a part takes no effort.
}

fn note(edit spreads: Map<Place, Spread>, place: Place, sample: Sample, first: Effort) {
  edit spread = spreads.get_or_insert(place, Spread { shortest: sample, longest: sample, first })
  if (sample.length, sample.effort) < (spread.shortest.length, spread.shortest.effort) {
    spread.shortest = sample
  }

  if (-sample.length, sample.effort) < (-spread.longest.length, spread.longest.effort) {
    spread.longest = sample
  }

  if first < spread.first { spread.first = first }
}

pub fn spreads_of(watch: Movement) -> Map<Place, Spread> {
  early_halves = List.filled_by(12 * 4, at => early_half(watch, at / 4, at % 4))
  late_halves = List.filled_by(60, step => late_half(watch, step))
  var spreads = Map<Place, Spread>()
  for (hours, quarters, minutes), meeting in meetings(watch) {
    for (place, moved), angles in early_halves[4 * hours + quarters] {
      if place.kind.unit != :minute {
        for angle in angles {
          note(edit spreads, place, meeting.sample(watch, angle, moved), meeting.first)
        }

        continue
      }

      for (late_place, late_moved), late_angles in late_halves[minutes] {
        if late_place.kind != place.kind { continue }
        for end in 0..2 {
          sample = meeting.sample(watch, angles[end] + late_angles[end], moved + late_moved)
          note(edit spreads, late_place, sample, meeting.first)
        }
      }
    }
  }

  spreads
}

// The best way to bring three steps together, and the best if moving a cam takes no effort.
pub data Meeting { effort: Effort, first: Effort }

fn Meeting.sample(self, watch: Movement, angle: Int, moved: Int) -> Sample {
  effort = Effort { ..@effort, parts_moved: @effort.parts_moved + moved }
  Sample { length: chime.time_to_gather(watch, angle), effort }
}

// Every three steps that the racks can land on together.
pub fn meetings(watch: Movement) -> Map<(Int, Int, Int), Meeting> {
  var found = Map<(Int, Int, Int), Meeting>()
  quarter_stays = List.filled_by(12, above => stays(watch, :quarter, above))
  minute_stays = List.filled_by(4, above => stays(watch, :minute, above))
  for hours in stays(watch, :hour, above: 0) {
    for quarters in quarter_stays[hours.step] {
      both = overlaps(hours.spans, quarters.spans)
      if both.is_empty() { continue }
      for minutes in minute_stays[quarters.step] {
        for (start, end) in overlaps(both, minutes.spans) {
          middle = start + (minute / 2 - start).floor_mod(minute)
          first = Effort {
            parts_moved: 0,
            is_off_middle: middle >= end,
            shown: if middle < end { middle } else { start },
          }

          effort = Effort { ..first, parts_moved: hours.moved + quarters.moved + minutes.moved }
          edit best = found.get_or_insert((hours.step, quarters.step, minutes.step), Meeting {
            effort,
            first,
          })

          if effort < best.effort { best.effort = effort }
          if first < best.first { best.first = first }
        }
      }
    }
  }

  found
}

// When a rack can land on a step, with its cam in its place (0) or moved (1).
data Stay { step: Int, moved: Int, spans: List<(Int, Int)> }

// The rack above is on the step `above`.
fn stays(watch: Movement, unit: Unit, above: Int) -> List<Stay> {
  // When the surprise piece is in, and when it's out.
  var times: [List<(Int, Int)>; 2] = [[], []]
  for start in 0..twelve_hours by 450_000 {
    is_out = unit != :hour and plain.step_nearest(Int(unit) - 1, start) == above
    if edit times[Int(is_out)].last() is some(last) and last.1 == start {
      last.1 += 450_000
    } else {
      times[Int(is_out)].push((start, start + 450_000))
    }
  }

  var all = List<Stay>()
  for step in 0..unit.steps {
    for moved in 0..=min(watch.play(unit.cam_part()), 1) {
      play = moved * watch.play(unit.cam_part())
      spans = overlaps(turns(watch, unit, step, play, surprise: 0), times[0])
        + overlaps(turns(watch, unit, step, play, watch.cam(unit).surprise), times[1])
      all.push(Stay { step, moved, spans })
    }
  }

  all
}

// When a rack can land on a step in each turn of its cam, if a zero step takes so much of the step
// before it.
fn turns(watch: Movement, unit: Unit, step: Int, play: Int, surprise: Int) -> List<(Int, Int)> {
  var spans = List<(Int, Int)>()
  for turn in -5..17 {
    count = step + turn * unit.steps
    var start = watch.arrival(unit, count), end = watch.arrival(unit, count + 1)
    if step % 15 == 0 {
      start = max(start - surprise, watch.arrival(unit, count - 1))
    }

    if (step + 1) % unit.steps % 15 == 0 { end -= surprise }
    if start < end { spans.push((start - play, end + play)) }
  }

  spans
}

fn overlaps(spans: [(Int, Int)], others: [(Int, Int)]) -> List<(Int, Int)> {
  var common = List<(Int, Int)>()
  for (start, end) in spans {
    for (from, to) in others {
      if start < to and from < end { common.push((max(start, from), min(end, to))) }
    }
  }

  common
}

// The least and the most angle, by a place and how many parts are moved.
type Half = Map<(Place, Int), [Int; 2]>

fn add(edit half: Half, slack: Slack, kind: Kind, index: Int, angle: Int) {
  edit ends = half.get_or_insert((Place { kind, index: u8(index) }, parts_moved(slack)), [angle; 2])
  ends = [min(ends[0], angle), max(ends[1], angle)]
}

// The gaps of the hours and the quarters. For a kind that the minutes end, it has what comes before
// their rack is picked up.
fn early_half(watch: Movement, hour_step: Int, quarter_step: Int) -> Half {
  var half = Half()
  for pressed in pressing_slacks(watch, hour_step) {
    hours_end = chime.land_on(watch, pressed, :hour, hour_step).drop
    for slack in turning_slacks(watch, pressed, :quarter, quarter_step, hours_end) {
      var blows = List<Blow>()
      _ = gather(watch, slack, :hour, hour_step, 0, edit blows)
      end = gather(watch, slack, :quarter, quarter_step, hours_end, edit blows)
      for at in 1..blows.size {
        kind = kind_between(blows[at - 1], blows[at])
        index = if kind.is_pause { quarter_step } else { blows[at].tooth }
        add(edit half, slack, kind, index, blows[at].gathered - blows[at - 1].gathered)
      }

      add(edit half, slack, :between_minutes, 0, 0)
      last = blows.last() else continue
      pause: Kind = if last.unit == :hour { :hours_to_minutes } else { :quarters_to_minutes }
      add(edit half, slack, pause, 0, end - last.gathered)
    }
  }

  half
}

fn late_half(watch: Movement, step: Int) -> Half {
  var half = Half()
  for slack in turning_slacks(watch, Slack {}, :minute, step, 0) {
    var blows = List<Blow>()
    _ = gather(watch, slack, :minute, step, 0, edit blows)
    first = blows.first() else continue
    add(edit half, slack, :hours_to_minutes, step, first.gathered)
    add(edit half, slack, :quarters_to_minutes, step, first.gathered)
    for at in 1..blows.size {
      angle = blows[at].gathered - blows[at - 1].gathered
      add(edit half, slack, :between_minutes, blows[at].tooth, angle)
    }
  }

  half
}

fn gather(
  watch: Movement,
  slack: Slack,
  unit: Unit,
  step: Int,
  start: Int,
  edit blows: List<Blow>,
) -> Int {
  landing = chime.land_on(watch, slack, unit, step)
  for tooth in reverse 0..landing.teeth {
    gathered = start + landing.drop - chime.contact(watch, slack, unit, tooth)
    blows.push(Blow { unit, tooth, hammer: unit.hammer(tooth), gathered })
  }

  start + landing.drop
}

// The slide in its place and at its longest, with the hour rack in its place and at its deepest.
fn pressing_slacks(watch: Movement, step: Int) -> List<Slack> {
  (depth, play) = (watch.cam(:hour).steps[step].depth, watch.play(:hour_rack))
  var all = List<Slack>()
  for longer in [0, watch.play(:slide)] {
    spare = watch.travel + longer - depth
    for deeper in [0, min(spare, play)] {
      if deeper < -play or deeper > spare { continue }
      var slack = Slack {}
      slack.set(:slide, longer)
      slack.set(:hour_rack, deeper)
      all.push_unique(slack)
    }
  }

  all
}

// Moves this rack's hammers, and then the rack. Each is put at the ends and the middle of its play,
// and wherever a tooth only just passes or only just doesn't.
fn turning_slacks(
  watch: Movement,
  others: Slack,
  unit: Unit,
  step: Int,
  hours_drop: Int,
) -> List<Slack> {
  (depth, teeth) = (watch.cam(unit).steps[step].depth, watch.rack(unit).teeth)
  var lows = watch.rack(:hour).teeth.map(place => hours_drop - place), highs = List<Int>()
  for deeper in shifts(watch.play(unit.rack_part()), []) {
    for tooth, place in teeth {
      edit points = if unit.hammer(tooth) == :low { lows } else { highs }
      points.extend([depth + deeper - place, depth + deeper - place + 1])
    }
  }

  var all = List<Slack>(), slack = others
  for low in shifts(if unit == :quarter { watch.play(:low_hammer) } else { 0 }, lows) {
    for high in shifts(watch.play(:high_hammer), highs) {
      slack.set(:low_hammer, low)
      slack.set(:high_hammer, high)
      passing = List.filled_by(unit.teeth, at => chime.contact(watch, slack, unit, at) - depth)
      for deeper in shifts(watch.play(unit.rack_part()), passing + passing.map(it => it - 1)) {
        slack.set(unit.rack_part(), deeper)
        all.push(slack)
      }
    }
  }

  all
}

// The ends and the middle of a play, and those of the points that are within it.
fn shifts(play: Int, points: [Int]) -> List<Int> {
  var all = points.filter(point => point.abs() <= play)
  all.extend([-play, 0, play])
  Set.of(all).keys()
}

fn kind_between(before: Blow, after: Blow) -> Kind {
  match (before.unit, after.unit) {
    (_, :hour) => :between_hours
    (:hour, :quarter) => :hours_to_quarters
    (_, :quarter) => if after.hammer == :low { :within_quarter } else { :between_quarters }
    (:hour, :minute) => :hours_to_minutes
    (:quarter, :minute) => :quarters_to_minutes
    (:minute, :minute) => :between_minutes
  }
}

// The angle of each gap in this pull's chime, in the order that they're heard.
pub fn angles_in(watch: Movement, pull: Pull) -> List<(Place, Int)> {
  blows = chime.blows(watch, pull)
  List.filled_by(max(blows.size - 1, 0), at => {
    (before, after) = (blows[at], blows[at + 1])
    kind = kind_between(before, after)
    index = if kind.is_pause { chime.land(watch, pull, after.unit).step } else { after.tooth }
    (Place { kind, index: u8(index) }, after.gathered - before.gathered)
  })
}

test "on a tiny movement, it finds what whole pulls with every slack do" (seed: u32) {
  set_time_limit(120s)
  var rng = random.new(seed), spreads = Map<Place, Spread>()
  tiny = tiny_at_random(edit rng, loose_parts: 3)
  watch = if rng.chance(0.5) { with_pieces(tiny, edit rng) } else { tiny }
  for slack in every_slack(watch) {
    // A chime only changes as a step or a piece arrives, or as another hour or quarter is nearest.
    var times = List.filled_by(720, at => at * minute + minute / 2) + [0]
    for unit in Unit.all {
      for count in 0..twelve_hours / unit.width {
        arrives = watch.arrival(unit, count) + slack.of(unit.cam_part())
        times.push(arrives)
        if count % unit.steps % 15 == 0 { times.push(arrives - watch.cam(unit).surprise) }
      }
    }

    for shown in times + List.filled_by(12, hours => (60 * hours + 30) * minute) {
      pull = Pull { time: dial.time_at(shown - watch.longest_fall()), slack }
      effort = effort_of(watch, pull)
      for (place, angle) in angles_in(watch, pull) {
        sample = Sample { length: chime.time_to_gather(watch, angle), effort }
        note(edit spreads, place, sample, Effort { ..effort, parts_moved: 0 })
      }
    }
  }

  expect spreads_of(watch) == spreads
}
