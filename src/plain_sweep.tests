// The plain sweep, for the tests to compare with. It goes through the twelve hours in order, from
// each contact of the going train to the next, and simulates whole pulls for the time in between.
import ./chime { Pull }
import ./dial { minute, twelve_hours }
import ./fault { Fault, Grace }
import ./movement { Cam, Movement, Unit }
import ./plain_gaps { stretch_to_the_hour_cam }
import ./plain_scene
import ./scene_replay

// Times shown when the racks land, from `start` up to but not including `end`.
pub data Span { start: Int, end: Int }

pub data Finding {
  fault: Fault,
  example: Pull,  // The first pull that has the fault.
  duration: Int,  // For how many milliseconds of the twelve hours it can happen.
}

pub data Sweep {
  wrong: List<Span>,  // In order, with a gap between each and the next.
  findings: List<Finding>,
}

pub fn sweep(watch: Movement) -> Sweep {
  walk(watch, 0, shown => {
    var found = Map<Fault, Pull?>()
    time = dial.time_at(shown - watch.longest_fall())
    for unit in Unit.all {
      each_telling_pull(watch, time, unit, pull => {
        if fault.fault_of(watch, pull, 0, unit) is some(new) { _ = found.get_or_insert(new, pull) }
      })
    }

    found
  })
}

// The same, given a way to find each moment's faults. Where several pulls would show a fault, any
// is fine, so this takes the program's and checks it.
pub fn sweep_by(watch: Movement, grace: Grace, faults_at: fn(dial.Time) -> List<Fault>) -> Sweep {
  walk(watch, grace, shown => Map.of(faults_at(shown), found => (found, none)))
}

fn walk(watch: Movement, grace: Grace, faults_at: fn(dial.Time) -> Map<Fault, Pull?>) -> Sweep {
  var wrong = List<Span>(), findings = Map<Fault, Finding>(), start = 0
  while start < twelve_hours {
    (end, found) = (next_change(watch, grace, start), faults_at(start))
    for each, pull in found {
      if not findings.has(each) {
        example = pull else scene_replay.example(watch, grace, each, start)
        plain_scene.expect_a_replay(watch, grace, example, each, start)
        findings[each] = Finding { fault: each, example, duration: 0 }
      }

      findings[each].duration += end - start
    }

    if not found.is_empty() { add_span(edit wrong, Span { start, end }) }
    start = end
  }

  Sweep { wrong, findings: findings.values() }
}

fn add_span(edit spans: List<Span>, span: Span) {
  if edit spans.last() is some(last) and last.end == span.start {
    last.end = span.end
  } else {
    spans.push(span)
  }
}

// The next time shown at which the minute is new or half gone, either end of the grace is in a new
// minute, or a rack could land on a new step or a surprise piece.
fn next_change(watch: Movement, grace: Grace, shown: Int) -> Int {
  var next = twelve_hours
  for ahead in [-grace, 0, grace, minute / 2] {
    next = min(next, ((shown + ahead).floor_div(minute) + 1) * minute - ahead)
  }

  for cam in watch.cams {
    lead = watch.longest_fall() - watch.rack(cam.unit).fall
    play = watch.play(cam.unit.cam_part())

    // The middle counts too, as that's where a cam sits while another rack is being tried.
    for late in [lead - play, lead, lead + play] {
      for early in [0, cam.surprise] {
        next = min(next, cam.next_edge(shown - late + early) + late - early)
      }
    }
  }

  next
}

// Calls try_pull with enough pulls that if any slack gives this rack a fault, one of these has that
// fault too. Those with less slack come first, so that an example needs as little as it can.
fn each_telling_pull(watch: Movement, time: dial.Time, unit: Unit, try_pull: fn(Pull)) {
  cam = watch.cam(unit)
  landing = time + watch.rack(unit).fall
  play = watch.play(unit.cam_part())
  middle_step = cam.step_at(landing)
  start = if unit == :hour { Pull { time } } else { released_pull(watch, time) else Pull { time } }
  each_depth(watch, start, unit, try_pull)
  each_step(cam, landing - play, landing + play, (step, angle) => {
    if step == middle_step { return }
    var pull = copy start
    pull.slack.set(unit.cam_part(), landing - angle)
    each_depth(watch, pull, unit, try_pull)
  })
}

// A pull at this time that lets the hammers go, if any slack does. It tries the hour cam in its
// place, and then on each step that its play can bring up.
fn released_pull(watch: Movement, time: dial.Time) -> Pull? {
  (landing, play) = (time + watch.rack(:hour).fall, watch.play(:hour_cam))
  var moved = List<(Int, Int)>()
  each_step(watch.cam(:hour), landing - play, landing + play, (step, angle) => {
    moved.push((step, angle))
  })

  for angle in [landing] + moved.sorted().map(each => each.1) {
    var pull = Pull { time }
    pull.slack.set(:hour_cam, landing - angle)
    stretch_to_the_hour_cam(watch, edit pull)
    if chime.is_released(watch, pull) { return pull }
  }

  none
}

// Calls visit with each step that's under the feeler at some angle from `first` to `last`, and the
// earliest such angle. A step is visited again if the cam comes round to it again.
pub fn each_step(cam: Cam, first: Int, last: Int, visit: fn(Int, Int)) {
  for count in cam.edges_passed(first)..=cam.edges_passed(last) {
    visit(count.floor_mod(cam.unit.steps), max(first, cam.edge_at(count)))
  }
}

// Tries the middle and the ends of the play, and then each tooth that can just reach its pallet.
fn each_depth(watch: Movement, centered: Pull, unit: Unit, try_pull: fn(Pull)) {
  try_pull(centered)
  for deeper in [-1, 1] {
    var pull = centered
    pull.slack.set(unit.rack_part(), deeper * watch.play(unit.rack_part()))
    for hammer in [unit.hammer(0), unit.hammer(1)] {
      pull.slack.set(hammer.part(), -deeper * watch.play(hammer.part()))
    }

    // A long slide lets the hour rack show its count, and a short one may not reach it at all.
    if unit != :hour {
      try_pull(pull)
      continue
    }

    for longer in [0, 1, -1] {
      pull.slack.set(:slide, longer * watch.play(:slide))
      try_pull(pull)
    }
  }

  depth = chime.land(watch, centered, unit).drop
  play = watch.play(unit.rack_part())
  for tooth, place in watch.rack(unit).teeth {
    var drop = place.clamp(depth - play, depth + play), pull = copy centered
    if unit == :hour {
      drop = min(drop, watch.travel + watch.play(:slide))
      pull.slack.set(:slide, max(drop - watch.travel, 0))
    }

    hammer = unit.hammer(tooth).part()
    if (drop - depth).abs() > play or (drop - place).abs() > watch.play(hammer) { continue }
    pull.slack.set(unit.rack_part(), drop - depth)
    pull.slack.set(hammer, drop - place)
    try_pull(pull)
  }
}

// How many of the dial's periods of this length have a wrong moment in them.
pub fn Sweep.periods_touched(self, length: Int) -> Int {
  require length > 0

  var count = 0, counted_to = 0
  for span in @wrong {
    end = span.end.ceil_div(length)
    count += end - max(span.start / length, counted_to)
    counted_to = end
  }

  count
}

// For how many milliseconds of this span a chime can be wrong.
pub fn Sweep.wrong_time(self, within: Span) -> Int {
  @wrong.sum(span => max(min(span.end, within.end) - max(span.start, within.start), 0))
}

// The likeliest to be heard, and among those the furthest out. Then it's the first in time, with
// the cam in its place or else as late as can be, and then the one with fewer blows, struck or due.
pub fn worst_first(watch: Movement, findings: [Finding]) -> List<Finding> {
  findings.sorted_by(found => {
    Fault { unit, step, due, struck, cause } = found.fault
    late = latest_shift(watch, unit, step, found.example.time + watch.rack(unit).fall)
    (
      (-found.duration, -(struck - due).abs()),
      (chime.time_shown(watch, found.example), Int(unit), late != 0, -late),
      (struck, cause != :out_of_reach, due),
    )
  })
}

// No shift if the step is under the feeler as the rack lands, and otherwise the latest that puts it
// there, from the late end of the play on.
fn latest_shift(watch: Movement, unit: Unit, step: Int, landing: Int) -> Int {
  if watch.cam(unit).step_at(landing) == step { return 0 }

  earliest = landing - watch.play(unit.cam_part())
  var latest: Int? = none
  each_step(watch.cam(unit), earliest, earliest + unit.steps * unit.width, (under, angle) => {
    if under == step { latest = latest else (landing - angle) }
  })

  latest else panic("a whole turn brings up every step")
}
