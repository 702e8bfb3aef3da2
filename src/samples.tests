// Movements for the other tests to use.
import random
import ./angle
import ./chime { Pull, Slack }
import ./dial { Time }
import ./fault { Grace }
import ./movement { Movement, Part, Unit }
import ./sheet

const perfect_bytes: [u8] = embed "../movements/perfect.txt"

pub fn perfect_text() -> Text { perfect_bytes.utf8_lossy() }

pub fn perfect() -> Movement { altered([]) }

// The perfect movement's sheet, with the first of each old text replaced by a new one.
pub fn altered_text(changes: [(Str, Str)]) -> Text {
  var text = perfect_text()
  for (from, to) in changes {
    (before, some(after)) = text.cut_text(from) else panic("the sheet has that text")
    text = "{before}{to}{after}"
  }

  text
}

pub fn altered(changes: [(Str, Str)]) -> Movement {
  sheet.read_movement(altered_text(changes)) catch _ { panic("the sheet has no mistake") }
}

// A movement's sheet, with every measurement written out.
pub fn sheet_text(watch: Movement) -> Text {
  var text = "[slide]\ntravel {angle.degrees(watch.travel)}\nplay {angle.degrees(watch.plays[0])}\n"
  text.add("[governor]\nspeed {angle.degrees(watch.speed)}\n")
  for index, name in ["hour", "quarter", "minute"] {
    (cam, rack) = (watch.cams[index], watch.racks[index])
    text.add("""
      [{name}-cam]
      depths {cam.steps.map(step => angle.degrees(step.depth)).join(" ")}
      edges {cam.steps.map(step => angle.degrees(step.edge)).join(" ")}
      offset {angle.degrees(cam.offset)}
      {if index > 0 { "surprise {angle.degrees(cam.surprise)}" } else { "" }}
      play {angle.degrees(watch.plays[1 + 2 * index])}
      [{name}-rack]
      teeth {rack.teeth.map(tooth => angle.degrees(tooth)).join(" ")}
      fall {rack.fall}
      play {angle.degrees(watch.plays[2 + 2 * index])}

      """)
  }

  text.add("[low-hammer]\nplay {angle.degrees(watch.plays[7])}\n")
  text + "[high-hammer]\nplay {angle.degrees(watch.plays[8])}\n"
}

pub fn at(time: Str) -> Time { dial.read_time(time) else panic("that's a time") }

// The perfect movement with a few errors of every kind, and play in some of its parts.
pub fn worn_at_random(edit rng: random.Rng) -> Movement {
  var watch = perfect()
  for unit in Unit.all {
    var steps = watch.cam(unit).steps, teeth = watch.rack(unit).teeth
    for edit step in steps {
      if rng.chance(0.1) {
        step.depth = max(step.depth + rng.between(-30_000, 30_000), 0)
      }

      if rng.chance(0.2) { step.edge = rng.between(-29_999, 29_999) }
    }

    for edit tooth in teeth {
      if rng.chance(0.2) { tooth += rng.between(-5000, 5000) }
    }

    offset = if rng.chance(0.2) { rng.between(-70_000, 70_000) } else { 0 }
    fall = if rng.chance(0.3) { rng.below(2000) } else { 40 }
    watch.cams[Int(unit)] = movement.Cam { unit, steps, offset }
    watch.racks[Int(unit)] = movement.Rack { teeth, fall }
  }

  for part in Part.all {
    most = match part {
      :low_hammer | :high_hammer => 7000  // Any more could crowd the quarter rack's teeth.
      :hour_cam | :quarter_cam | :minute_cam => if rng.chance(0.2) { 130_000 } else { 3000 }
      :slide | :hour_rack | :quarter_rack | :minute_rack => 22_000
    }

    if rng.chance(0.5) { watch.plays[Int(part)] = rng.below(most) }
  }

  watch.speed = rng.between(70_000, 300_000)
  watch
}

// A movement that may be as far out as a sheet allows: cams that can be on any step, racks that
// miscount within their play, and a slide that falls short. Its angles are often round, for ties.
pub fn wild_at_random(edit rng: random.Rng) -> Movement {
  grain = [1, 100, 5000][rng.below(3)]
  var watch = perfect()
  for unit in Unit.all {
    var steps = watch.cam(unit).steps, teeth = watch.rack(unit).teeth
    (depth_error, tooth_error) = (one_of(edit rng, [0, 3000, 30_000, 200_000]), rng.below(3000))
    edge_error = one_of(edit rng, [0, 500, unit.width / 2 - 1])
    for edit step in steps {
      step.depth = max(step.depth + error_of(edit rng, depth_error, grain), 0)
      step.edge = error_of(edit rng, edge_error, grain)
    }

    for edit tooth in teeth { tooth += error_of(edit rng, tooth_error, grain) }
    offset = error_of(edit rng, one_of(edit rng, [0, 500, 70_000, angle.turn]), grain)
    fall = one_of(edit rng, [0, 40, 30_000, rng.below(100), rng.below(dial.hour)])
    watch.cams[Int(unit)] = movement.Cam { unit, steps, offset }
    watch.racks[Int(unit)] = movement.Rack { teeth, fall }
  }

  for part in Part.all {
    most = match part {
      :low_hammer | :high_hammer => one_of(edit rng, [0, 1000, 9000])
      :hour_cam | :quarter_cam | :minute_cam => one_of(edit rng, [0, 1000, 130_000, angle.turn])
      else => one_of(edit rng, [0, 1000, 30_000, 700_000])
    }

    watch.plays[Int(part)] = error_of(edit rng, most, grain).abs()
  }

  watch.travel = one_of(edit rng, [650_000, 650_000, 625_000, 400_000, 80_000, 10_000])
  watch.speed = one_of(edit rng, [5000, 73_000, 100_000, angle.turn])
  watch
}

// A worn movement with one part as far out as a wild one's, and a slide of any travel. A wild
// movement is often wrong at every moment, and then a sweep has nothing to miss.
pub fn damaged_at_random(edit rng: random.Rng) -> Movement {
  var watch = worn_at_random(edit rng)
  wild = wild_at_random(edit rng)
  (rack, part) = (rng.below(3), rng.below(Int(Part.low_hammer)))
  match rng.below(3) {
    0 => watch.cams[rack] = wild.cams[rack]
    1 => watch.racks[rack].fall = wild.racks[rack].fall
    else => watch.plays[part] = wild.plays[part]
  }

  // Half of the slides stop just at a step of the hour cam, or a tick to either side.
  depth = watch.cam(:hour).steps[rng.below(12)].depth
  at_step = max(depth + rng.between(-1, 1), 0)
  watch.travel = one_of(edit rng, [at_step, rng.between(300_000, 700_000)])
  watch
}

// A movement whose teeth are a few ticks apart, with a tick or two of play in some of its parts, so
// that a test can try every slack. Its edges are near the start or the middle of a minute.
pub fn tiny_at_random(edit rng: random.Rng, loose_parts: Int) -> Movement {
  var watch = perfect()
  for unit in Unit.all {
    // The teeth are at least five ticks apart, so the hammers' play can't crowd them.
    teeth: List<angle.Angle> = List.filled_by(unit.teeth, tooth => 6 * tooth + 3 + rng.below(2))
    (error, stray) = (one_of(edit rng, [1, 3, 9]), one_of(edit rng, [0, 1, 2]))
    steps = List.filled_by(unit.steps, step => movement.Step {
      depth: max(6 * unit.blows_due(step) + rng.between(-error, error), 0),
      edge: rng.between(-stray, stray),
    })

    offset = one_of(edit rng, [0, 0, 0, dial.minute / 2, -dial.minute / 2])
    watch.cams[Int(unit)] = movement.Cam { unit, steps, offset }
    watch.racks[Int(unit)] = movement.Rack { teeth, fall: 40 + rng.below(2) }
  }

  for _ in 0..loose_parts { watch.plays[rng.below(Part.all.size)] = rng.between(1, 2) }
  watch.travel =
    max(watch.cam(:hour).steps[one_of(edit rng, [0, 2, 11, 11])].depth - rng.below(3), 0)
  watch.speed = one_of(edit rng, [100, 1000, 2500])
  watch
}

// A tiny movement in which it matters which hour a pull is in. A few hours strike or not by the low
// hammer's play, and turn well before or after the rest. So with the pieces, some steps of the
// other cams come together in just those hours.
pub fn marginal_at_random(edit rng: random.Rng) -> Movement {
  var watch = tiny_at_random(edit rng, loose_parts: 6)
  var hours = watch.cam(:hour).steps
  for _ in 0..rng.between(1, 3) {
    hours[rng.below(12)] = movement.Step {
      depth: watch.rack(:hour).teeth[0] + rng.between(-2, 1),
      edge: one_of(edit rng, [-30, -30, 30]),
    }
  }

  watch.cams[Int(Unit.hour)] = movement.Cam { unit: :hour, steps: hours, offset: 0 }
  watch.cams[Int(Unit.quarter)].offset = one_of(edit rng, [0, 10])
  watch.cams[Int(Unit.quarter)].surprise = 50
  watch.cams[Int(Unit.minute)].offset = one_of(edit rng, [-10, -10, 10])
  watch.cams[Int(Unit.minute)].surprise = one_of(edit rng, [0, 0, 5, 50])
  watch.plays[Int(Part.low_hammer)] = 2
  watch.travel = one_of(edit rng, [watch.travel, angle.turn])
  watch
}

// Gives some cams play of up to a minute, and sometimes pins the minute cam an arm out.
pub fn with_loose_cams(watch: Movement, edit rng: random.Rng) -> Movement {
  var loose = watch
  for unit in Unit.all {
    if rng.chance(0.5) {
      loose.plays[Int(unit.cam_part())] = rng.below(one_of(edit rng, [5, 3000, 60_000]))
    }
  }

  loose.cams[Int(Unit.minute)].offset += one_of(edit rng, [0, 0, 15 * dial.minute])
  loose
}

// Gives the quarter and minute cams surprise pieces, from none to the largest.
pub fn with_pieces(watch: Movement, edit rng: random.Rng) -> Movement {
  var fitted = watch
  for unit in [Unit.quarter, :minute] {
    largest = unit.width / 2 - 1
    fitted.cams[Int(unit)].surprise =
      one_of(edit rng, [rng.below(5), rng.below(5000), rng.below(largest), largest])
  }

  fitted
}

// One movement of each kind, and each again with surprise pieces.
pub fn all_kinds_at_random(edit rng: random.Rng) -> List<Movement> {
  without = movements_at_random(edit rng)
  without + without.map(watch => with_pieces(watch, edit rng))
}

// Every slack within the play, to the tick.
pub fn every_slack(watch: Movement) -> List<Slack> {
  var all: List<Slack> = [Slack {}]
  for part in Part.all {
    for at in 0..all.size {
      for shift in -watch.play(part)..=watch.play(part) {
        var moved = all[at]
        moved.set(part, shift)
        if shift != 0 { all.push(moved) }
      }
    }
  }

  all
}

// One movement of each kind.
pub fn movements_at_random(edit rng: random.Rng) -> List<Movement> {
  [worn_at_random(edit rng), damaged_at_random(edit rng), wild_at_random(edit rng)]
}

fn one_of(edit rng: random.Rng, choices: [Int]) -> Int { choices[rng.below(choices.size)] }

fn error_of(edit rng: random.Rng, most: Int, grain: Int) -> Int {
  rng.between(-most, most) / grain * grain
}

// Puts each part somewhere within its play, and often at one end.
pub fn slack_at_random(watch: Movement, edit rng: random.Rng) -> Slack {
  var slack = Slack {}
  for part in Part.all {
    play = watch.play(part)
    slack.set(part, [-play, play, rng.between(-play, play)][rng.below(3)])
  }

  slack
}

pub fn grace_at_random(edit rng: random.Rng) -> Grace {
  one_of(edit rng, [0, rng.below(5), rng.below(3000), rng.below(30_000), 30_000])
}

// A full pull whose racks land near the turn of a minute, a quarter or an hour.
pub fn pull_near_a_turn(watch: Movement, edit rng: random.Rng) -> Pull {
  turn = rng.below(720) * one_of(edit rng, [dial.minute, 15 * dial.minute, dial.hour])
  shown = turn + error_of(edit rng, one_of(edit rng, [5, 3000, 30_000]), 1)
  Pull { time: dial.time_at(shown - watch.longest_fall()), slack: slack_at_random(watch, edit rng) }
}
