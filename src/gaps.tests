import random
import ./chime { Pull }
import ./dial { twelve_hours }
import ./movement { Movement, Part, Unit }
import ./plain_gaps
import ./plain_rhythm { angles_in }
import ./samples {
  altered, all_kinds_at_random, marginal_at_random, perfect, slack_at_random, tiny_at_random,
  wild_at_random, with_loose_cams, with_pieces, worn_at_random,
}

// The uneven gaps with their examples, worst first.
fn written_out(watch: Movement, tolerance: Size) -> List<plain_gaps.Uneven> {
  measured = Rhythm(watch)
  var uneven = uneven_gaps(measured, tolerance)
  ranking.sort_first(edit uneven, uneven.size, (a, b) => a.is_worse_than(b))
  uneven.map(gap => plain_gaps.Uneven {
    place: gap.place,
    length: gap.length,
    standard: gap.standard,
    is_paired: gap.is_paired,
    example: measured.example(gap.place, gap.length),
  })
}

fn found(from: Str, to: Str, tolerance: Size) -> List<(Kind, Int, Int, Int)> {
  written_out(altered([(from, to)]), tolerance)
    .map(gap => (gap.place.kind, Int(gap.place.index), gap.length, gap.standard))
}

test "a perfect movement is even to the millisecond, at any speed" {
  expect written_out(perfect(), 0).is_empty()
  expect found("speed 10", "speed 7.3", 0).is_empty()
}

test "a bent tooth lengthens one gap and shortens the next" {
  expect found("40 45 50", "40 45.3 50", 29)
    == [(:between_hours, 8, 470, 500), (:between_hours, 7, 530, 500)]
  expect found("40 45 50", "40 45.3 50", 30).is_empty()
}

test "a deep step that still counts rightly makes a long pause" {
  expect found("26 30", "26 31.5", 25) == [(:hours_to_minutes, 7, 1050, 900)]
  expect found("2 9 16.5", "2 9 17", 25) == [(:hours_to_quarters, 2, 800, 750)]
}

test "any kind with just two places lists both, each against the other" {
  watch = altered([("travel 65", "travel 17.5"), ("teeth 5 10", "teeth 5.6 10")])
  expect written_out(watch, 25).map(gap => (Int(gap.place.index), gap.length, gap.standard))
    == [(0, 440, 500), (1, 500, 440)]
}

test "a hammer's play upsets the quarters, and not the run of hours" {
  kinds = found("[low-hammer]\nplay 0", "[low-hammer]\nplay 0.3", 25).map(gap => gap.0)
  expect kinds.count(kind => kind == :within_quarter) == 3
  expect kinds.count(kind => kind == :between_quarters) == 2
  expect not kinds.has(:between_hours) and not kinds.has(:between_minutes)
}

test "of two gaps that tie, the worse is heard mid-minute with less slack" {
  // Step 14 has quarters before it just before 12:15, and mid-minute only by the rack's play.
  watch = altered([
    ("54 58", "54 58.5"),
    ("       2 6 10", "       2 6.5 10"),
    ("[quarter-cam]", "[quarter-cam]\noffset -0.02"),
    ("[quarter-rack]", "[quarter-rack]\nplay 2"),
  ])

  pauses = written_out(watch, 25).filter(gap => gap.place.kind == :quarters_to_minutes)
  expect pauses.map(gap => (Int(gap.place.index), gap.length)) == [(16, 650), (14, 650)]
}

test "a replay leaves a part in its place if its play makes no difference to the millisecond" {
  watch = altered([
    ("26 30", "26 31.495"),
    ("[minute-cam]", "[minute-cam]\nplay 4"),
    ("[minute-rack]", "[minute-rack]\nplay 0.1"),
    ("[low-hammer]\nplay 0", "[low-hammer]\nplay 0.001"),
  ])

  var expected = Pull { time: samples.at("12:07:29.960") }
  expected.slack.set(:minute_rack, 1000)
  expect written_out(watch, 25).map(gap => (gap.length, gap.example)) == [(1060, expected)]
}

test "a movement that never strikes has no gaps" {
  expect found("travel 65", "travel 1", 0).is_empty()
}

test "a bent tooth is found, though the slide only reaches its hour by its play" {
  watch = altered([("travel 65", "travel 62.4"), ("play 0", "play 0.5"), ("55 60", "55 61")])
  expect written_out(watch, 25).map(gap => (gap.place.kind, Int(gap.place.index), gap.length))
    == [(:between_hours, 10, 600)]
}

// A short slide leaves only a few gaps between hours, and sometimes just two.
test "whichever tooth is bent, no kind of gap blames only good ones" (seed: u32) {
  var rng = random.new(seed), watch = perfect()
  unit = each(Unit.all)
  bent = rng.below(unit.teeth)
  var teeth = watch.rack(unit).teeth
  teeth[bent] += rng.between(-10_000, 10_000)
  watch.racks[Int(unit)] = movement.Rack { teeth, fall: 40 }
  watch.travel = watch.cam(:hour).steps[rng.below(12)].depth

  listed = written_out(watch, 25).map(gap => gap.place).filter(place => not place.kind.is_pause)
  for place in listed {
    expect listed.any(other => other.kind == place.kind and bent - 1 <= other.index <= bent)
  }
}

fn expect_the_gap(watch: Movement, replay: Pull, place: Place, length: Int) {
  expect Part.all.all(part => replay.slack.of(part).abs() <= watch.play(part))
  expect angles_in(watch, replay)
    .any(((heard, angle)) => heard == place and chime.time_to_gather(watch, angle) == length)
}

test "each example has its gap" {
  var rng = random.new(each(0..40))
  for watch in all_kinds_at_random(edit rng) {
    for gap in written_out(watch, 25) { expect_the_gap(watch, gap.example, gap.place, gap.length) }
  }
}

test "in a movement whose racks count rightly, no slack takes a gap outside what was measured" {
  var rng = random.new(each(0..10)), watch = perfect()
  for part in [
    Part.hour_rack,
    Part.quarter_rack,
    Part.minute_rack,
    Part.low_hammer,
    Part.high_hammer,
  ] {
    watch.plays[Int(part)] = rng.below(9000)
  }

  // The slide reaches every hour, or falls short of some, for part of its play or for all of it.
  watch.travel = each(watch.travel, rng.below(watch.travel))
  watch.plays[Int(Part.slide)] = each(0, rng.below(100_000))

  measured = Rhythm(watch)
  for _ in 0..1000 {
    pull = Pull { time: rng.below(twelve_hours), slack: slack_at_random(watch, edit rng) }
    for (place, angle) in angles_in(watch, pull) {
      spread = measured.spread(place) else panic("that place was measured")
      length = chime.time_to_gather(watch, angle)
      expect spread.shortest <= length <= spread.longest
    }
  }
}

test "whatever gap a pull has, its place is listed at least that far out" (seed: u32) {
  var rng = random.new(seed)
  for watch in all_kinds_at_random(edit rng) {
    measured = Rhythm(watch)
    listed = Map.of(uneven_gaps(measured, 0), gap => (gap.place, gap))
    for _ in 0..300 {
      // Half of the pulls land as a step of the minute cam arrives, or just before.
      slack = slack_at_random(watch, edit rng)
      arrival = watch.arrival(:minute, rng.below(720)) + slack.of(:minute_cam) - rng.below(2)
      shown = if rng.chance(0.5) { arrival } else { rng.below(twelve_hours) }
      pull = Pull { time: dial.time_at(shown - watch.longest_fall()), slack }
      for (place, angle) in angles_in(watch, pull) {
        length = chime.time_to_gather(watch, angle)
        if listed.get(place) is some(gap) {
          expect (length - gap.standard).abs() <= gap.error()
        } else {
          // With no tolerance, a place is only left out if it has just the one length.
          expect measured.spread(place) is some(spread)
            and spread.shortest == length == spread.longest
        }
      }
    }
  }
}

test "it finds just what the plain search does, in the same order" {
  set_time_limit(120s)
  var rng = random.new(each(0..20))
  for watch in [worn_at_random(edit rng), wild_at_random(edit rng)] {
    expect written_out(watch, 0) == plain_gaps.uneven_gaps(watch, 0)
  }
}

test "it agrees with the plain search on generated movements" (seed: u32, tolerance: u8) {
  set_time_limit(120s)
  var rng = random.new(seed)
  watch = wild_at_random(edit rng)
  expect written_out(watch, tolerance) == plain_gaps.uneven_gaps(watch, tolerance)
}

test "it agrees with the plain search where a tick decides" (seed: u32) {
  set_time_limit(120s)
  var rng = random.new(seed)
  watch = tiny_at_random(edit rng, loose_parts: 9)
  expect written_out(watch, 0) == plain_gaps.uneven_gaps(watch, 0)
}

test "a surprise piece keeps the last minute's step from following a new quarter" {
  (surprise, kinds) = each(("0", 2), ("0.2", 1))
  watch = altered([
    ("54 58", "54 58.5"),
    ("[minute-cam]", "[minute-cam]\noffset 0.2\nsurprise {surprise}"),
  ])
  expect written_out(watch, 25).count(gap => gap.place.index == 14) == kinds
}

test "it agrees with the plain search on movements with surprise pieces" (seed: u32) {
  set_time_limit(120s)
  var rng = random.new(seed)
  without = match rng.below(3) {
    0 => worn_at_random(edit rng)
    1 => wild_at_random(edit rng)
    else => with_loose_cams(tiny_at_random(edit rng, loose_parts: 9), edit rng)
  }

  watch = with_pieces(without, edit rng)
  expect written_out(watch, 0) == plain_gaps.uneven_gaps(watch, 0)
}

test "every gap that's measured has a replay, at its shortest and at its longest" (seed: u32) {
  set_time_limit(120s)
  var rng = random.new(seed)
  watch = marginal_at_random(edit rng)
  measured = Rhythm(watch)
  for kind in Kind.all {
    survey = Survey(measured, kind)
    for entry in survey.entries[..survey.count] {
      for length in [entry.spread.shortest, entry.spread.longest] {
        expect_the_gap(watch, measured.example(entry.place, length), entry.place, length)
      }
    }
  }
}

test "it agrees with the plain search where the hour decides" (seed: u32) {
  set_time_limit(120s)
  var rng = random.new(seed)
  watch = marginal_at_random(edit rng)
  expect written_out(watch, 0) == plain_gaps.uneven_gaps(watch, 0)
}
