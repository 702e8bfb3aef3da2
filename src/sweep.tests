import random
import ./chime { Pull }
import ./dial { minute, second, twelve_hours }
import ./extent { Extent, each_wrong_span }
import ./fault { Fault }
import ./leeway { Leeway, Timetable }
import ./movement { Part }
import ./plain
import ./plain_scene
import ./plain_sweep
import ./ranking
import ./samples {
  altered, at, damaged_at_random, grace_at_random, tiny_at_random, with_loose_cams, with_pieces,
  all_kinds_at_random, movements_at_random, perfect, slack_at_random, wild_at_random,
  worn_at_random,
}
import ./scene { Scene }
import ./severity

// The sweep with every span and example in full, and the worst finding first.
fn written_out(watch: Movement, grace: Grace = 0) -> plain_sweep.Sweep {
  swept = sweep(watch, grace)
  var all = swept.findings.flatten(), wrong = List<plain_sweep.Span>()
  each_wrong_span(swept, (start, end) => wrong.push(plain_sweep.Span { start, end }))
  ranking.sort_first(edit all, all.size, (a, b) => severity.is_worse(a, b, watch))
  findings = all.map(found => plain_sweep.Finding {
    fault: found.fault(),
    example: example(watch, grace, found),
    duration: found.duration,
  })

  plain_sweep.Sweep { wrong, findings }
}

fn is_wrong_at(swept: plain_sweep.Sweep, shown: Int) -> Bool {
  swept.wrong.any(span => span.start <= shown < span.end)
}

test "a perfect movement is never wrong" {
  expect written_out(perfect()) == plain_sweep.Sweep { wrong: [], findings: [] }
}

test "a badly cut step is wrong for its minute of every hour" {
  swept = written_out(altered([("26 30", "26 27.9")]))
  expect swept.wrong == List.filled_by(12, h => plain_sweep.Span {
    start: (60 * h + 7) * minute,
    end: (60 * h + 8) * minute,
  })

  expect swept.findings == [
    plain_sweep.Finding {
      fault: Fault { unit: :minute, step: 7, due: 7, struck: 6, cause: :too_shallow },
      example: Pull { time: at("12:06:59.96") },
      duration: 12 * minute,
    },
  ]
  expect swept.periods_touched(dial.second) == 720
  expect swept.wrong_time(plain_sweep.Span { start: 7 * minute + 5, end: 67 * minute + 1 })
    == minute - 4
}

test "a fault of one millisecond is found" {
  swept = written_out(altered([("edges  0", "edges -0.0001")]))
  expect swept.wrong == [plain_sweep.Span { start: dial.hour - 1, end: dial.hour }]
}

test "a cam's play is wrong on both sides of an edge, and across twelve o'clock" {
  swept = written_out(altered([("[quarter-cam]", "[quarter-cam]\nplay 0.02")]))
  expect swept.wrong[..2]
    == [plain_sweep.Span { start: 0, end: 200 }, plain_sweep.Span { start: 899_800, end: 900_200 }]
  expect swept.wrong.last() == plain_sweep.Span { start: twelve_hours - 200, end: twelve_hours }
  expect swept.periods_touched(dial.second) == 96 and swept.periods_touched(dial.hour) == 12
}

test "plays that are harmless apart can add up to a fault" {
  rack = ("[minute-rack]", "[minute-rack]\nplay 1.2")
  hammer = ("[high-hammer]\nplay 0", "[high-hammer]\nplay 0.8")
  expect written_out(altered([rack])).wrong.is_empty()
    and written_out(altered([hammer])).wrong.is_empty()
  expect written_out(altered([rack, hammer])).findings.all(found => found.fault.cause == :too_deep)
  expect written_out(altered([rack, hammer])).periods_touched(minute) == 720 - 48
}

fn faults_listed(watch: Movement) -> List<fault.Fault> {
  written_out(watch).findings.map(found => found.fault)
}

test "a worn step is one fault, whichever arm's minute its cam's play brings it up for" {
  watch = altered([("26 30", "26 27.9"), ("[minute-cam]", "[minute-cam]\nplay 96")])
  found = written_out(watch, each(0, 1)).findings
    .filter(each => each.fault.step == 7 and each.fault.due == 7)
  expect found.map(each => (each.fault.cause, each.duration / minute)) == [(:too_shallow, 3 * 12)]
}

test "a count that's only struck partway through the play is listed" {
  expect faults_listed(altered([("[quarter-rack]", "[quarter-rack]\nplay 4.6")]))
    .has(Fault { unit: :quarter, step: 0, due: 0, struck: 1, cause: :too_deep })
}

test "an extra hour is listed, though the slide can't reach the rack at its deepest" {
  watch = altered([
    ("travel 65", "travel 60.1"),
    ("57.5 62.5", "59.8 60.1"),
    ("play 0\n\n[quarter-cam]", "play 0.4\n[quarter-cam]"),
  ])
  expect faults_listed(watch)
    .has(Fault { unit: :hour, step: 10, due: 11, struck: 12, cause: :too_deep })
}

test "a minute's fault counts in the hours that the slide only reaches by its play" {
  (travel, first, hours) = each(("travel 62.4", "12:07", 12), ("travel 7.4", "1:07", 1))
  watch = altered([("travel 65", travel), ("play 0", "play 0.5"), ("26 30", "26 27.9")])
  expect sweep(watch, 0).findings[Int(Unit.minute)]
      .map(found => (Int(found.first), Int(found.duration)))
    == [(at(first), hours * minute)]
}

// Compares it at every so many milliseconds, and on both sides of each boundary that it finds.
fn expect_the_plain_times(watch: Movement, interval: Int) {
  require interval > 0

  swept = written_out(watch)
  for time in 0..twelve_hours by interval {
    expect is_wrong_at(swept, time) == plain.can_be_wrong(watch, time)
  }

  for span in swept.wrong {
    expect plain.can_be_wrong(watch, span.start) and plain.can_be_wrong(watch, span.end - 1)
    expect span.start == 0 or not plain.can_be_wrong(watch, span.start - 1)
    expect span.end == twelve_hours or not plain.can_be_wrong(watch, span.end)
  }
}

test "it agrees with trying every second, and both sides of each boundary that it finds" {
  set_time_limit(120s)
  var rng = random.new(each(0..12))
  expect_the_plain_times(worn_at_random(edit rng), second)
}

test "it agrees with trying times all round the dial, however far out the movement is" (seed: u32) {
  set_time_limit(120s)
  var rng = random.new(seed)
  for watch in movements_at_random(edit rng) { expect_the_plain_times(watch, 59_003) }
}

test "no slack gives a wrong chime that the sweep missed" {
  set_time_limit(120s)
  var rng = random.new(each(100..130))
  for watch in movements_at_random(edit rng) {
    swept = written_out(watch)
    for _ in 0..2000 {
      time = dial.time_at(rng.below(720) * minute + rng.between(-5000, 5000) * rng.between(1, 6))
      pull = Pull { time, slack: slack_at_random(watch, edit rng) }
      expect fault.faults(watch, pull, 0).is_empty()
        or is_wrong_at(swept, chime.time_shown(watch, pull))
    }
  }
}

test "whatever a pull is blamed on is listed, from that time or before" {
  set_time_limit(120s)
  var rng = random.new(each(300..330))
  for watch in movements_at_random(edit rng) {
    swept = sweep(watch, 0)
    for _ in 0..500 {
      pull = Pull { time: rng.below(twelve_hours), slack: slack_at_random(watch, edit rng) }
      for blamed in fault.faults(watch, pull, 0) {
        expect swept.findings[Int(blamed.unit)].any(
          found => found.fault() == blamed and found.first <= chime.time_shown(watch, pull)
        )
      }
    }
  }
}

test "each finding's example is within the parts' play, and has its fault" {
  set_time_limit(120s)
  var rng = random.new(each(200..230))
  for watch in movements_at_random(edit rng) {
    for found in written_out(watch).findings {
      expect Part.all.all(part => found.example.slack.of(part).abs() <= watch.play(part))
      expect fault.faults(watch, found.example, 0).has(found.fault)
    }
  }
}

fn expect_the_plain_sweep(watch: Movement) { expect_the_sweep(watch, 0, plain_sweep.sweep(watch)) }

fn expect_the_sweep(watch: Movement, grace: Grace, expected: plain_sweep.Sweep) {
  findings = plain_sweep.worst_first(watch, expected.findings)
  expect written_out(watch, grace) == plain_sweep.Sweep { wrong: expected.wrong, findings }

  extent = Extent(sweep(watch, grace))
  expect extent.seconds == expected.periods_touched(dial.second)
  expect extent.time == expected.wrong_time(plain_sweep.Span { start: 0, end: twelve_hours })
  for index, time in extent.by_minute {
    expect time
      == expected.wrong_time(plain_sweep.Span { start: index * minute, end: (index + 1) * minute })
  }
}

test "it finds just what the plain sweep does, in the same order" {
  set_time_limit(120s)
  var rng = random.new(each(0..20))
  expect_the_plain_sweep(worn_at_random(edit rng))
  expect_the_plain_sweep(wild_at_random(edit rng))
  expect_the_plain_sweep(damaged_at_random(edit rng))
}

test "it agrees with the plain sweep on generated movements" (seed: u32) {
  set_time_limit(120s)
  var rng = random.new(seed)
  expect_the_plain_sweep(wild_at_random(edit rng))
}

test "a grace takes just its own length from each side of a minute's turn" {
  watch = altered([("[minute-cam]", "[minute-cam]\nplay 0.05")])
  expect written_out(watch, 300).wrong[..3] == [
    plain_sweep.Span { start: 0, end: 500 },  // The hour has turned, and the minutes haven't.
    plain_sweep.Span { start: minute - 500, end: minute - 300 },
    plain_sweep.Span { start: minute + 300, end: minute + 500 },
  ]
  expect written_out(watch, 500).periods_touched(minute) == 2 * 48
}

test "with no grace, a walk finds just what trying each rack alone does" {
  set_time_limit(120s)
  var rng = random.new(each(400..410))
  for watch in movements_at_random(edit rng) {
    (walked, swept) = (scene_sweep.sweep(watch, 0), rack_sweep.sweep(watch))
    expect Extent(walked) == Extent(swept)
    expect Set.of(walked.findings.flatten()) == Set.of(swept.findings.flatten())
  }
}

test "with a grace, it finds just what whole pulls with every slack do" {
  set_time_limit(120s)
  var rng = random.new(each(0..20))
  watch = with_loose_cams(tiny_at_random(edit rng, loose_parts: 2), edit rng)
  grace = max(grace_at_random(edit rng), 1)
  expected =
    plain_sweep.sweep_by(watch, grace, shown => plain_scene.faults_at(watch, grace, shown).keys())
  expect_the_sweep(watch, grace, expected)
}

test "with surprise pieces, it finds just what whole pulls with every slack do" {
  set_time_limit(120s)
  var rng = random.new(each(20..40))
  watch = with_pieces(with_loose_cams(tiny_at_random(edit rng, loose_parts: 2), edit rng), edit rng)
  grace = grace_at_random(edit rng)
  expected =
    plain_sweep.sweep_by(watch, grace, shown => plain_scene.faults_at(watch, grace, shown).keys())
  expect_the_sweep(watch, grace, expected)
}

test "surprise pieces leave a perfect movement perfect" (seed: u32) {
  var rng = random.new(seed)
  expect not sweep(with_pieces(perfect(), edit rng), 0).has_findings()
}

test "it walks past no change of scene, however far out the movement is" {
  set_time_limit(120s)
  var rng = random.new(each(500..510))
  for watch in all_kinds_at_random(edit rng) {
    (grace, timetable) = (max(grace_at_random(edit rng), 1), Timetable(watch))
    expected = plain_sweep.sweep_by(watch, grace, shown => {
      Scene(timetable, Leeway(watch), grace, shown).faults(watch).keys()
    })

    expect_the_sweep(watch, grace, expected)
  }
}
