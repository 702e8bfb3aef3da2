import random
import ./chime { Pull }
import ./samples { altered, at, all_kinds_at_random, slack_at_random }

fn chances_of(watch: Movement, leeway: Leeway, steps: Steps) -> [Chance; 3] {
  Timetable(watch).chances(leeway, steps)
}

test "steps that only a cam's play brings together meet as soon as it lets them" {
  watch = altered([("[quarter-cam]", "[quarter-cam]\nplay 0.02")])
  var leeway = Leeway(watch)
  expect best_moment(chances_of(watch, leeway, [2, 1, 14]))
    == Moment { is_off_middle: true, time: at("3:14:59.8") }
  expect best_moment(chances_of(watch, leeway, [none, 1, none]))
    == Moment { is_off_middle: false, time: at("12:15:30") }

  leeway.hold(:quarter_cam, 0)
  expect best_moment(chances_of(watch, leeway, [2, 1, 14])) is none
}

test "a surprise piece lands a late zero step sooner, and may keep the step before from the next quarter" {
  watch = altered([("[minute-cam]", "[minute-cam]\noffset 4\nsurprise 2")])
  expect best_moment(chances_of(watch, Leeway(watch), [2, 1, 14]))?.time == at("3:15")
  expect best_moment(chances_of(watch, Leeway(watch), [2, 1, 15]))?.time == at("3:15:30")

  covered = altered([("[minute-cam]", "[minute-cam]\noffset 2\nsurprise 2")])
  expect best_moment(chances_of(covered, Leeway(covered), [2, 1, 14])) is none
}

test "a pull's steps have their windows open as it lands" (seed: u32) {
  var rng = random.new(seed)
  for watch in all_kinds_at_random(edit rng) {
    pull = Pull { time: rng.below(twelve_hours), slack: slack_at_random(watch, edit rng) }
    steps: Steps = [
      chime.land(watch, pull, :hour).step,
      chime.land(watch, pull, :quarter).step,
      chime.land(watch, pull, :minute).step,
    ]

    leeway = each(Leeway(watch), Leeway { least: pull.slack, most: pull.slack })
    chances = chances_of(watch, leeway, steps)
    expect chances.all(chance => chance.wait(chime.time_shown(watch, pull)) == 0)
    expect Timetable(watch).may_meet(leeway, steps[1], steps[2])
      and best_moment(chances) is not none
  }
}

// It opens and closes on a grid of ten seconds, so a walk can take those strides.
fn window_at_random(edit rng: random.Rng, unit: Unit) -> Window {
  Window {
    unit,
    opens: 10_000 * rng.between(-5000, 5000),
    length: 10_000 * rng.between(1, [4, 200, 800][rng.below(3)]),
  }
}

fn without_a_piece(window: Window) -> Chance { Chance { tucked: window, out: window, above: none } }

test "the best moment is the one that a walk round the dial finds" (seed: u32) {
  var rng = random.new(seed)
  windows = [
    window_at_random(edit rng, :hour),
    window_at_random(edit rng, :quarter),
    window_at_random(edit rng, :minute),
  ]

  var open = List<Time>()
  for time in 0..twelve_hours by 10_000 {
    if windows.all(it => (time - it.opens).floor_mod(it.unit.steps * it.unit.width) < it.length) {
      open.push(time)
    }
  }

  middle = open.first_where(time => time % minute == minute / 2)
  chances = [without_a_piece(windows[0]), without_a_piece(windows[1]), without_a_piece(windows[2])]
  expect best_moment(chances)?.time == (middle else open.first())
  expect open.is_empty() or windows[1].meets(windows[2])
}
