import random
import ./plain_scene { cams_moved, expect_a_replay }
import ./samples {
  altered, at, grace_at_random, all_kinds_at_random, pull_near_a_turn, with_loose_cams, with_pieces,
  tiny_at_random,
}
import ./scene_replay { example }

fn scene_at(watch: Movement, grace: Grace, shown: Time) -> Scene {
  Scene(Timetable(watch), Leeway(watch), grace, shown)
}

test "a count that's right for the hands is only blamed if another rack miscounts with it" {
  // The step for 17 minutes is up early, and strikes 1 for 2 if the high hammer is far.
  (depth, is_blamed) = each(("9", false), ("6.9", true))
  watch = altered([
    ("2 9 16.5", "2 {depth} 16.5"),
    ("[minute-cam]", "[minute-cam]\noffset -0.1"),
    ("       2 6 10", "       2 6 8.4"),
    ("[high-hammer]\nplay 0", "[high-hammer]\nplay 0.5"),
  ])

  found = Fault { unit: :minute, step: 17, due: 2, struck: 1, cause: :too_shallow }
  expect scene_at(watch, 500, at("1:16:59.5")).faults(watch).has(found) == is_blamed
}

test "it has just the faults of whole pulls with every slack, and replays each" (seed: u32) {
  set_time_limit(120s)
  var rng = random.new(seed)
  loose = with_loose_cams(tiny_at_random(edit rng, loose_parts: 4), edit rng)
  watch = each(copy loose, with_pieces(loose, edit rng))
  for _ in 0..20 {
    grace = grace_at_random(edit rng)
    shown = chime.time_shown(watch, pull_near_a_turn(watch, edit rng))
    expected = plain_scene.faults_at(watch, grace, shown)
    expect scene_at(watch, grace, shown).faults(watch) == Set.of(expected.keys())
    for found, fewest in expected {
      replay = example(watch, grace, found, shown)
      expect_a_replay(watch, grace, replay, found, shown)
      expect cams_moved(replay) == fewest
    }
  }
}

test "it has any pull's faults, and replays its own, however far out the movement is" (seed: u32) {
  set_time_limit(120s)
  var rng = random.new(seed)
  for watch in all_kinds_at_random(edit rng) {
    for _ in 0..10 {
      (pull, grace) = (pull_near_a_turn(watch, edit rng), grace_at_random(edit rng))
      shown = chime.time_shown(watch, pull)
      faults = scene_at(watch, grace, shown).faults(watch)
      expect fault.faults(watch, pull, grace).all(found => faults.has(found))
      for found in faults {
        expect_a_replay(watch, grace, example(watch, grace, found, shown), found, shown)
      }
    }
  }
}
