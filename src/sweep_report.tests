import random
import ./plain_gaps
import ./plain_scene
import ./plain_sweep
import ./plain_sweep_report
import ./samples {
  grace_at_random, perfect, tiny_at_random, wild_at_random, with_loose_cams, with_pieces,
  worn_at_random,
}

fn expect_the_plain_report(watch: Movement, tolerance: Size) {
  expect_the_report(watch, 0, tolerance, plain_sweep.sweep(watch))
}

fn expect_the_report(watch: Movement, grace: Grace, tolerance: Size, swept: plain_sweep.Sweep) {
  uneven = plain_gaps.uneven_gaps(watch, tolerance)
  for lists_all in [false, true] {
    var study = Study(watch, [], grace, tolerance, lists_all), out = "", drained = ""
    study.add_report(edit out, (edit written) => {
      drained.add(written)
      written.clear()
    })

    expect drained + out == plain_sweep_report.report(watch, grace, swept, uneven, lists_all)
  }
}

test "a perfect movement's report is the plain one" { expect_the_plain_report(perfect(), 25) }

test "it says just what the plain report does" {
  set_time_limit(120s)
  var rng = random.new(each(20..30))
  expect_the_plain_report(worn_at_random(edit rng), 25)
  expect_the_plain_report(wild_at_random(edit rng), 0)
}

test "it agrees with the plain report on generated movements" (seed: u32, tolerance: u8) {
  set_time_limit(120s)
  var rng = random.new(seed)
  expect_the_plain_report(wild_at_random(edit rng), tolerance)
}

// The plain gaps know nothing of the grace, so this also shows that it changes none.
test "with a grace and surprise pieces, it says just what the plain report does" {
  set_time_limit(120s)
  var rng = random.new(each(40..50))
  watch = with_pieces(with_loose_cams(tiny_at_random(edit rng, loose_parts: 2), edit rng), edit rng)
  grace = grace_at_random(edit rng)
  swept =
    plain_sweep.sweep_by(watch, grace, shown => plain_scene.faults_at(watch, grace, shown).keys())
  expect_the_report(watch, grace, 0, swept)
}
