import random
import ./plain_gaps
import ./plain_sweep
import ./plain_sweep_report
import ./samples { perfect, wild_at_random, worn_at_random }

fn expect_the_plain_report(watch: Movement, tolerance: Size) {
  (swept, uneven) = (plain_sweep.sweep(watch), plain_gaps.uneven_gaps(watch, tolerance))
  for lists_all in [false, true] {
    var study = Study(watch, 0, tolerance, lists_all), out = "", drained = ""
    study.add_report(edit out, (edit written) => {
      drained.add(written)
      written.clear()
    })

    expect drained + out == plain_sweep_report.report(watch, swept, uneven, lists_all)
  }
}

test "a perfect movement's report is the plain one" { expect_the_plain_report(perfect(), 25) }

test "it says just what the plain report does" {
  set_time_limit(120s)
  var rng = random.new(each(20..30))
  expect_the_plain_report(worn_at_random(edit rng), 25)
  expect_the_plain_report(wild_at_random(edit rng), 0)
}

test "it agrees with the plain report on generated movements" (seed: u32, tolerance: u8) {
  set_time_limit(120s)
  var rng = random.new(seed)
  expect_the_plain_report(wild_at_random(edit rng), tolerance)
}
