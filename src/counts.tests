import random
import ./samples { altered, movements_at_random, perfect }

test "without play, a step has just its own count" {
  expect Counts(perfect(), :minute, 22) == Counts { can_lock: false, fewest: 7, most: 7 }
}

test "the hour rack can't strike from deeper than the slide reaches" {
  watch =
    altered([("travel 65", "travel 19"), ("play 0\n\n[quarter-cam]", "play 20\n[quarter-cam]")])
  expect Counts(watch, :hour, 1) == Counts { can_lock: true, fewest: 0, most: 3 }
  expect not Counts(watch, :hour, 11).has(each(0..=12))
}

test "each count has a slack that strikes it" {
  var rng = random.new(each(0..20))
  for watch in movements_at_random(edit rng) {
    for unit in Unit.all {
      for step in 0..unit.steps {
        counts = Counts(watch, unit, step)
        for struck in counts.fewest..=counts.most {
          slack = slack_to_strike(watch, unit, step, struck)
          expect chime.land_on(watch, slack, unit, step).teeth == struck
        }
      }
    }
  }
}
