import random
import ./samples { altered, every_slack, movements_at_random, perfect, tiny_at_random }

test "without play, a step has just its own count" {
  expect Counts(perfect(), :minute, 22) == Counts { can_lock: false, fewest: 7, most: 7 }
}

test "the hour rack can't strike from deeper than the slide reaches" {
  watch =
    altered([("travel 65", "travel 19"), ("play 0\n\n[quarter-cam]", "play 20\n[quarter-cam]")])
  expect Counts(watch, :hour, 1) == Counts { can_lock: true, fewest: 0, most: 3 }
  expect not Counts(watch, :hour, 11).has(each(0..=12))
}

test "each count has a slack that strikes it" {
  var rng = random.new(each(0..20))
  for watch in movements_at_random(edit rng) {
    for unit in Unit.all {
      for step in 0..unit.steps {
        counts = Counts(watch, unit, step)
        for struck in counts.fewest..=counts.most {
          slack = slack_to_strike(watch, unit, step, struck)
          expect chime.land_on(watch, slack, unit, step).teeth == struck
        }
      }
    }
  }
}

fn counts_on(watch: Movement, slack: Slack, steps: [Int; 3]) -> List<Int> {
  Unit.all.map(unit => chime.land_on(watch, slack, unit, steps[Int(unit)]).teeth)
}

test "a leaning slack takes the other racks as far as any slack with its count does" (seed: u32) {
  var rng = random.new(seed), watch = tiny_at_random(edit rng, loose_parts: 12)
  for unit in Unit.all { watch.plays[Int(unit.cam_part())] = 0 }
  steps = [rng.below(3), rng.below(4), rng.below(60)]
  releasing = every_slack(watch).filter(slack => {
    chime.drop_on(watch, slack, :hour, steps[0]) <= chime.reach(watch, slack)
  })

  heard = Set.of(releasing.map(slack => counts_on(watch, slack, steps))).keys()
  for unit in Unit.all {
    for struck in 0..=unit.teeth {
      alike = heard.filter(counts => counts[Int(unit)] == struck)
      for lean in Lean.all {
        slack = leaning_slack(watch, steps, unit, struck, lean) else {
          expect alike.is_empty()
          continue
        }

        expect releasing.has(slack)
        for rack, count in counts_on(watch, slack, steps) {
          others = alike.map(counts => counts[rack])
          expect count == if lean == :deep { others.max() } else { others.min() }
        }
      }
    }
  }
}
