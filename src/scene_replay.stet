// The replays for scene_sweep.stet's findings.
import ./chime { Pull, Slack }
import ./counts { can_strike }
import ./dial { Time }
import ./fault { Fault, Grace }
import ./leeway { Leeway, Timetable }
import ./movement { Movement, Unit }
import ./scene { Scene, Witness, all_of, can_show, readings, shows }
import ./terms { is_uncrowded }

// A pull that lands at this time and has this fault, which has to be one of the scene's. It moves
// as few cams as it can.
pub fn example(watch: Movement, grace: Grace, found: Fault, shown: Time) -> Pull {
  claim if is_uncrowded(watch) and can_show(watch, grace, found, shown) {
    shows(watch, grace, result, found, shown)
  }

  find_example(watch, grace, found, shown) else panic("some pull has that fault")
}

fn find_example(watch: Movement, grace: Grace, found: Fault, shown: Time) -> Pull? {
  spec is_real = is_uncrowded(watch) and can_show(watch, grace, found, shown)
  claim if is_real {
    result is some(pull) and shows(watch, grace, pull, found, shown)
  }

  prove every pull: Pull {
    if shows(watch, grace, pull, found, shown) {
      can_strike(watch, found.unit, found.step, found.count())
    }
  }

  timetable = Timetable(watch)
  for done, moved in cams_to_move {
    // The last set has every cam, and so it has the fault.
    invariant done < cams_to_move.size or not is_real

    var leeway = Leeway(watch)
    for unit in Unit.all {
      if not moved[Int(unit)] { leeway.hold(unit.cam_part(), 0) }
    }

    now = Scene(timetable, leeway, grace, shown)
    spec is_last = done == cams_to_move.size - 1
    prove if is_real and is_last { now.gives(watch, found) } by {
      scene.a_scene_gives_what_pulls_show(now, watch, timetable, leeway, grace, found, shown)
    }

    for tried, reading in readings {
      invariant every witness: Witness {
        if witness.found == found and now.has(watch, witness) {
          not readings[..tried].has(now.reading_of(witness.steps))
        }
      }

      steps = now.steps_for(watch, found.unit, found.step, reading) else continue
      slack = slack_for(now, watch, steps, found) else continue
      pull = timetable.aimed_pull(watch, leeway, all_of(steps), shown, slack)
      prove if is_real { shows(watch, grace, pull, found, shown) } by {
        witness = Witness { steps, slack, found }
        scene.a_witness_has_a_pull(now, watch, timetable, leeway, grace, witness, shown)
      }

      return pull
    }
  }

  none
}

const cams_to_move: List<[Bool; 3]> = [
  [false, false, false],
  [false, false, true],
  [false, true, false],
  [true, false, false],
  [false, true, true],
  [true, false, true],
  [true, true, false],
  [true, true, true],
]

// Where the slide, the racks and the hammers can sit for this fault, on these steps. The other
// racks are left alone, unless one of them has to miscount too.
fn slack_for(now: Scene, watch: Movement, steps: [Int; 3], found: Fault) -> Slack? {
  claim if is_uncrowded(watch)
      and can_strike(watch, found.unit, found.step, found.count())
      and now.meets(steps)
      and result is some(slack) {
    now.has(watch, Witness { steps, slack, found })
  }

  claim every witness: Witness {
    if witness.found == found and now.can_stand_in(watch, steps, witness) { result is not none }
  }

  struck = found.count()
  var least = counts.slack_to_strike(watch, found.unit, found.step, struck)
  if found.unit != :hour { counts.reach_for(watch, steps[0], edit least) }
  if fault.fault_on(watch, least, steps, now.minutes, found.unit) == found { return least }

  (given, slack) = try now.try_count(watch, steps, found.unit, struck)
  if given == found { slack } else { none }
}
