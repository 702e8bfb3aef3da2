// The plain way to find every fault at one moment, for the tests to compare with. It makes whole
// pulls, with every slack of the slide, the racks and the hammers, so their play has to be tiny.
import ./chime { Pull }
import ./dial { Time }
import ./fault { Fault, Grace }
import ./movement { Movement, Part, Unit }
import ./samples { every_slack }

// Each fault, with the fewest cams that have to move for it.
pub fn faults_at(watch: Movement, grace: Grace, shown: Time) -> Map<Fault, Int> {
  time = dial.time_at(shown - watch.longest_fall())
  var held = watch, found = Map<Fault, Int>()
  for unit in Unit.all { held.plays[Int(unit.cam_part())] = 0 }

  var slacks = every_slack(held)
  for unit in Unit.all {
    shifts = telling_shifts(watch, unit, time + watch.rack(unit).fall)
    slacks = slacks.flat_map(slack => shifts.map(shift => {
      var moved = copy slack
      moved.set(unit.cam_part(), shift)
      moved
    }))
  }

  for slack in slacks {
    pull = Pull { time, slack }
    for each in fault.faults(watch, pull, grace) {
      edit fewest = found.get_or_insert(each, 3)
      fewest = min(fewest, cams_moved(pull))
    }
  }

  found
}

// The cam in its place and at its latest, and wherever a step or a surprise piece has only just
// arrived.
fn telling_shifts(watch: Movement, unit: Unit, landing: Int) -> List<Int> {
  (cam, play) = (watch.cam(unit), watch.play(unit.cam_part()))
  var shifts = Set.of([0, Int(play)])
  for count in cam.edges_passed(landing - play)..=cam.edges_passed(landing + play) + 1 {
    shifts.extend([landing - cam.edge_at(count), landing - cam.edge_at(count) + cam.surprise])
  }

  shifts.keys().filter(shift => shift.abs() <= play)
}

pub fn cams_moved(pull: Pull) -> Int { Unit.all.count(unit => pull.slack.of(unit.cam_part()) != 0) }

// The program's replay of a fault, which has to be within the play and have that fault at that
// time.
pub fn expect_a_replay(watch: Movement, grace: Grace, pull: Pull, found: Fault, shown: Int) {
  expect Part.all.all(part => pull.slack.of(part).abs() <= watch.play(part))
  expect chime.time_shown(watch, pull) == shown
  expect fault.faults(watch, pull, grace).has(found)
}
