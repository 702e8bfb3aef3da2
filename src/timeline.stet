// Runs the going train and the striking train together through one chime. Nothing happens between
// two contacts, so the run jumps from each to whichever train's comes next.
import ./chime { Blow, Landing, Pull, Slack }
import ./dial { minute }
import ./movement { Movement, Unit }
import ./ranking

pub type Event =
  | minute_turns
  | step_arrives(Unit, Int)
  | rack_lands(Unit, Landing, is_on_its_piece: Bool)
  | hammer_strikes(Blow)

// `elapsed` is milliseconds since the pull, and so also the ticks that the cannon pinion has
// turned.
pub data Contact { elapsed: Int, event: Event }

// Visits every contact from the pull to the last of its blows, and none if the hammers stay locked.
pub fn each_contact<E>(watch: Movement, pull: Pull, blows: [Blow], visit: fn(Contact) fails E) {
  if not chime.is_released(watch, pull) { return }

  var landings = [Unit.hour, :quarter, :minute]
  ranking.sort_first(
    edit landings,
    landings.size,
    (a, b) => watch.rack(a).fall < watch.rack(b).fall,
  )

  var pinion = next_going_contact(watch, pull.slack, pull.time)
  for unit in landings {
    elapsed = watch.rack(unit).fall
    catch_up(watch, pull, edit pinion, elapsed, visit)
    landing = chime.land(watch, pull, unit)
    visit(Contact {
      elapsed,
      event: :rack_lands(unit, landing, chime.is_on_its_piece(watch, pull, unit)),
    })
  }

  for blow in blows {
    elapsed = chime.time_of(watch, blow)
    catch_up(watch, pull, edit pinion, elapsed, visit)
    visit(Contact { elapsed, event: :hammer_strikes(blow) })
  }
}

// Visits the going train's contacts, from the one at `pinion` up to this long after the pull. In a
// tie with the striking train they're first, as a rack lands on a step that's just arrived.
fn catch_up<E>(
  watch: Movement,
  pull: Pull,
  edit pinion: Int,
  elapsed: Int,
  visit: fn(Contact) fails E,
) {
  while pinion <= pull.time + elapsed {
    each_going_contact(watch, pull, pinion, visit)
    pinion = next_going_contact(watch, pull.slack, pinion)
  }
}

// The pinion's angle when the minute next turns, or a step next arrives under a feeler.
fn next_going_contact(watch: Movement, slack: Slack, pinion: Int) -> Int {
  var next = (pinion / minute + 1) * minute
  for cam in watch.cams {
    late = slack.of(cam.unit.cam_part())
    next = min(next, cam.next_edge(pinion - late) + late)
  }

  next
}

fn each_going_contact<E>(watch: Movement, pull: Pull, pinion: Int, visit: fn(Contact) fails E) {
  elapsed = pinion - pull.time
  if pinion % minute == 0 { visit(Contact { elapsed, event: :minute_turns }) }
  for cam in watch.cams {
    angle = pinion - pull.slack.of(cam.unit.cam_part())
    step = cam.step_at(angle)
    if step != cam.step_at(angle - 1) {
      visit(Contact { elapsed, event: :step_arrives(cam.unit, step) })
    }
  }
}
