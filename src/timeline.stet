// Runs the going train and the striking train together through one chime. Nothing happens between
// two contacts, so the run jumps from each to whichever train's comes next.
import ./chime { Blow, Landing, Pull, Slack }
import ./dial { minute }
import ./movement { Movement, Unit }

pub type Event =
  | minute_turns
  | step_arrives(Unit, Int)
  | rack_lands(Unit, Landing)
  | hammer_strikes(Blow)

// `elapsed` is milliseconds since the pull, and so also the ticks that the cannon pinion has
// turned.
pub data Contact { elapsed: Int, event: Event }

// Every contact from the pull to the last blow. It's empty if the hammers stay locked.
pub fn contacts(watch: Movement, pull: Pull) -> List<Contact> {
  var all = List<Contact>(), pinion: Int = pull.time
  for striking in striking_contacts(watch, pull) {
    // In a tie the going train is first, as a rack lands on a step that's just arrived.
    loop {
      next = next_going_contact(watch, pull.slack, pinion)
      if next > pull.time + striking.elapsed { break }
      pinion = next
      add_going_contacts(watch, pull, pinion, edit all)
    }

    all.push(striking)
  }

  all
}

fn striking_contacts(watch: Movement, pull: Pull) -> List<Contact> {
  if not chime.is_released(watch, pull) { return [] }

  var striking = Unit.all.map(unit => {
    event: Event = :rack_lands(unit, chime.land(watch, pull, unit))
    Contact { elapsed: watch.rack(unit).fall, event }
  })

  striking.sort_by(contact => contact.elapsed)
  for blow in chime.blows(watch, pull) {
    elapsed = watch.longest_fall() + chime.time_to_gather(watch, blow.gathered)
    striking.push(Contact { elapsed, event: :hammer_strikes(blow) })
  }

  striking
}

// The pinion's angle when the minute next turns, or a step next arrives under a feeler.
fn next_going_contact(watch: Movement, slack: Slack, pinion: Int) -> Int {
  var next = (pinion / minute + 1) * minute
  for cam in watch.cams {
    late = slack.of(cam.unit.cam_part())
    next = min(next, cam.next_edge(pinion - late) + late)
  }

  next
}

fn add_going_contacts(watch: Movement, pull: Pull, pinion: Int, edit all: List<Contact>) {
  elapsed = pinion - pull.time
  if pinion % minute == 0 { all.push(Contact { elapsed, event: :minute_turns }) }
  for cam in watch.cams {
    angle = pinion - pull.slack.of(cam.unit.cam_part())
    step = cam.step_at(angle)
    if step != cam.step_at(angle - 1) {
      all.push(Contact { elapsed, event: :step_arrives(cam.unit, step) })
    }
  }
}
