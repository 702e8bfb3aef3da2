import random
import ./plain
import ./samples { at, perfect, slack_at_random, wild_at_random, worn_at_random }

fn contacts(watch: Movement, pull: Pull) -> List<Contact> {
  var all = List<Contact>()
  each_contact(watch, pull, chime.blows(watch, pull), contact => all.push(contact))
  all
}

fn summary(contact: Contact) -> Text {
  what = match contact.event {
    :minute_turns => "minute"
    :step_arrives(unit, step) => "cam {Int(unit)} at {step}"
    :rack_lands(unit, landing, _) => "rack {Int(unit)} on {landing.step}"
    :hammer_strikes(blow) => "{blow.hammer.name} by {Int(blow.unit)}"
  }

  "{contact.elapsed}: {what}"
}

// Turns both trains a millisecond at a time, and looks at every part each time. The racks' angles
// are in thousandths of a tick, so that the governor moves them by a whole number.
fn plain_run(watch: Movement, pull: Pull) -> List<Text> {
  shifts = pull.slack.shifts
  var log = List<Text>(), angles = [0; 3], landed = 0, steps = [0; 3]

  // The rack, angle and hammer of each tooth that has passed.
  var waiting = List<(Int, Int, Str)>()
  var elapsed = 0
  while landed < 3 or not waiting.is_empty() {
    now = pull.time + elapsed
    if elapsed > 0 and now % 60_000 == 0 { log.push("{elapsed}: minute") }
    for cam in 0..3 {
      step = plain.step_under(watch, cam, now - shifts[1 + 2 * cam])
      if elapsed > 0 and step != steps[cam] { log.push("{elapsed}: cam {cam} at {step}") }
      steps[cam] = step
    }

    var budget = if landed == 3 { watch.speed } else { 0 }
    for rack in 0..3 {
      if watch.racks[rack].fall != elapsed { continue }
      drop = max(watch.cams[rack].steps[steps[rack]].depth + shifts[2 + 2 * rack], 0)
      if rack == 0 and drop > watch.travel + shifts[0] { return [] }
      log.push("{elapsed}: rack {rack} on {steps[rack]}")
      angles[rack] = drop * 1000
      landed += 1
      for tooth, place in reverse watch.racks[rack].teeth {
        is_low = plain.is_low(rack, tooth)
        pallet = place + shifts[if is_low { 7 } else { 8 }]
        if pallet <= drop {
          waiting.push((rack, pallet * 1000, if is_low { "low" } else { "high" }))
        }
      }

      waiting.sort_by(tooth => tooth.0)
    }

    if landed == 3 {
      for rack in 0..3 {
        moved = min(budget, angles[rack])
        angles[rack] -= moved
        budget -= moved
        while waiting.first() is some((owner, pallet, hammer))
            and owner == rack
            and angles[rack] <= pallet {
          log.push("{elapsed}: {hammer} by {rack}")
          _ = waiting.remove(0)
        }

        if angles[rack] > 0 { break }
      }
    }

    elapsed += 1
  }

  log
}

test "the minute turns during a chime, and the racks still strike what they landed on" {
  expect contacts(perfect(), Pull { time: at("1:01:59.5") }).map(contact => summary(contact)) == [
    "40: rack 0 on 0", "40: rack 1 on 0", "40: rack 2 on 1",
    "290: low by 0", "500: minute", "500: cam 2 at 2", "1190: high by 2",
  ]
}

test "an incomplete pull touches nothing" {
  expect contacts(perfect(), Pull { time: at("1:01:59.5"), percent: 99 }).is_empty()
}

test "jumping between contacts gives what a run by milliseconds does" {
  var rng = random.new(each(0..40))
  watch = worn_at_random(edit rng)

  // Most pulls are shortly before a quarter, where the most can happen.
  time =
    dial.time_at(rng.below(48) * 900_000 - rng.below(if rng.chance(0.7) { 4000 } else { 900_000 }))
  pull = Pull { time, slack: slack_at_random(watch, edit rng) }
  expect contacts(watch, pull).map(contact => summary(contact)) == plain_run(watch, pull)
}

test "it gives the same run for a movement that's far out" (seed: u32) {
  set_time_limit(120s)
  var rng = random.new(seed), watch = wild_at_random(edit rng)

  // The plain run takes a pass for each millisecond, so this keeps the chime to a few seconds.
  for rack in 0..3 { watch.racks[rack].fall %= 1000 }
  watch.speed = rng.between(700_000, 3_600_000)

  // The pull is shortly before the minute cam brings up a step.
  slack = slack_at_random(watch, edit rng)
  arrival = watch.cam(:minute).edge_at(rng.below(720)) + slack.of(:minute_cam)
  pull = Pull { time: dial.time_at(arrival - rng.below(1500)), slack }
  expect contacts(watch, pull).map(contact => summary(contact)) == plain_run(watch, pull)
}
