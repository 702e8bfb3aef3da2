// The plain report of one pull, for the tests to compare with. It makes a text for every piece.
import unicode
import ./angle { degrees }
import ./chime { Pull }
import ./dial { Time, hour, minute, second, time_at }
import ./fault { Fault, Grace }
import ./movement { Hammer, Movement, Unit }
import ./plain
import ./timeline { Event }

pub fn report(watch: Movement, pull: Pull, grace: Grace) -> Text {
  var out = "Pulled at {time_text(pull.time)}"
  if pull.percent < 100 {
    return "{out}, {pull.percent}% of the way. The hammers stay locked, and nothing strikes.\n"
  }

  faults = fault.faults(watch, pull, grace)
  shown = chime.time_shown(watch, pull)
  if chime.is_released(watch, pull) {
    out.add(". The racks have landed at {time_text(shown)}.\n")
  } else {
    out.add(".\n")
  }

  verdict = if faults.is_empty() { "right" } else { "WRONG" }
  (hands, judged) = (minute_text(shown), minute_text(plain.minute_judged(watch, pull, grace)))
  out.add("It strikes {tally(watch, pull)}, which is {verdict} for {judged}.\n")
  if judged != hands {
    out.add("The hands show {hands}, but {judged} is within the grace.\n")
  }

  for found in faults {
    out.add("\n{blame(found)}\n{reason(watch, pull, grace, found)}\n")
  }

  if chime.is_released(watch, pull) {
    out.add("\n{draw(watch, pull)}\n{contact_table(watch, pull)}")
  }

  out
}

// Such as "3 hours, 1 quarter and 7 minutes".
pub fn tally(watch: Movement, pull: Pull) -> Text {
  if not chime.is_released(watch, pull) { return "nothing" }

  blows = chime.blows(watch, pull)
  counts = Unit.all.map(unit => amount(unit, blows.count(blow => blow.unit == unit)))
  "{counts[0]}, {counts[1]} and {counts[2]}"
}

fn amount(unit: Unit, blows: Int) -> Text {
  if unit != :quarter { return blows.with_noun(unit.name, "{unit.name}s") }
  if blows % 2 == 1 { return "{blows / 2}.5 quarters" }
  (blows / 2).with_noun("quarter", "quarters")
}

// Steps go by the numbers that the watchmaker knows them by.
pub fn step_name(unit: Unit, step: Int) -> Text { "step {step + unit.first_number}" }

pub fn blame(found: Fault) -> Text {
  unit = found.unit
  "The {unit.name} rack, on {step_name(unit, found.step)} of the {unit.name} cam, strikes "
    + "{amount(unit, found.struck)} for {amount(unit, found.due)}."
}

// Says by how much the parts missed, for a fault of this pull.
pub fn reason(watch: Movement, pull: Pull, grace: Grace, found: Fault) -> Text {
  unit = found.unit
  drop = chime.land(watch, pull, unit).drop
  match found.cause {
    :out_of_reach => {
      short = drop - chime.reach(watch, pull.slack)
      "The slide stops {degrees(short)}° short of the step, so the hammers stay locked."
    }
    :too_shallow => {
      short = chime.contact(watch, pull.slack, unit, found.due - 1) - drop
      "The rack stops {degrees(short)}° too soon for tooth {found.due} to pass its pallet."
    }
    :too_deep => {
      excess = drop - chime.contact(watch, pull.slack, unit, found.due)
      "The rack falls so far that tooth {found.due + 1} passes its pallet, by {degrees(excess)}°."
    }
    :wrong_step => wrong_step_reason(watch, pull, grace, found)
  }
}

fn wrong_step_reason(watch: Movement, pull: Pull, grace: Grace, found: Fault) -> Text {
  unit = found.unit
  step_due = if unit == :minute {
    nearest_minute_step(found)
  } else {
    unit.step_due(plain.minute_judged(watch, pull, grace))
  }

  lead = watch.longest_fall() - watch.rack(unit).fall
  (cam, turn) = (watch.cam(unit), unit.steps * unit.width)
  var late = lead + cam.offset + cam.steps[step_due].edge + pull.slack.of(unit.cam_part())
  while 2 * late >= turn { late -= turn }
  while 2 * late < -turn { late += turn }
  is_behind = if unit == :minute {
    (step_due - found.step).floor_mod(60) is 1..=7
  } else {
    chime.time_shown(watch, pull) % unit.width < late
  }

  whereabouts = if is_behind { "has yet to arrive" } else { "has gone by" }
  hurry = if lead > 0 { " It lands {lead} ms before the last rack." } else { "" }
  pinion = pull.time + watch.rack(unit).fall - pull.slack.of(unit.cam_part())
  if plain.step_under(watch, Int(unit), pinion) == step_due {
    return "It should be on {step_name(unit, step_due)}, but lands on its surprise piece.{hurry}"
  }

  "It should be on {step_name(unit, step_due)}, which {whereabouts}.{hurry}"
}

// Of the four steps for the count that's due, the nearest to the rack's, either way round the cam.
fn nearest_minute_step(found: Fault) -> Int {
  steps = [found.due, found.due + 15, found.due + 30, found.due + 45]
  steps.sorted_by(step => min((step - found.step).abs(), 60 - (step - found.step).abs()))[0]
}

fn contact_table(watch: Movement, pull: Pull) -> Text {
  var rows: List<List<Text>> = [["after", "hands", "gap", "contact"]]
  var last_blow: Int? = none
  timeline.each_contact(watch, pull, chime.blows(watch, pull), contact => {
    var gap = ""
    if contact.event is :hammer_strikes(blow) {
      if last_blow is some(before) {
        gap = "{chime.time_to_gather(watch, blow.gathered - before)} ms"
      }

      last_blow = blow.gathered
    }

    hands = time_text(time_at(pull.time + contact.elapsed))
    rows.push([seconds_text(contact.elapsed), hands, gap, event_text(watch, pull, contact.event)])
  })

  unicode.format_table(rows, [:right, :right, :right])
}

fn event_text(watch: Movement, pull: Pull, event: Event) -> Text {
  match event {
    :minute_turns => "the minute turns"
    :step_arrives(unit, step) => "{unit.name} cam brings up {step_name(unit, step)}"
    :rack_lands(unit, landing, _) => {
      pinion = pull.time + watch.rack(unit).fall - pull.slack.of(unit.cam_part())
      is_under = plain.step_under(watch, Int(unit), pinion) == landing.step
      "{unit.name} rack falls {degrees(landing.drop)}° onto {step_name(unit, landing.step)}"
        + if is_under { "" } else { ", on its surprise piece" }
    }
    :hammer_strikes(blow) =>
      "{blow.hammer.name} hammer strikes, off {blow.unit.name} tooth {blow.tooth + 1}"
  }
}

// Such as "3:07".
pub fn minute_text(time: Time) -> Text {
  hours = if time < hour { 12 } else { time / hour }
  "{hours}:{(time / minute % 60).zero_pad(2)}"
}

// Such as "3:07:59.250".
pub fn time_text(time: Time) -> Text {
  "{minute_text(time)}:{(time / second % 60).zero_pad(2)}.{(time % second).zero_pad(3)}"
}

// A length of time, such as "1,200.050 s".
pub fn seconds_text(ms: Int) -> Text {
  require ms >= 0

  "{(ms / second).with_commas()}.{(ms % second).zero_pad(3)} s"
}

const columns_per_row = 80
const columns_per_label = 20
const most_rows = 4

// A blow is a bar, and several in one column are a #. It's empty if nothing strikes.
pub fn draw(watch: Movement, pull: Pull) -> Text {
  blows = chime.blows(watch, pull).map(blow => {
    (blow.hammer, watch.longest_fall() + chime.time_to_gather(watch, blow.gathered))
  })

  (_, end) = blows.last() else return ""

  // A short chime is drawn to the same scale as a long one, so that they can be compared.
  all_teeth = Unit.all.sum(unit => watch.rack(unit).teeth[unit.teeth - 1])
  scale = scale_for(max(end, chime.time_to_gather(watch, all_teeth)))
  columns = end / scale + 1

  var out = ""
  for first in 0..columns by columns_per_row {
    last = min(first + columns_per_row, columns)
    for hammer in [Hammer.high, Hammer.low] {
      out.add(hammer.name.pad_end(6))
      for column in first..last {
        out.add(mark(blows.count(((by, time)) => by == hammer and time / scale == column)))
      }

      out.add("\n")
    }

    var ruler = " ".repeat(6)
    for column in first..last by columns_per_label {
      ruler.add(seconds_text(column * scale).replace(".000", "").pad_end(columns_per_label))
    }

    out.add("{ruler.trim_end()}\n")
  }

  out
}

table mark(blows: Int) -> Str {
  0    => "."
  1    => "|"
  else => "#"
}

// The fewest milliseconds to a column, of 1, 2, 5, 10 and so on, at which this much time fits.
fn scale_for(duration: Int) -> Int {
  var decade = 1
  loop {
    for factor in [1, 2, 5] {
      if duration / (factor * decade) < most_rows * columns_per_row { return factor * decade }
    }

    decade *= 10
  }
}
