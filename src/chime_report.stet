// Puts one pull into words: what struck, who's to blame, and every contact on the way.
import unicode
import ./angle { degrees }
import ./chime { Pull }
import ./dial { minute_text, seconds_text, time_at, time_text }
import ./fault { Fault }
import ./lanes
import ./movement { Movement, Unit }
import ./timeline { Event }

pub fn report(watch: Movement, pull: Pull) -> Text {
  var out = "Pulled at {time_text(pull.time)}"
  if pull.percent < 100 {
    return "{out}, {pull.percent}% of the way. The hammers stay locked, and nothing strikes.\n"
  }

  faults = fault.faults(watch, pull)
  shown = chime.time_shown(watch, pull)
  if chime.is_released(watch, pull) {
    out.add(". The racks have landed at {time_text(shown)}.\n")
  } else {
    out.add(".\n")
  }

  verdict = if faults.is_empty() { "right" } else { "WRONG" }
  out.add("It strikes {tally(watch, pull)}, which is {verdict} for {minute_text(shown)}.\n")
  for found in faults { out.add("\n{blame(found)}\n{reason(watch, pull, found)}\n") }
  if chime.is_released(watch, pull) {
    out.add("\n{lanes.draw(watch, pull)}\n{contact_table(watch, pull)}")
  }

  out
}

// Such as "3 hours, 1 quarter and 7 minutes".
pub fn tally(watch: Movement, pull: Pull) -> Text {
  if not chime.is_released(watch, pull) { return "nothing" }

  blows = chime.blows(watch, pull)
  counts = Unit.all.map(unit => amount(unit, blows.count(blow => blow.unit == unit)))
  "{counts[0]}, {counts[1]} and {counts[2]}"
}

fn amount(unit: Unit, blows: Int) -> Text {
  if unit != :quarter { return blows.with_noun(unit.name, "{unit.name}s") }
  if blows % 2 == 1 { return "{blows / 2}.5 quarters" }
  (blows / 2).with_noun("quarter", "quarters")
}

// Steps go by the numbers that the watchmaker knows them by.
pub fn step_name(unit: Unit, step: Int) -> Text { "step {step + unit.first_number}" }

pub fn blame(found: Fault) -> Text {
  unit = found.unit
  "The {unit.name} rack, on {step_name(unit, found.step)} of the {unit.name} cam, strikes "
    + "{amount(unit, found.struck)} for {amount(unit, found.due)}."
}

// Says by how much the parts missed, for a fault of this pull.
pub fn reason(watch: Movement, pull: Pull, found: Fault) -> Text {
  unit = found.unit
  drop = chime.land(watch, pull, unit).drop
  match found.cause {
    :out_of_reach => {
      short = drop - chime.reach(watch, pull.slack)
      "The slide stops {degrees(short)}° short of the step, so the hammers stay locked."
    }
    :too_shallow => {
      short = chime.contact(watch, pull.slack, unit, found.due - 1) - drop
      "The rack stops {degrees(short)}° too soon for tooth {found.due} to pass its pallet."
    }
    :too_deep => {
      excess = drop - chime.contact(watch, pull.slack, unit, found.due)
      "The rack falls so far that tooth {found.due + 1} passes its pallet, by {degrees(excess)}°."
    }
    :wrong_step => wrong_step_reason(watch, pull, found)
  }
}

fn wrong_step_reason(watch: Movement, pull: Pull, found: Fault) -> Text {
  unit = found.unit
  step_due = unit.step_due(chime.time_shown(watch, pull))
  is_behind = 2 * (step_due - found.step).floor_mod(unit.steps) <= unit.steps
  whereabouts = if is_behind { "has yet to arrive" } else { "has gone by" }
  lead = watch.longest_fall() - watch.rack(unit).fall
  hurry = if lead > 0 { " It lands {lead} ms before the last rack." } else { "" }
  "It should be on {step_name(unit, step_due)}, which {whereabouts}.{hurry}"
}

fn contact_table(watch: Movement, pull: Pull) -> Text {
  var rows: List<List<Text>> = [["after", "hands", "gap", "contact"]]
  var last_blow: Int? = none
  for contact in timeline.contacts(watch, pull) {
    var gap = ""
    if contact.event is :hammer_strikes(blow) {
      if last_blow is some(before) {
        gap = "{chime.time_to_gather(watch, blow.gathered - before)} ms"
      }

      last_blow = blow.gathered
    }

    hands = time_text(time_at(pull.time + contact.elapsed))
    rows.push([seconds_text(contact.elapsed), hands, gap, event_text(contact.event)])
  }

  unicode.format_table(rows, [:right, :right, :right])
}

fn event_text(event: Event) -> Text {
  match event {
    :minute_turns => "the minute turns"
    :step_arrives(unit, step) => "{unit.name} cam brings up {step_name(unit, step)}"
    :rack_lands(unit, landing) =>
      "{unit.name} rack falls {degrees(landing.drop)}° onto {step_name(unit, landing.step)}"
    :hammer_strikes(blow) =>
      "{blow.hammer.name} hammer strikes, off {blow.unit.name} tooth {blow.tooth + 1}"
  }
}
