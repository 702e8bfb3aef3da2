// Puts one pull into words: what struck, who's to blame, and every contact on the way.
import ./chime { Blow, Pull }
import ./dial { start_of_minute, time_at }
import ./fault { Fault, Grace }
import ./figures { add_counted, add_degrees, add_minute, add_seconds, add_spaces, add_time }
import ./lanes
import ./movement { Movement, Unit }
import ./terms
import ./timeline { Contact, Event }

// A slow chime has any number of contacts, so `drain` may take away what's been written so far.
pub fn add_report<E>(
  edit out: Text,
  watch: Movement,
  pull: Pull,
  grace: Grace,
  drain: fn(edit Text) fails E,
) {
  // The order of the blows rests on these.
  proved require terms.is_uncrowded(watch), terms.is_within_play(watch, pull.slack)

  claim before add_contact_table(_, _, _, listed, _) { listed == chime.blows(watch, pull) }
  claim before lanes.draw(_, _, drawn) { drawn == chime.blows(watch, pull) }
  claim if succeeds {
    add_contact_table.calls.size == Int(chime.is_released(watch, pull))
  }

  claim if succeeds { lanes.draw.calls.size == Int(chime.is_released(watch, pull)) }

  out.add("Pulled at ")
  add_time(edit out, pull.time)
  if pull.percent < 100 {
    return out.add(", {pull.percent}% of the way. The hammers stay locked, and nothing strikes.\n")
  }

  (faults, blows) = (fault.faults(watch, pull, grace), chime.blows(watch, pull))
  (shown, is_released) = (chime.time_shown(watch, pull), chime.is_released(watch, pull))
  if is_released {
    out.add(". The racks have landed at ")
    add_time(edit out, shown)
  }

  out.add(".\nIt strikes ")
  add_tally(edit out, watch, pull, blows)
  out.add(if faults.is_empty() { ", which is right for " } else { ", which is WRONG for " })
  judged = fault.minute_judged(watch, pull, grace)
  add_minute(edit out, judged)
  out.add(".\n")
  if judged != start_of_minute(shown) {
    out.add("The hands show ")
    add_minute(edit out, shown)
    out.add(", but ")
    add_minute(edit out, judged)
    out.add(" is within the grace.\n")
  }

  for found in faults {
    out.push('\n')
    add_blame(edit out, found)
    out.push('\n')
    add_reason(edit out, watch, pull, grace, found)
    out.push('\n')
  }

  if not is_released { return }
  out.push('\n')
  lanes.draw(edit out, watch, blows)
  out.push('\n')
  add_contact_table(edit out, watch, pull, blows, drain)
}

// Such as "3 hours, 1 quarter and 7 minutes".
pub fn add_tally(edit out: Text, watch: Movement, pull: Pull, blows: [Blow]) {
  if not chime.is_released(watch, pull) { return out.add("nothing") }

  for unit in Unit.all {
    out.add(["", ", ", " and "][Int(unit)])
    add_amount(edit out, unit, blows.count(blow => blow.unit == unit))
  }
}

fn add_amount(edit out: Text, unit: Unit, blows: Int) {
  if unit == :quarter and blows % 2 == 1 { return out.add("{blows / 2}.5 quarters") }
  add_counted(edit out, if unit == :quarter { blows / 2 } else { blows }, unit.name)
}

pub fn add_blame(edit out: Text, found: Fault) {
  unit = found.unit
  out.add(
    "The {unit.name} rack, on step {unit.number(found.step)} of the {unit.name} cam, strikes "
  )
  add_amount(edit out, unit, found.struck)
  out.add(" for ")
  add_amount(edit out, unit, found.due)
  out.push('.')
}

// Says by how much the parts missed, for a fault of this pull.
pub fn add_reason(edit out: Text, watch: Movement, pull: Pull, grace: Grace, found: Fault) {
  proved require fault.fault_of(watch, pull, grace, found.unit) == found

  unit = found.unit
  match found.cause {
    :out_of_reach => {
      out.add("The slide stops ")
      add_degrees(edit out, chime.land(watch, pull, unit).drop - chime.reach(watch, pull.slack))
      out.add("° short of the step, so the hammers stay locked.")
    }
    :too_shallow => {
      out.add("The rack stops ")
      add_degrees(edit out, -overshoot(watch, pull, unit, found.due - 1))
      out.add("° too soon for tooth {found.due} to pass its pallet.")
    }
    :too_deep => {
      out.add("The rack falls so far that tooth {found.due + 1} passes its pallet, by ")
      add_degrees(edit out, overshoot(watch, pull, unit, found.due))
      out.add("°.")
    }
    :wrong_step => add_wrong_step_reason(edit out, watch, pull, grace, found)
  }
}

// How far a tooth goes past its pallet.
fn overshoot(watch: Movement, pull: Pull, unit: Unit, tooth: Int) -> Int {
  chime.land(watch, pull, unit).drop - chime.contact(watch, pull.slack, unit, tooth)
}

fn add_wrong_step_reason(edit out: Text, watch: Movement, pull: Pull, grace: Grace, found: Fault) {
  unit = found.unit
  miss = fault.miss_of(watch, pull, grace, unit)
  out.add("It should be on step {unit.number(miss.step_due)}, ")
  out.add(match miss.whereabouts {
    :under_the_piece => "but lands on its surprise piece."
    :yet_to_arrive => "which has yet to arrive."
    :gone_by => "which has gone by."
  })

  lead = watch.longest_fall() - watch.rack(unit).fall
  if lead > 0 { out.add(" It lands {lead} ms before the last rack.") }
}

// Of the table's columns that line up on the right.
data Widths { after: Int, hands: Int, gap: Int }

// The contacts are run through once to size the columns, so that no row has to be kept.
fn add_contact_table<E>(
  edit out: Text,
  watch: Movement,
  pull: Pull,
  blows: [Blow],
  drain: fn(edit Text) fails E,
) {
  // The table's blows are just these, each once, in order and at its own time.
  claim before add_blow(_, blow) { blows.get(add_blow.calls.size) == blow }
  claim if succeeds and chime.is_released(watch, pull) { add_blow.calls.size == blows.size }
  claim before add_row(_, _, _, contact, _) {
    if contact.event is :hammer_strikes(blow) { contact.elapsed == chime.time_of(watch, blow) }
  }

  var widths = Widths { after: 0, hands: 0, gap: "gap".size }
  each_row(watch, pull, blows, (contact, gap) => {
    widths.after = max(widths.after, figures.seconds_size(contact.elapsed))
    widths.hands = max(widths.hands, figures.time_size(time_at(pull.time + contact.elapsed)))
    widths.gap = max(widths.gap, gap_size(gap))
  })

  for (title, width) in [("after", widths.after), ("hands", widths.hands), ("gap", widths.gap)] {
    add_spaces(edit out, width - title.size)
    out.add("{title}  ")
  }

  out.add("contact\n")
  each_row(watch, pull, blows, (contact, gap) => {
    add_row(edit out, widths, pull, contact, gap)
    drain(edit out)
  })
}

fn add_row(edit out: Text, widths: Widths, pull: Pull, contact: Contact, gap: Int?) {
  add_spaces(edit out, widths.after - figures.seconds_size(contact.elapsed))
  add_seconds(edit out, contact.elapsed)

  hands = time_at(pull.time + contact.elapsed)
  add_spaces(edit out, 2 + widths.hands - figures.time_size(hands))
  add_time(edit out, hands)

  add_spaces(edit out, 2 + widths.gap - gap_size(gap))
  if gap is some(ms) { out.add("{ms} ms") }
  add_event(edit out, contact.event)
}

// Visits each contact, with the time since the last blow if it's a blow that follows another.
fn each_row<E>(watch: Movement, pull: Pull, blows: [Blow], visit: fn(Contact, Int?) fails E) {
  var last_blow: Int? = none
  timeline.each_contact(watch, pull, blows, contact => {
    var gap: Int? = none
    if contact.event is :hammer_strikes(blow) {
      if last_blow is some(before) { gap = chime.time_to_gather(watch, blow.gathered - before) }
      last_blow = blow.gathered
    }

    visit(contact, gap)
  })
}

fn gap_size(gap: Int?) -> Int {
  if gap is some(ms) { figures.digit_count(ms) + " ms".size } else { 0 }
}

fn add_event(edit out: Text, event: Event) {
  match event {
    :minute_turns => out.add("  the minute turns\n")
    :step_arrives(unit, step) => out.add("  {unit.name} cam brings up step {unit.number(step)}\n")
    :rack_lands(unit, landing, is_on_its_piece) => {
      out.add("  {unit.name} rack falls ")
      add_degrees(edit out, landing.drop)
      out.add("° onto step {unit.number(landing.step)}")
      out.add(if is_on_its_piece { ", on its surprise piece\n" } else { "\n" })
    }
    :hammer_strikes(blow) => add_blow(edit out, blow)
  }
}

fn add_blow(edit out: Text, blow: Blow) {
  out.add("  {blow.hammer.name} hammer strikes, off {blow.unit.name} tooth {blow.tooth + 1}\n")
}
