// The fast sweep, for when there's no grace and no surprise piece, so that each rack can be judged
// alone. Its replays are in rack_replay.stet.
//
// A rack can only land on a step between two contacts: when the step's edge reaches one end of the
// feeler's play, and when the next edge leaves the other. So this tries each step once, and jumps
// through those times from one count that's due to the next. The quarter and minute cams come round
// every hour, so one turn of each stands for all twelve.
part proofs/rack_sweep, proofs/rack_findings

import ./cam_play {
  a_rack_lands_where_it_can, an_aimed_rack_lands, can_be_on, can_land, landing_times,
  landings_length, landings_start, past, pull_for, some_aim, some_shift_is_aimed,
}
import ./chime { Pull }
import ./counts { Counts, can_reach, can_strike, gives, locked }
import ./dial { Time, hour, minute, twelve_hours }
import ./fault { Fault, Grace }
import ./findings { Finding, Sweep }
import ./movement { Movement, Unit }
import ./scene { can_be_faulty }
import ./spans { Span, Spans, covers }
import ./terms { blows_owed, cam_turn, is_within_play, stands_for, step_owed }

const whole_dial = Span { start: 0, end: twelve_hours }

// Whether no rack's fault depends on where another lands, so long as the hammers are let go.
pub fn are_racks_apart(watch: Movement, grace: Grace) -> Bool {
  grace == 0 and watch.cam(:quarter).surprise == 0 and watch.cam(:minute).surprise == 0
}

pub fn sweep(watch: Movement) -> Sweep {
  claim every unit: Unit { are_real(watch, unit, result.findings[Int(unit)]) }
  claim every unit: Unit {
    lists_suspects(watch, unit, unit.steps, result.findings[Int(unit)])
  }

  claim every time in 0..twelve_hours {
    result.is_wrong_at(time) == any unit: Unit { has_suspect(watch, unit, unit.steps, time) }
  }

  var swept = Sweep {
    wrong_once: Spans(twelve_hours, room: 16),
    wrong_hourly: Spans(hour, room: 64),
    findings: [[], [], []],
  }

  // The hour rack can be wrong at any time, and the others only if it can let the hammers go.
  released = times_released(watch)
  try_rack(edit swept, watch, :hour, [whole_dial])
  try_rack(edit swept, watch, :quarter, released.all)
  try_rack(edit swept, watch, :minute, released.all)
  swept
}

// When the slide can reach the hour cam, with the parts somewhere within their play.
fn times_released(watch: Movement) -> Spans {
  claim result.period == twelve_hours
  claim every time in 0..twelve_hours { covers(result.all, time) == lets_go(watch, 12, time) }

  var released = Spans(twelve_hours, room: 16)
  for step in 0..Unit.hour.steps {
    // It holds the landing times of the steps so far that are in reach.
    invariant every time in 0..twelve_hours {
      covers(released.all, time) == lets_go(watch, step, time)
    }

    if not can_reach(watch, step) { continue }
    (opens, length) = landing_times(watch, :hour, step)
    released.add_round(opens, length)
  }

  released
}

// `heard` is when this rack gets its turn.
fn try_rack(edit swept: Sweep, watch: Movement, unit: Unit, heard: [Span]) {
  proved require is_when_heard(watch, unit, heard), swept.findings[Int(unit)].is_empty()
  claim are_real(watch, unit, swept.findings[Int(unit)])
  claim lists_suspects(watch, unit, unit.steps, swept.findings[Int(unit)])
  claim every other in 0..3 {
    other == Int(unit) or swept.findings[other] == (old swept.findings)[other]
  }

  claim every time in 0..twelve_hours {
    swept.is_wrong_at(time)
      == ((old swept).is_wrong_at(time) or has_suspect(watch, unit, unit.steps, time))
  }

  // Play in the cam gives a fault on both sides of each edge, and wear may give a few more.
  swept.findings[Int(unit)].reserve_exact(2 * unit.steps + 8)

  for step in 0..unit.steps {
    // The steps so far have all their faults listed, and all their wrong times marked.
    invariant lists_suspects(watch, unit, step, swept.findings[Int(unit)])
    invariant every time in 0..twelve_hours {
      swept.is_wrong_at(time)
        == ((old swept).is_wrong_at(time) or has_suspect(watch, unit, step, time))
    }

    try_step(edit swept, watch, unit, step, heard)
  }
}

// Compares what the rack can strike on this step with what's due, whenever it can land there.
fn try_step(edit swept: Sweep, watch: Movement, unit: Unit, step: Int, heard: [Span]) {
  proved require 0 <= step < unit.steps
  proved require is_when_heard(watch, unit, heard), are_real(watch, unit, swept.findings[Int(unit)])
  claim are_real(watch, unit, swept.findings[Int(unit)])
  claim keeps((old swept.findings)[Int(unit)], swept.findings[Int(unit)])
  claim every other in 0..3 {
    other == Int(unit) or swept.findings[other] == (old swept.findings)[other]
  }

  claim every at in 0..twelve_hours {
    if is_suspect(watch, unit, step, at) and is_heard(watch, unit, at) {
      lists(watch, unit, step, at, swept.findings[Int(unit)])
    }
  }

  claim every at in 0..twelve_hours {
    swept.is_wrong_at(at) == ((old swept).is_wrong_at(at) or is_suspect(watch, unit, step, at))
  }

  period = unit.steps * unit.width
  (opens, open_for) = landing_times(watch, unit, step)
  possible = Counts(watch, unit, step)
  own_findings = swept.findings[Int(unit)].size

  var left = min(open_for, period)
  var time = opens.floor_mod(period)
  var next_due = unit.step_due(time), still_due = unit.width - time % unit.width
  prove period == cam_turn(unit) and opens == landings_start(watch, unit, step)
  spec whole = min(landings_length(watch, unit, step), cam_turn(unit))
  while left > 0 {
    invariant every at in 0..twelve_hours {
      if past(unit, opens, at) < whole - left
          and miscounts(watch, unit, step, blows_owed(unit, at))
          and is_heard(watch, unit, at) {
        lists(watch, unit, step, at, swept.findings[Int(unit)])
      }
    }

    invariant left == 0 or has_come_to(unit, opens, whole - left, time, next_due, still_due)
    invariant every at in 0..twelve_hours {
      swept.is_wrong_at(at)
        == ((old swept).is_wrong_at(at)
          or (past(unit, opens, at) < whole - left
            and miscounts(watch, unit, step, blows_owed(unit, at))))
    }

    spec done = whole - left
    proof a_stretch_leads_to_the_next(
      unit,
      opens,
      done,
      time,
      next_due,
      still_due,
      min(still_due, left),
    )
    (start, length, step_due) = (time, min(still_due, left), next_due)
    (left, still_due) = (left - length, unit.width)
    time = if start + length == period { 0 } else { start + length }
    next_due = if step_due + 1 == unit.steps { 0 } else { step_due + 1 }

    due = unit.blows_due(step_due)
    if possible.is_only(due) { continue }

    // This counts times when the hammers are locked too, as the hour rack is wrong then anyway.
    mark_wrong(edit swept, unit, start, length)

    (first, duration) = repeats_within(heard, start, length, period) else continue
    occasion = Occasion { unit, step, due, first, duration }
    prove is_in_stretch(unit, start, length, first)
    note_miscounts(edit swept.findings[Int(unit)], own_findings, watch, occasion, possible)
  }
}

// A rack can be on `step` when so many blows are due, from `first` and for `duration` in all.
data Occasion { unit: Unit, step: Int, due: Int, first: Int, duration: Int }

// Notes each wrong count that's possible. The findings from index `from` on are this step's.
inline fn note_miscounts(
  edit findings: List<Finding>,
  from: Int,
  watch: Movement,
  occasion: Occasion,
  possible: Counts,
) {
  proved require can_happen(watch, occasion),
    possible == Counts(watch, occasion.unit, occasion.step),
    are_real(watch, occasion.unit, findings),
    are_of_step(findings, from, occasion.step)
  claim are_real(watch, occasion.unit, findings) and are_of_step(findings, from, occasion.step)
  claim keeps(old findings, findings)
  claim lists(watch, occasion.unit, occasion.step, occasion.first, findings)

  Occasion { unit, step, due, first, duration } = occasion
  least = if possible.can_lock { locked } else { possible.fewest }
  for struck in least..possible.most + 1 {
    invariant are_real(watch, unit, findings) and are_of_step(findings, from, step)
    invariant every count in least..struck {
      if count != due and possible.has(count) { has_finding(unit, step, count, first, findings) }
    }

    if struck == due or not possible.has(struck) { continue }
    found = if struck == locked {
      Fault { unit, step, due, struck: 0, cause: :out_of_reach }
    } else {
      cause = fault.miscount_cause(unit.blows_due(step) == due, struck, due)
      Fault { unit, step, due, struck, cause }
    }

    note(edit findings, from, Finding(found, first, duration))
  }
}

inline fn mark_wrong(edit swept: Sweep, unit: Unit, start: Int, length: Int) {
  claim every time in 0..twelve_hours {
    swept.is_wrong_at(time)
      == ((old swept).is_wrong_at(time) or is_in_stretch(unit, start, length, time))
  }

  claim swept.findings == old swept.findings

  edit wrong = if unit == :hour { swept.wrong_once } else { swept.wrong_hourly }
  wrong.add(start, start + length)
}

// Of a stretch of time that comes round in every period, the first moment that's within these
// spans, and how many are.
fn repeats_within(spans: [Span], start: Int, length: Int, period: Int) -> (Int, Int)? {
  proved require period == hour or period == twelve_hours,
    0 <= start < start + length <= period,
    are_on_the_dial(spans)
  claim if result is some((moment, _)) {
    0 <= moment < twelve_hours
      and covers(spans, moment)
      and start <= moment % period < start + length
  }

  claim every time in 0..twelve_hours {
    if covers(spans, time) and start <= time % period < start + length {
      result is some((moment, _)) and moment <= time
    }
  }

  if spans == [whole_dial] { return (start, twelve_hours / period * length) }

  var first: Int? = none, total = 0
  for index, span in spans {
    invariant if first is some(moment) {
      0 <= moment < twelve_hours
        and covers(spans, moment)
        and start <= moment % period < start + length
    }

    invariant every time in 0..twelve_hours {
      if covers(spans[..index], time) and start <= time % period < start + length {
        first is some(moment) and moment <= time
      }
    }

    before = span.start / period * length + (span.start % period - start).clamp(0, length)
    through = span.end / period * length + (span.end % period - start).clamp(0, length)
    if through == before { continue }

    earliest = before / length * period + start + before % length
    first = min(first else earliest, earliest)
    total += through - before
  }

  (try first, total)
}

// Adds a finding, or adds its time to the same fault's among those from index `from` on.
fn note(edit findings: List<Finding>, from: Int, new: Finding) {
  require 0 <= from <= findings.size

  claim is_noted(old findings, findings, from, new)

  for index in from..findings.size {
    edit found = findings[index]
    if found.due == new.due and found.struck == new.struck and found.cause == new.cause {
      found.first = min(found.first, new.first)
      found.duration += new.duration
      return
    }
  }

  findings.push(new)
}
