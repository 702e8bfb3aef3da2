// Finds every moment in twelve hours at which a full pull can chime wrongly.
//
// Trying each second would miss a fault that lasts for less, as most faults of play do. But a rack
// can only land on a step between two contacts: when the step's edge reaches one end of the
// feeler's play, and when the next edge leaves the other. So the sweep tries each step once, and
// jumps through that window from one count that's due to the next. The quarter and minute cams come
// round every hour, so one turn of each stands for all twelve.
//
// That needs each rack to be judged alone. With a grace or a surprise piece they can't be, so the
// sweep then walks through the twelve hours, from each scene to the next (scene.stet).
//
// All times here are those shown when the racks land.
part proofs/sweep, proofs/findings, proofs/walk

import ./cam_play {
  a_rack_lands_where_it_can, an_aimed_rack_lands, can_be_on, can_land, landing_times,
  landings_length, landings_start, past, pull_for, some_aim, some_shift_is_aimed,
}
import ./chime { Pull }
import ./counts { Counts, can_reach, can_strike, gives, locked }
import ./dial { Time, hour, minute, twelve_hours }
import ./fault { Cause, Fault, Grace }
import ./movement { Movement, Unit }
import ./rack_replay
import ./scene { can_be_faulty, can_show, shows }
import ./scene_replay
import ./scene_sweep
import ./spans { Span, Spans, covers }
import ./terms { blows_owed, cam_turn, is_uncrowded, is_within_play, stands_for, step_owed }

// There can be thousands, so a finding holds only what's needed to make its fault and its example.
pub data Finding {
  unit: Unit,
  step: u8,
  due: u8,
  struck: u8,
  cause: Cause,
  first: i32,     // When it can first happen.
  duration: i32,  // For how many milliseconds of the twelve hours it can happen.
}

pub data Sweep {
  wrong_once: Spans,             // Within the twelve hours.
  wrong_hourly: Spans,           // Within every hour.
  findings: [List<Finding>; 3],  // For each rack.
}

// Whether the sweep says that a chime can be wrong when the racks land at this time.
pub spec fn Sweep.is_wrong_at(self, time: Int) -> Bool {
  covers(@wrong_once.all, time) or covers(@wrong_hourly.all, time % hour)
}

// Each rack's findings are its own, and each is a fault that really can happen.
pub spec fn Sweep.has_real_findings(self, watch: Movement, grace: Grace) -> Bool {
  every unit: Unit {
    every found in @findings[Int(unit)] { found.unit == unit and has_a_replay(watch, grace, found) }
  }
}

const whole_dial = Span { start: 0, end: twelve_hours }

pub fn sweep(watch: Movement, grace: Grace) -> Sweep {
  claim result.has_real_findings(watch, grace)

  if are_racks_apart(watch, grace) {
    sweep_each_rack(watch)
  } else {
    scene_sweep.sweep(watch, grace)
  }
}

// Whether no rack's fault depends on where another lands, so long as the hammers are let go.
pub fn are_racks_apart(watch: Movement, grace: Grace) -> Bool {
  grace == 0 and watch.cam(:quarter).surprise == 0 and watch.cam(:minute).surprise == 0
}

fn sweep_each_rack(watch: Movement) -> Sweep {
  claim every unit: Unit { are_real(watch, unit, result.findings[Int(unit)]) }
  claim every unit: Unit {
    lists_suspects(watch, unit, unit.steps, result.findings[Int(unit)])
  }

  claim every time in 0..twelve_hours {
    result.is_wrong_at(time) == any unit: Unit { has_suspect(watch, unit, unit.steps, time) }
  }

  var swept = Sweep {
    wrong_once: Spans(twelve_hours, room: 16),
    wrong_hourly: Spans(hour, room: 64),
    findings: [[], [], []],
  }

  // The hour rack can be wrong at any time, and the others only if it can let the hammers go.
  released = times_released(watch)
  swept.try_rack(watch, :hour, [whole_dial])
  swept.try_rack(watch, :quarter, released.all)
  swept.try_rack(watch, :minute, released.all)
  swept
}

// When the slide can reach the hour cam, with the parts somewhere within their play.
fn times_released(watch: Movement) -> Spans {
  claim result.period == twelve_hours
  claim every time in 0..twelve_hours { covers(result.all, time) == lets_go(watch, 12, time) }

  var released = Spans(twelve_hours, room: 16)
  for step in 0..Unit.hour.steps {
    // It holds the windows of the steps so far that are in reach.
    invariant every time in 0..twelve_hours {
      covers(released.all, time) == lets_go(watch, step, time)
    }

    if not can_reach(watch, step) { continue }
    (opens, length) = landing_times(watch, :hour, step)
    released.add_round(opens, length)
  }

  released
}

// `heard` is when this rack gets its turn.
fn Sweep.try_rack(edit self, watch: Movement, unit: Unit, heard: [Span]) {
  proved require is_when_heard(watch, unit, heard), @findings[Int(unit)].is_empty()
  claim are_real(watch, unit, @findings[Int(unit)])
  claim lists_suspects(watch, unit, unit.steps, @findings[Int(unit)])
  claim every other in 0..3 {
    other == Int(unit) or @findings[other] == (old @findings)[other]
  }

  claim every time in 0..twelve_hours {
    @is_wrong_at(time)
      == ((old self).is_wrong_at(time) or has_suspect(watch, unit, unit.steps, time))
  }

  // Play in the cam gives a fault on both sides of each edge, and wear may give a few more.
  @findings[Int(unit)].reserve_exact(2 * unit.steps + 8)

  for step in 0..unit.steps {
    // The steps so far have all their faults listed, and all their wrong times marked.
    invariant lists_suspects(watch, unit, step, @findings[Int(unit)])
    invariant every time in 0..twelve_hours {
      @is_wrong_at(time) == ((old self).is_wrong_at(time) or has_suspect(watch, unit, step, time))
    }

    @try_step(watch, unit, step, heard)
  }
}

// Compares what the rack can strike on this step with what's due, whenever it can land there.
fn Sweep.try_step(edit self, watch: Movement, unit: Unit, step: Int, heard: [Span]) {
  proved require 0 <= step < unit.steps
  proved require is_when_heard(watch, unit, heard), are_real(watch, unit, @findings[Int(unit)])
  claim are_real(watch, unit, @findings[Int(unit)])
  claim keeps((old @findings)[Int(unit)], @findings[Int(unit)])
  claim every other in 0..3 {
    other == Int(unit) or @findings[other] == (old @findings)[other]
  }

  claim every at in 0..twelve_hours {
    if is_suspect(watch, unit, step, at) and is_heard(watch, unit, at) {
      lists(watch, unit, step, at, @findings[Int(unit)])
    }
  }

  claim every at in 0..twelve_hours {
    @is_wrong_at(at) == ((old self).is_wrong_at(at) or is_suspect(watch, unit, step, at))
  }

  period = unit.steps * unit.width
  (opens, open_for) = landing_times(watch, unit, step)
  possible = Counts(watch, unit, step)
  own_findings = @findings[Int(unit)].size

  var left = min(open_for, period)
  var time = opens.floor_mod(period)
  var next_due = unit.step_due(time), still_due = unit.width - time % unit.width
  prove period == cam_turn(unit) and opens == landings_start(watch, unit, step)
  spec whole = min(landings_length(watch, unit, step), cam_turn(unit))
  while left > 0 {
    invariant every at in 0..twelve_hours {
      if past(unit, opens, at) < whole - left
          and miscounts(watch, unit, step, blows_owed(unit, at))
          and is_heard(watch, unit, at) {
        lists(watch, unit, step, at, @findings[Int(unit)])
      }
    }

    invariant left == 0 or is_walking(unit, opens, whole - left, time, next_due, still_due)
    invariant every at in 0..twelve_hours {
      @is_wrong_at(at)
        == ((old self).is_wrong_at(at)
          or (past(unit, opens, at) < whole - left
            and miscounts(watch, unit, step, blows_owed(unit, at))))
    }

    spec done = whole - left
    proof a_walk_goes_on(unit, opens, done, time, next_due, still_due, min(still_due, left))
    (start, length, step_due) = (time, min(still_due, left), next_due)
    (left, still_due) = (left - length, unit.width)
    time = if start + length == period { 0 } else { start + length }
    next_due = if step_due + 1 == unit.steps { 0 } else { step_due + 1 }

    due = unit.blows_due(step_due)
    if possible.is_only(due) { continue }

    // This counts times when the hammers are locked too, as the hour rack is wrong then anyway.
    @mark_wrong(unit, start, length)

    (first, duration) = repeats_within(heard, start, length, period) else continue
    occasion = Occasion { unit, step, due, first, duration }
    prove is_in_stretch(unit, start, length, first)
    note_miscounts(edit @findings[Int(unit)], own_findings, watch, occasion, possible)
  }
}

// A rack can be on `step` when so many blows are due, from `first` and for `duration` in all.
data Occasion { unit: Unit, step: Int, due: Int, first: Int, duration: Int }

// Notes each wrong count that's possible. The findings from index `from` on are this step's.
inline fn note_miscounts(
  edit findings: List<Finding>,
  from: Int,
  watch: Movement,
  occasion: Occasion,
  possible: Counts,
) {
  proved require can_happen(watch, occasion),
    possible == Counts(watch, occasion.unit, occasion.step),
    are_real(watch, occasion.unit, findings),
    are_of_step(findings, from, occasion.step)
  claim are_real(watch, occasion.unit, findings) and are_of_step(findings, from, occasion.step)
  claim keeps(old findings, findings)
  claim lists(watch, occasion.unit, occasion.step, occasion.first, findings)

  Occasion { unit, step, due, first, duration } = occasion
  least = if possible.can_lock { locked } else { possible.fewest }
  for struck in least..possible.most + 1 {
    invariant are_real(watch, unit, findings) and are_of_step(findings, from, step)
    invariant every count in least..struck {
      if count != due and possible.has(count) { has_finding(unit, step, count, first, findings) }
    }

    if struck == due or not possible.has(struck) { continue }
    found = if struck == locked {
      Fault { unit, step, due, struck: 0, cause: :out_of_reach }
    } else {
      cause = fault.miscount_cause(unit.blows_due(step) == due, struck, due)
      Fault { unit, step, due, struck, cause }
    }

    note(edit findings, from, Finding(found, first, duration))
  }
}

inline fn Sweep.mark_wrong(edit self, unit: Unit, start: Int, length: Int) {
  claim every time in 0..twelve_hours {
    @is_wrong_at(time) == ((old self).is_wrong_at(time) or is_in_stretch(unit, start, length, time))
  }

  claim @findings == old @findings

  edit wrong = if unit == :hour { @wrong_once } else { @wrong_hourly }
  wrong.add(start, start + length)
}

// Of a stretch of time that comes round in every period, the first moment that's within these
// spans, and how many are.
fn repeats_within(spans: [Span], start: Int, length: Int, period: Int) -> (Int, Int)? {
  proved require period == hour or period == twelve_hours,
    0 <= start < start + length <= period,
    are_on_the_dial(spans)
  claim if result is some((moment, _)) {
    0 <= moment < twelve_hours
      and covers(spans, moment)
      and start <= moment % period < start + length
  }

  claim every time in 0..twelve_hours {
    if covers(spans, time) and start <= time % period < start + length {
      result is some((moment, _)) and moment <= time
    }
  }

  if spans == [whole_dial] { return (start, twelve_hours / period * length) }

  var first: Int? = none, total = 0
  for index, span in spans {
    invariant if first is some(moment) {
      0 <= moment < twelve_hours
        and covers(spans, moment)
        and start <= moment % period < start + length
    }

    invariant every time in 0..twelve_hours {
      if covers(spans[..index], time) and start <= time % period < start + length {
        first is some(moment) and moment <= time
      }
    }

    before = span.start / period * length + (span.start % period - start).clamp(0, length)
    through = span.end / period * length + (span.end % period - start).clamp(0, length)
    if through == before { continue }

    earliest = before / length * period + start + before % length
    first = min(first else earliest, earliest)
    total += through - before
  }

  (try first, total)
}

// Adds a finding, or adds its time to the same fault's among those from index `from` on.
fn note(edit findings: List<Finding>, from: Int, new: Finding) {
  require 0 <= from <= findings.size

  claim is_noted(old findings, findings, from, new)

  for index in from..findings.size {
    edit found = findings[index]
    if found.due == new.due and found.struck == new.struck and found.cause == new.cause {
      found.first = min(found.first, new.first)
      found.duration += new.duration
      return
    }
  }

  findings.push(new)
}

pub fn Finding.new(found: Fault, first: Time, duration: Int) -> Finding {
  Fault { unit, step, due, struck, cause } = found
  Finding {
    unit,
    step: u8(step),
    due: u8(due),
    struck: u8(struck),
    cause,
    first: i32(first),
    duration: i32(duration),
  }
}

pub fn Finding.fault(self) -> Fault {
  Fault { unit: @unit, step: @step, due: @due, struck: @struck, cause: @cause }
}

// The first pull that has the fault.
pub fn Finding.example(self, watch: Movement, grace: Grace) -> Pull {
  claim if is_uncrowded(watch) and has_a_replay(watch, grace, self) {
    shows(watch, grace, result, @fault(), @first)
  }

  if are_racks_apart(watch, grace) { return rack_replay.example(watch, self) }
  scene_replay.example(watch, grace, @fault(), @first)
}

pub fn Sweep.has_findings(self) -> Bool { @findings.any(of_rack => not of_rack.is_empty()) }
