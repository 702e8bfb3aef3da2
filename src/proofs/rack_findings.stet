// Why each of the sweep's findings is a real fault, and why no step at fault is without one.
part of rack_sweep

// Some slack lets the slide press the hour rack onto this step.
pub spec fn is_in_reach(watch: Movement, step: Int) -> Bool {
  watch.cams[0].steps.get(step) is some(cut)
    and cut.depth - watch.play(:hour_rack) <= watch.travel + watch.play(:slide)
}

// The hour rack can land on one of the first so many steps, and the slide can reach that step.
pub spec fn lets_go(watch: Movement, steps: Int, time: Int) -> Bool {
  any step in 0..steps {
    can_land(watch, :hour, step, time) and is_in_reach(watch, step)
  }
}

spec fn is_heard(watch: Movement, unit: Unit, time: Int) -> Bool {
  unit == :hour or lets_go(watch, 12, time)
}

spec fn are_on_the_dial(spans: [Span]) -> Bool {
  every span in spans { 0 <= span.start < span.end <= twelve_hours }
}

spec fn is_when_heard(watch: Movement, unit: Unit, spans: [Span]) -> Bool {
  are_on_the_dial(spans)
    and every time in 0..twelve_hours { covers(spans, time) == is_heard(watch, unit, time) }
}

// The rack can land on this step at this time, and get its turn.
spec fn can_be_heard_on(watch: Movement, unit: Unit, step: Int, time: Int) -> Bool {
  can_be_on(watch, unit, step, time) and is_heard(watch, unit, time)
}

spec fn can_happen(watch: Movement, occasion: Occasion) -> Bool {
  can_be_heard_on(watch, occasion.unit, occasion.step, occasion.first)
    and occasion.due == blows_owed(occasion.unit, occasion.first)
}

// The rack can strike what the finding says on its step, whatever the time.
spec fn has_its_count(watch: Movement, found: Finding) -> Bool {
  can_strike(watch, found.unit, found.step, found.fault().count())
    and if found.cause == :out_of_reach { found.struck == 0 } else { found.struck != found.due }
}

// At the finding's first moment, the rack can be on its step, with its count due and its cause.
spec fn has_its_moment(watch: Movement, found: Finding) -> Bool {
  is_on_its_step = stands_for(found.unit, found.step, found.first)
  can_be_heard_on(watch, found.unit, found.step, found.first)
    and found.due == blows_owed(found.unit, found.first)
    and (found.cause == :out_of_reach
      or found.cause == fault.miscount_cause(is_on_its_step, found.struck, found.due))
}

pub spec fn is_real(watch: Movement, found: Finding) -> Bool {
  has_its_count(watch, found) and has_its_moment(watch, found)
}

spec fn are_real(watch: Movement, unit: Unit, findings: [Finding]) -> Bool {
  every found in findings { found.unit == unit and is_real(watch, found) }
}

spec fn are_of_step(findings: [Finding], from: Int, step: Int) -> Bool {
  0 <= from <= findings.size and every index in from..findings.size { findings[index].step == step }
}

// The fault of striking this count on this step at this time is listed, from then or before.
spec fn has_finding(unit: Unit, step: Int, count: Int, time: Int, findings: [Finding]) -> Bool {
  due = blows_owed(unit, time)
  any found in findings {
    found.step == step
      and found.due == due
      and found.fault().count() == count
      and found.first <= time
      and (count == locked
        or found.cause == fault.miscount_cause(stands_for(unit, step, time), count, due))
  }
}

// So is that of each wrong count that the rack can strike there.
spec fn lists(watch: Movement, unit: Unit, step: Int, time: Int, findings: [Finding]) -> Bool {
  every count in locked..15 {
    if count != blows_owed(unit, time) and can_strike(watch, unit, step, count) {
      has_finding(unit, step, count, time, findings)
    }
  }
}

spec fn keeps(before: [Finding], after: [Finding]) -> Bool {
  before.size <= after.size and every index in 0..before.size {
    after[index].fault() == before[index].fault() and after[index].first <= before[index].first
  }
}

// Each of a cam's first so many steps has a finding for each miscount that can be heard.
spec fn lists_suspects(watch: Movement, unit: Unit, steps: Int, findings: [Finding]) -> Bool {
  every step in 0..steps {
    every time in 0..twelve_hours {
      if is_suspect(watch, unit, step, time) and is_heard(watch, unit, time) {
        lists(watch, unit, step, time, findings)
      }
    }
  }
}

// `after` is `before`, with the time of a finding of the same fault added to it.
spec fn is_merged(before: Finding, new: Finding, after: Finding) -> Bool {
  before.due == new.due
    and before.struck == new.struck
    and before.cause == new.cause
    and after == Finding { ..before, first: min(before.first, new.first), duration: after.duration }
}

spec fn is_noted(before: [Finding], after: [Finding], from: Int, new: Finding) -> Bool {
  after == before + [new]
    or (0 <= from and after.size == before.size and any index in from..before.size {
      is_merged(before[index], new, after[index])
        and every other in 0..before.size { other == index or after[other] == before[other] }
    })
}
