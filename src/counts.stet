// What a rack can strike on one step of its cam, with its parts anywhere within their play, and
// where they have to sit for it to strike each of those counts.
import ./chime { Slack }
import ./movement { Movement, Unit }
import ./terms { are_in_turn, drop_onto, is_uncrowded, is_within_play, passes, slide_reaches }

// What the hour rack strikes if the slide can't reach the step. It's never the count that's due.
pub const locked = -1

// With this slack, a rack on this step strikes so many blows, or is `locked`.
pub spec fn gives(watch: Movement, slack: Slack, unit: Unit, step: Int, struck: Int) -> Bool {
  if unit == :hour and not slide_reaches(watch, slack, step) { return struck == locked }
  passes(watch, slack, unit, step, struck)
}

// `most` is below `fewest` if the rack is always locked.
pub data Counts { can_lock: Bool, fewest: Blows, most: Blows }

type Blows = Int where 0 <= it <= Unit.minute.teeth

// A deeper rack, or a nearer pallet, never passes fewer teeth, and they pass one at a time. So the
// counts are those at the two ends of the play, and every one between.
pub fn Counts.new(watch: Movement, unit: Unit, step: Int) -> Counts {
  require 0 <= step < unit.steps

  if unit == :hour and not can_reach(watch, step) {
    return Counts { can_lock: true, fewest: 1, most: 0 }
  }

  var deepest = Ends { deeper: 1 }.slack(watch, unit)
  can_lock = unit == :hour
    and watch.cam(unit).steps[step].depth + watch.play(:hour_rack)
      > watch.travel - watch.play(:slide)
  deepest.set(unit.rack_part(), deepest_shift(watch, unit, step))
  Counts {
    can_lock,
    fewest: chime.land_on(watch, Ends { deeper: -1 }.slack(watch, unit), unit, step).teeth,
    most: chime.land_on(watch, deepest, unit, step).teeth,
  }
}

pub fn Counts.has(self, struck: Int) -> Bool {
  if struck == locked { @can_lock } else { @fewest <= struck <= @most }
}

pub fn Counts.is_only(self, count: Int) -> Bool { not @can_lock and @fewest == count == @most }

pub spec fn can_strike(watch: Movement, unit: Unit, step: Int, struck: Int) -> Bool {
  0 <= step < unit.steps and Counts(watch, unit, step).has(struck)
}

pub proof fn no_count_is_left_out(
  watch: Movement,
  slack: Slack,
  unit: Unit,
  step: Int,
  struck: Int,
) {
  require is_within_play(watch, slack), 0 <= step < unit.steps

  claim if gives(watch, slack, unit, step, struck) { can_strike(watch, unit, step, struck) }
}

// If a step can strike anything but what's due, it does so at this end of the play.
pub spec fn miscounting_slack(watch: Movement, unit: Unit, step: Int, due: Int) -> Slack {
  shallowest = Ends { deeper: -1 }.slack(watch, unit)
  if not gives(watch, shallowest, unit, step, due) { return shallowest }
  Ends { deeper: 1, longer: -1 }.slack(watch, unit)
}

pub proof fn a_miscount_has_a_slack(watch: Movement, unit: Unit, step: Int, due: Int) {
  require 0 <= step < unit.steps, due >= 0, not Counts(watch, unit, step).is_only(due)

  spec slack = miscounting_slack(watch, unit, step, due)
  claim is_within_play(watch, slack) and not gives(watch, slack, unit, step, due)
}

// Whether the longest slide presses the shallowest hour rack onto this step.
pub fn can_reach(watch: Movement, step: Int) -> Bool {
  watch.cam(:hour).steps[step].depth - watch.play(:hour_rack) <= watch.travel + watch.play(:slide)
}

// Lengthens the slide, and then raises the hour rack, as far as they need to reach this step.
pub fn reach_for(watch: Movement, step: Int, edit slack: Slack) {
  require can_reach(watch, step)

  shortfall = max(watch.cam(:hour).steps[step].depth - watch.travel, 0)
  longer = min(shortfall, watch.play(:slide))
  slack.set(:slide, longer)
  slack.set(:hour_rack, longer - shortfall)
}

// How deep a rack can sit and still strike. The hour rack has to stay within the slide's reach.
fn deepest_shift(watch: Movement, unit: Unit, step: Int) -> Int {
  play = watch.play(unit.rack_part())
  if unit != :hour { return play }
  min(play, watch.travel + watch.play(:slide) - watch.cam(unit).steps[step].depth)
}

// Where the slide, this rack and its hammers can sit for it to strike one of its counts. They're in
// their places if that will do, and otherwise at the ends of their play if that will.
pub fn slack_to_strike(watch: Movement, unit: Unit, step: Int, struck: Int) -> Slack {
  require 0 <= step < unit.steps

  claim if is_uncrowded(watch) and can_strike(watch, unit, step, struck) {
    is_within_play(watch, result) and gives(watch, result, unit, step, struck)
  }

  for index, ends in ends_to_try {
    invariant every at in 0..index {
      not gives(watch, ends_to_try[at].slack(watch, unit), unit, step, struck)
    }

    slack = ends.slack(watch, unit)
    landing = chime.land_on(watch, slack, unit, step)
    is_locked = unit == :hour and chime.falls_short(watch, slack, step)
    if struck == if is_locked { locked } else { landing.teeth } { return slack }
  }

  // The count isn't `locked` or the fewest, so it has a last tooth that play can stop.
  prove not gives(watch, likeliest_to_lock.slack(watch, unit), unit, step, struck)
  prove not gives(watch, fewest_blows.slack(watch, unit), unit, step, struck)
  slack = slack_at_tooth(watch, unit, step, struck - 1)
  prove if is_uncrowded(watch) and can_strike(watch, unit, step, struck) {
    is_within_play(watch, slack) and are_in_turn(watch, slack, unit)
  }

  slack
}

// Brings a tooth just to its pallet, moving the rack first, and then the hammer and the slide.
fn slack_at_tooth(watch: Movement, unit: Unit, step: Int, tooth: Int) -> Slack {
  (depth, place) = (watch.cam(unit).steps[step].depth, watch.rack(unit).teeth[tooth])
  deeper = (place - depth).clamp(-watch.play(unit.rack_part()), deepest_shift(watch, unit, step))

  var slack = Slack {}
  slack.set(unit.rack_part(), deeper)
  slack.set(unit.hammer(tooth).part(), depth + deeper - place)
  if unit == :hour { slack.set(:slide, max(depth + deeper - watch.travel, 0)) }
  slack
}

// Which way the other two racks are pushed, while one keeps its count.
pub type Lean = deep | shallow

// Where the parts can sit for this rack to strike so many blows on its step, while the others
// strike as many as they then can, or as few. The racks share the hammers, so one's count limits
// another's. It's none if no slack gives that count with the hammers let go.
pub fn leaning_slack(
  watch: Movement,
  steps: [Int; 3],
  unit: Unit,
  struck: Int,
  lean: Lean,
) -> Slack? {
  require 0 <= steps[0] < 12, 0 <= steps[Int(unit)] < unit.steps, locked <= struck <= unit.teeth

  claim if result is some(slack) { is_within_play(watch, slack) }
  claim every other: Slack {
    if is_within_play(watch, other)
        and gives(watch, other, unit, steps[Int(unit)], struck)
        and (unit == :hour or can_reach(watch, steps[0])) {
      result is some(slack)
        and gives(watch, slack, unit, steps[Int(unit)], struck)
        and (struck == locked
          or (slide_reaches(watch, slack, steps[0])
            and leans_past(watch, steps, unit, other, slack, lean)))
    }
  }

  if struck == locked { return likeliest_to_lock.slack(watch, :hour) }
  if not can_reach(watch, steps[0]) { return none }

  (deepest, shallowest) = (deepest_slack(watch, steps[0]), shallowest_slack(watch))
  step = steps[Int(unit)]
  (least, most) =
    (chime.drop_on(watch, shallowest, unit, step), chime.drop_on(watch, deepest, unit, step))
  match lean {
    :deep => with_near_pallets(watch, deepest, unit, step, struck, least, most)
    :shallow => with_far_pallets(watch, shallowest, unit, step, struck, least, most)
  }
}

// The slack has the hammers, and the other racks if they get their turn, as far over as `other`
// does.
pub spec fn leans_past(
  watch: Movement,
  steps: [Int; 3],
  unit: Unit,
  other: Slack,
  slack: Slack,
  lean: Lean,
) -> Bool {
  (deeper, shallower) = if lean == :deep { (slack, other) } else { (other, slack) }
  deeper.of(:low_hammer) <= shallower.of(:low_hammer)
    and deeper.of(:high_hammer) <= shallower.of(:high_hammer)
    and (not slide_reaches(watch, other, steps[0]) or every rack: Unit {
      rack == unit
        or drop_onto(watch, deeper, rack, steps[Int(rack)])
          >= drop_onto(watch, shallower, rack, steps[Int(rack)])
    })
}

pub proof fn leaning_moves_the_counts(
  watch: Movement,
  steps: [Int; 3],
  unit: Unit,
  struck: Int,
  other: Slack,
  slack: Slack,
  lean: Lean,
) {
  require 0 <= steps[0] < 12 and 0 <= steps[1] < 4 and 0 <= steps[2] < 60,
    slide_reaches(watch, other, steps[0]),
    passes(watch, other, unit, steps[Int(unit)], struck),
    passes(watch, slack, unit, steps[Int(unit)], struck),
    leans_past(watch, steps, unit, other, slack, lean)

  claim every rack: Unit {
    (was, now) = (
      chime.land_on(watch, other, rack, steps[Int(rack)]).teeth,
      chime.land_on(watch, slack, rack, steps[Int(rack)]).teeth,
    )
    if lean == :deep { now >= was } else { now <= was }
  }
}

// Every rack strikes all that it can, with the hour rack on this step.
fn deepest_slack(watch: Movement, hour_step: Int) -> Slack {
  var slack = Slack {}
  slack.set(:slide, watch.play(:slide))
  slack.set(:hour_rack, deepest_shift(watch, :hour, hour_step))
  slack.set(:quarter_rack, watch.play(:quarter_rack))
  slack.set(:minute_rack, watch.play(:minute_rack))
  slack.set(:low_hammer, -watch.play(:low_hammer))
  slack.set(:high_hammer, -watch.play(:high_hammer))
  slack
}

fn shallowest_slack(watch: Movement) -> Slack {
  var slack = Slack {}
  slack.set(:slide, watch.play(:slide))
  slack.set(:hour_rack, -watch.play(:hour_rack))
  slack.set(:quarter_rack, -watch.play(:quarter_rack))
  slack.set(:minute_rack, -watch.play(:minute_rack))
  slack.set(:low_hammer, watch.play(:low_hammer))
  slack.set(:high_hammer, watch.play(:high_hammer))
  slack
}

// Drops the rack no further than its count needs, so the next tooth's pallet has least to give way.
fn with_near_pallets(
  watch: Movement,
  deepest: Slack,
  unit: Unit,
  step: Int,
  struck: Int,
  least: Int,
  most: Int,
) -> Slack? {
  var slack = deepest, drop = least
  for tooth in 0..struck { drop = max(drop, chime.contact(watch, deepest, unit, tooth)) }
  if drop > most { return none }
  slack.set(unit.rack_part(), drop - watch.cam(unit).steps[step].depth)
  if struck == unit.teeth { return slack }

  hammer = unit.hammer(struck).part()
  shift = max(deepest.of(hammer), drop - watch.rack(unit).teeth[struck] + 1)
  if shift > watch.play(hammer) { return none }
  slack.set(hammer, shift)
  slack
}

// Drops the rack as far as its count allows, so its teeth's pallets have least to come to meet
// them.
fn with_far_pallets(
  watch: Movement,
  shallowest: Slack,
  unit: Unit,
  step: Int,
  struck: Int,
  least: Int,
  most: Int,
) -> Slack? {
  var slack = shallowest, drop = most
  if struck < unit.teeth {
    drop = min(drop, chime.contact(watch, shallowest, unit, struck) - 1)
  }

  if drop < least { return none }
  slack.set(unit.rack_part(), drop - watch.cam(unit).steps[step].depth)
  for tooth in 0..struck {
    hammer = unit.hammer(tooth).part()
    shift = min(slack.of(hammer), drop - watch.rack(unit).teeth[tooth])
    if shift < -watch.play(hammer) { return none }
    slack.set(hammer, shift)
  }

  slack
}

// Which end of its play a rack is at, with its hammers at the other, and which end the slide is at.
data Ends { deeper: Side, longer: Side = 0 }

type Side = Int where -1 <= it <= 1

// The rack passes as few teeth as it can, and the slide has its best chance of reaching the step.
const fewest_blows = Ends { deeper: -1, longer: 1 }

// If any slack leaves the slide short of the step, this does.
const likeliest_to_lock = Ends { deeper: 1, longer: -1 }

// Those with less slack come first, so that an example needs as little as it can.
const ends_to_try: List<Ends> = [
  Ends { deeper: 0 },
  Ends { deeper: -1 },
  fewest_blows,
  Ends { deeper: -1, longer: -1 },
  Ends { deeper: 1 },
  Ends { deeper: 1, longer: 1 },
  likeliest_to_lock,
]

fn Ends.slack(self, watch: Movement, unit: Unit) -> Slack {
  claim is_within_play(watch, result)
  claim result.of(:slide) == @longer * watch.play(:slide)
  claim result.of(unit.rack_part()) == @deeper * watch.play(unit.rack_part())
  claim unit == :minute or result.of(:low_hammer) == -@deeper * watch.play(:low_hammer)
  claim unit == :hour or result.of(:high_hammer) == -@deeper * watch.play(:high_hammer)

  var slack = Slack {}
  slack.set(:slide, @longer * watch.play(:slide))
  slack.set(unit.rack_part(), @deeper * watch.play(unit.rack_part()))
  for hammer in [unit.hammer(0), unit.hammer(1)] {
    slack.set(hammer.part(), -@deeper * watch.play(hammer.part()))
  }

  slack
}
