// Measures the gaps between blows, in the middle of every minute and with every mix of slack.
//
// That's 58,320 chimes, but none has to be simulated. The angle of a gap is the sum of an early
// share, which the quarter rack and the low hammer set, and a late one, which the minute rack and
// the high hammer set. Each pair of parts has nine positions, so a gap's extremes are those of two
// short lists. The minutes only matter for which steps the racks land on together, and sets of them
// are kept as bits.
import ./chime { Pull, Slack }
import ./counts
import ./dial { minute, second }
import ./movement { Movement, Part, Unit }
import ./place { Kind, Place }

// A gap changes steadily with each part's slack, so it's longest and shortest with each at an end
// of its play or in the middle. The hour rack strikes first, so its slack changes no gap. It and
// the slide are only moved where they have to be, to let the hammers go.
const sides = [0, -1, 1]

// The sides of a rack and a hammer, as 3 * rack + hammer.
const positions = 9

data Mix { early: u8, late: u8 }

// A part is only moved after every mix without it, so that an example moves no part that it
// needn't.
const mixes: List<Mix> = mixes_in_order()

fn mixes_in_order() -> List<Mix> {
  var all: List<Mix> = [Mix { early: 0, late: 0 }]
  for (early, late) in [(3, 0), (0, 3), (1, 0), (0, 1)] {
    for at in 0..all.size {
      for side in 1..=2 {
        all.push(Mix {
          early: all[at].early + u8(side * early),
          late: all[at].late + u8(side * late),
        })
      }
    }
  }

  all
}

fn Mix.slack(self, watch: Movement) -> Slack {
  var slack = Slack {}
  slack.set(:quarter_rack, rack_shift(watch, :quarter_rack, @early))
  slack.set(:low_hammer, hammer_shift(watch, :low_hammer, @early))
  slack.set(:minute_rack, rack_shift(watch, :minute_rack, @late))
  slack.set(:high_hammer, hammer_shift(watch, :high_hammer, @late))
  slack
}

fn rack_shift(watch: Movement, part: Part, position: Int) -> Int {
  sides[position / 3] * watch.play(part)
}

fn hammer_shift(watch: Movement, part: Part, position: Int) -> Int {
  sides[position % 3] * watch.play(part)
}

// Minutes are counted from twelve o'clock, and this one stands for none.
const never_heard = 720

// A bit for each minute of the hour, and a word of them for each hour.
type Minutes = u64
type DialMinutes = [Minutes; 12]

// The first of the dial's minutes that's one of these minutes past the hour.
fn first_of(on_dial: DialMinutes, past_the_hour: Minutes) -> i32 {
  for hours, minutes in on_dial {
    both = minutes & past_the_hour
    if both != 0 { return i32(60 * hours + both.trailing_zeros()) }
  }

  never_heard
}

// Visits the minutes in whose middle the rack lands on this step, in one turn of its cam, by hours.
fn each_hour_on(watch: Movement, unit: Unit, step: Int, visit: fn(Int, Minutes)) {
  var first = (watch.arrival(unit, step) - minute / 2).ceil_div(minute)
  end = (watch.arrival(unit, step + 1) - minute / 2).ceil_div(minute)
  while first < end {
    count = min(end - first, 60 - first.floor_mod(60))
    visit(first.floor_div(60).floor_mod(12), ((u64(1) << count) - 1) << first.floor_mod(60))
    first += count
  }
}

// When each step is landed on, and how many teeth it passes.
pub type Rhythm {
  watch: read Movement,
  released: DialMinutes = [0; 12],
  with_hours: [DialMinutes; 3] = [[0; 12]; 3],  // When an hour strikes, by the low hammer's side.
  on_quarter_step: [Minutes; 4] = [0; 4],
  on_minute_step: [Minutes; 60] = [0; 60],

  // By step, and then for the quarters by the high hammer's side, and then by position.
  quarter_teeth: [[[u8; positions]; 3]; 4] = [[[0; positions]; 3]; 4],
  minute_teeth: [[u8; positions]; 60] = [[0; positions]; 60],

  // By a count of blows and a position, the first minute at which the rack strikes as many or more.
  first_hours: [[i16; positions]; 13] = [[never_heard; positions]; 13],
  first_minutes: [[i16; positions]; 15] = [[never_heard; positions]; 15],
}

pub fn Rhythm.new(watch: Movement) -> Rhythm {
  var rhythm = Rhythm { watch }
  rhythm.survey_hours()
  rhythm.survey_quarters()
  rhythm.survey_minutes()
  rhythm
}

fn Rhythm.teeth_passed(self, early: Int, late: Int, unit: Unit, step: Int) -> u8 {
  u8(
    chime.land_on(@watch, Mix { early: u8(early), late: u8(late) }.slack(@watch), unit, step).teeth
  )
}

fn Rhythm.survey_hours(edit self) {
  for step in 0..Unit.hour.steps {
    if not counts.can_reach(@watch, step) { continue }
    for low in 0..3 {
      var slack = Mix { early: u8(low), late: 0 }.slack(@watch)
      counts.reach_for(@watch, step, edit slack)
      teeth = chime.land_on(@watch, slack, :hour, step).teeth
      each_hour_on(@watch, :hour, step, (hours, minutes) => {
        @released[hours] |= minutes
        if teeth > 0 { @with_hours[low][hours] |= minutes }
        for early in low..positions by 3 {
          edit first = @first_hours[teeth][early]
          first = min(first, i16(60 * hours + minutes.trailing_zeros()))
        }
      })
    }
  }

  include_longer_runs(edit @first_hours)
}

fn Rhythm.survey_quarters(edit self) {
  for step in 0..Unit.quarter.steps {
    each_hour_on(@watch, :quarter, step, (_, minutes) => { @on_quarter_step[step] |= minutes })
    for high in 0..3 {
      for early in 0..positions {
        @quarter_teeth[step][high][early] = @teeth_passed(early, high, :quarter, step)
      }
    }
  }
}

// The rack is shallow and the pallet far, or the other way round.
const fewest_teeth = 3 * 1 + 2
const most_teeth = 3 * 2 + 1

fn Rhythm.survey_minutes(edit self) {
  for step in 0..Unit.minute.steps {
    each_hour_on(@watch, :minute, step, (_, minutes) => { @on_minute_step[step] |= minutes })
    heard = i16(first_of(@released, @on_minute_step[step]))
    fewest = @teeth_passed(0, fewest_teeth, :minute, step)
    is_steady = fewest == @teeth_passed(0, most_teeth, :minute, step)
    for late in 0..positions {
      teeth = if is_steady { fewest } else { @teeth_passed(0, late, :minute, step) }
      @minute_teeth[step][late] = teeth
      @first_minutes[teeth][late] = min(@first_minutes[teeth][late], heard)
    }
  }

  include_longer_runs(edit @first_minutes)
}

// Turns the first minutes with exactly each count of blows into the first with at least that many.
fn include_longer_runs(edit firsts: [[i16; positions]]) {
  for count in reverse 1..firsts.size {
    for at in 0..positions {
      firsts[count - 1][at] = min(firsts[count - 1][at], firsts[count][at])
    }
  }
}

// What a pair of parts in one position adds to a gap's angle, and to the first minute that has the
// gap. Only one of a gap's two shares gives the minute, but either can rule it out.
data Share { angle: i32 = 0, heard: i32 = 0 }

type Shares = [Share; positions]

const no_share: Shares = [Share {}; positions]

// Visits the shares of each way in which this place can have a gap.
fn Rhythm.each_way(self, place: Place, visit: fn(Shares, Shares)) {
  var early = no_share, late = no_share
  match place.kind {
    :between_hours => {
      @fill_run(:hour, place.index, @first_hours, edit early)
      visit(early, late)
    }
    :between_minutes => {
      @fill_run(:minute, place.index, @first_minutes, edit late)
      visit(early, late)
    }
    :hours_to_quarters | :within_quarter | :between_quarters => for high in 0..3 {
      // Both hammers move these gaps, so each side of the high one is a way of its own.
      for at in 0..positions {
        late[at].heard = if at % 3 == high { 0 } else { never_heard }
      }

      if place.kind.is_pause {
        @fill_pause_before_quarters(place.index, high, edit early)
      } else {
        @fill_quarter_run(place.index, high, edit early)
      }

      visit(early, late)
    }
    :quarters_to_minutes | :hours_to_minutes => for quarter in 0..Unit.quarter.steps {
      minutes = @on_quarter_step[quarter] & @on_minute_step[place.index]
      if minutes == 0 or not @fill_end_of_rack(place.kind, quarter, minutes, edit early) {
        continue
      }

      @fill_start_of_minutes(place.index, edit late)
      visit(early, late)
    }
  }
}

// One hammer strikes both blows, so its slack only decides whether the rack gets that far.
fn Rhythm.fill_run(self, unit: Unit, tooth: Int, firsts: [[i16; positions]], edit shares: Shares) {
  teeth = @watch.rack(unit).teeth
  angle = i32(teeth[tooth + 1] - teeth[tooth])
  for at in 0..positions { shares[at] = Share { angle, heard: firsts[tooth + 2][at] } }
}

fn Rhythm.fill_quarter_run(self, tooth: Int, high: Int, edit shares: Shares) {
  for early in 0..positions {
    var minutes: Minutes = 0
    for step, teeth in @quarter_teeth {
      if teeth[high][early] >= tooth + 2 { minutes |= @on_quarter_step[step] }
    }

    angle = @quarter_contact(tooth + 1, early, high) - @quarter_contact(tooth, early, high)
    shares[early] = Share { angle: i32(angle), heard: first_of(@released, minutes) }
  }
}

fn Rhythm.fill_pause_before_quarters(self, step: Int, high: Int, edit shares: Shares) {
  for early, teeth in @quarter_teeth[step][high] {
    shares[early] = if teeth == 0 {
      Share { heard: never_heard }
    } else {
      Share {
        angle: i32(@after_hours(step, early) - @quarter_contact(teeth - 1, early, high)),
        heard: first_of(@with_hours[early % 3], @on_quarter_step[step]),
      }
    }
  }
}

// From the last blow before the minutes until their rack is picked up. Returns false if no position
// gives this kind of pause. The first quarter tooth lifts the low hammer, so the high one has no
// say in whether there are quarters.
fn Rhythm.fill_end_of_rack(
  self,
  kind: Kind,
  quarter: Int,
  minutes: Minutes,
  edit shares: Shares,
) -> Bool {
  teeth = @quarter_teeth[quarter][0]
  if kind == :quarters_to_minutes {
    if teeth[most_teeth] == 0 { return false }
    heard = first_of(@released, minutes)
    for early in 0..positions {
      shares[early].angle = i32(@quarter_contact(0, early, 0))
      shares[early].heard = if teeth[early] > 0 { heard } else { never_heard }
    }
  } else {
    if teeth[fewest_teeth] > 0 { return false }
    for early in 0..positions {
      shares[early].angle = i32(@after_hours(quarter, early))
      shares[early].heard = if teeth[early] == 0 {
        first_of(@with_hours[early % 3], minutes)
      } else {
        never_heard
      }
    }
  }

  true
}

// From when the minute rack is picked up until its first blow.
fn Rhythm.fill_start_of_minutes(self, step: Int, edit shares: Shares) {
  depth = @watch.cam(:minute).steps[step].depth
  for late, teeth in @minute_teeth[step] {
    shares[late] = if teeth == 0 {
      Share { heard: never_heard }
    } else {
      drop = max(depth + rack_shift(@watch, :minute_rack, late), 0)
      contact = @watch.rack(:minute).teeth[teeth - 1] + hammer_shift(@watch, :high_hammer, late)
      Share { angle: i32(drop - contact) }
    }
  }
}

// From the last hour's blow until the quarter rack is back at rest from this step.
fn Rhythm.after_hours(self, step: Int, early: Int) -> Int {
  @watch.rack(:hour).teeth[0]
    + hammer_shift(@watch, :low_hammer, early)
    + max(@watch.cam(:quarter).steps[step].depth + rack_shift(@watch, :quarter_rack, early), 0)
}

fn Rhythm.quarter_contact(self, tooth: Int, early: Int, high: Int) -> Int {
  @watch.rack(:quarter).teeth[tooth] + match Unit.quarter.hammer(tooth) {
    :low => hammer_shift(@watch, :low_hammer, early)
    :high => hammer_shift(@watch, :high_hammer, high)
  }
}

// The chimes are numbered by mix, and then by minute.
data Sample { chime: Int = no_chime, angle: Int = 0 }

const no_chime = mixes.size * never_heard

// Moves the sample to this way's first chime with a wanted angle, if that's an earlier one.
fn Sample.move_up(edit self, early: Shares, late: Shares, is_wanted: fn(Int) -> Bool) {
  for index, mix in mixes {
    angle = Int(early[mix.early].angle) + late[mix.late].angle
    heard = Int(early[mix.early].heard) + late[mix.late].heard
    if is_wanted(angle) and heard < never_heard {
      number = index * never_heard + heard
      if number < @chime { self = Sample { chime: number, angle } }
      return
    }
  }
}

// A place's gap, in milliseconds. `first` is from the first chime that has it, which is one with no
// mix of slack if any such pull has the gap.
pub data Spread { first_chime: Int, first: Int, shortest: Int, longest: Int }

// It's none if no chime has a gap there.
pub fn Rhythm.spread(self, place: Place) -> Spread? {
  var first = Sample {}, least = Int.max_value(), most = Int.min_value()
  @each_way(place, (early, late) => {
    (early_least, early_most) = extremes(early) else return
    (late_least, late_most) = extremes(late) else return
    (least, most) = (min(least, early_least + late_least), max(most, early_most + late_most))
    first.move_up(early, late, _ => true)
  })

  if first.chime == no_chime { return none }
  Spread {
    first_chime: first.chime,
    first: chime.time_to_gather(@watch, first.angle),
    shortest: chime.time_to_gather(@watch, least),
    longest: chime.time_to_gather(@watch, most),
  }
}

fn extremes(shares: Shares) -> (Int, Int)? {
  var least = i32.max_value(), most = i32.min_value()
  for share in shares {
    if share.heard < never_heard {
      (least, most) = (min(least, share.angle), max(most, share.angle))
    }
  }

  if least <= most { (Int(least), Int(most)) } else { none }
}

// The first pull in which this place has a gap of this many milliseconds. There has to be one.
pub fn Rhythm.example(self, place: Place, length: Int) -> Pull {
  // These are the angles that round up to that time.
  above = ((length - 1) * @watch.speed).floor_div(second)
  most = (length * @watch.speed).floor_div(second)

  var first = Sample {}
  @each_way(place, (early, late) => first.move_up(early, late, angle => above < angle <= most))
  shown = first.chime % never_heard * minute + minute / 2
  var pull = Pull {
    time: dial.time_at(shown - @watch.longest_fall()),
    slack: mixes[first.chime / never_heard].slack(@watch),
  }

  counts.reach_for(@watch, chime.land(@watch, pull, :hour).step, edit pull.slack)
  pull
}
