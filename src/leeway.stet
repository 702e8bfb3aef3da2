// How far a search may move each part, and when that lets the racks land on their steps together.
//
// All times here are those shown when the racks land.
part proofs/leeway

import ./angle { Shift }
import ./chime { Pull, Slack }
import ./dial { Time, hour, minute, twelve_hours }
import ./movement { Movement, Part, Unit }
import ./proofs/cams
import ./terms

// Each part may sit anywhere from its least shift to its most.
pub data Leeway { least: Slack, most: Slack }

// All of every part's play.
pub fn Leeway.new(watch: Movement) -> Leeway {
  claim result.is_all_of(watch)

  var leeway = Leeway { least: Slack {}, most: Slack {} }
  for part in Part.all {
    leeway.least.set(part, -watch.play(part))
    leeway.most.set(part, watch.play(part))
  }

  leeway
}

pub fn Leeway.hold(edit self, part: Part, shift: Shift) {
  @least.set(part, shift)
  @most.set(part, shift)
}

// The step that each rack lands on, or none where that doesn't matter.
pub type Steps = [Int?; 3]

// When a rack can land on a step. That comes round with its cam.
pub data Window { unit: Unit, opens: Int, length: Int }

// When each step arrives with its cam in its place, and when the first comes round again, first
// with the surprise piece in and then with it out. A search asks thousands of times, so they're
// only worked out once.
pub type Timetable { arrivals: [[[i32; 61]; 2]; 3] }

pub fn Timetable.new(watch: Movement) -> Timetable {
  claim result.is_of(watch)

  Timetable {
    arrivals: [
      arrivals_of(watch, :hour),
      arrivals_of(watch, :quarter),
      arrivals_of(watch, :minute),
    ],
  }
}

fn arrivals_of(watch: Movement, unit: Unit) -> [[i32; 61]; 2] {
  claim every step in 0..unit.steps + 1 {
    result[0][step] == arrival(watch, unit, false, step)
      and result[1][step] == arrival(watch, unit, true, step)
  }

  var tucked: [i32; 61] = [0; 61], out: [i32; 61] = [0; 61]
  for step in 0..unit.steps + 1 {
    tucked[step] = i32(watch.arrival(unit, step))
    out[step] = i32(tucked[step] - watch.cam(unit).piece_before(step))
  }

  [tucked, out]
}

// If no step is given, any will do. A step that its piece hides never opens, whatever the play.
pub inline fn Timetable.window(
  self,
  leeway: Leeway,
  unit: Unit,
  step: Int?,
  is_out: Bool = false,
) -> Window {
  count = step else return Window { unit, opens: 0, length: twelve_hours }
  arrivals = @arrivals[Int(unit)][Int(is_out)]
  opens = arrivals[count] + leeway.least.of(unit.cam_part())
  closes = arrivals[count + 1] + leeway.most.of(unit.cam_part())
  Window {
    unit,
    opens,
    length: if arrivals[count] == arrivals[count + 1] { 0 } else { closes - opens },
  }
}

// The next time at which another hour or another quarter may be the nearest.
pub fn next_half_quarter(time: Time) -> Int {
  claim time < result <= twelve_hours
  claim every later in time..result {
    Unit.hour.step_nearest(later) == Unit.hour.step_nearest(time)
      and Unit.quarter.step_nearest(later) == Unit.quarter.step_nearest(time)
  }

  half = Unit.quarter.width / 2
  time - time % half + half
}

// How long before this time the window last opened.
fn Window.age(self, time: Int) -> Int {
  if @unit == :hour {
    (time - @opens).floor_mod(twelve_hours)
  } else {
    (time - @opens).floor_mod(hour)
  }
}

// How long it is from this time until the window is open.
pub fn Window.wait(self, time: Int) -> Int {
  claim result >= 0 and (result == 0) == @is_open(time)
  claim every later in time..time + result { not @is_open(later) }

  if @age(time) < @length {
    0
  } else {
    (if @unit == :hour { twelve_hours } else { hour }) - @age(time)
  }
}

// The next time at which the window may open or close.
pub fn Window.next_change(self, time: Int) -> Int {
  claim result > time
  claim every later in time..result { @is_open(later) == @is_open(time) }

  time + if @age(time) < @length { @length - @age(time) } else { @wait(time) }
}

// A shift of the cam that puts the window's step under the feeler, at a time when it's open.
pub fn Leeway.cam_shift(self, window: Window, time: Time) -> Shift {
  part = window.unit.cam_part()
  min(@least.of(part) + window.age(time), @most.of(part))
}

// Sets the cams so that the racks land on these steps, at a time when their windows are open. A
// step that isn't given doesn't matter, and doesn't put a piece out.
pub fn Timetable.aimed_pull(
  self,
  watch: Movement,
  leeway: Leeway,
  steps: Steps,
  shown: Time,
  others: Slack,
) -> Pull {
  chances = @chances(leeway, steps)
  var slack = others
  slack.set(:hour_cam, leeway.cam_shift(chances[0].window_at(shown), shown))
  slack.set(:quarter_cam, leeway.cam_shift(chances[1].window_at(shown), shown))
  slack.set(:minute_cam, leeway.cam_shift(chances[2].window_at(shown), shown))
  Pull { time: dial.time_at(shown - watch.longest_fall()), slack }
}

// Whether these steps of the quarter and minute cams may come up together, with any pieces out.
pub inline fn Timetable.may_meet(self, leeway: Leeway, quarters: Int?, minutes: Int?) -> Bool {
  @widest(leeway, :quarter, quarters).meets(@widest(leeway, :minute, minutes))
}

// A piece only makes steps arrive sooner, so this window takes in both of a step's own.
inline fn Timetable.widest(self, leeway: Leeway, unit: Unit, step: Int?) -> Window {
  count = step else return Window { unit, opens: 0, length: twelve_hours }
  opens = @arrivals[Int(unit)][1][count] + leeway.least.of(unit.cam_part())
  closes = @arrivals[Int(unit)][0][count + 1] + leeway.most.of(unit.cam_part())
  Window { unit, opens, length: closes - opens }
}

// Of two windows that come round every hour, one has to be open as the other opens.
fn Window.meets(self, other: Window) -> Bool {
  claim every time: Int {
    if @unit != :hour and other.unit != :hour and @is_open(time) and other.is_open(time) { result }
  }

  @wait(other.opens) == 0 or other.wait(@opens) == 0
}

// When a rack can land on a step, if the rack above lands on `above`. That puts the surprise piece
// out for part of the time, and so the step has two windows.
pub data Chance { tucked: Window, out: Window, above: Int? }

pub inline fn Timetable.chances(self, leeway: Leeway, steps: Steps) -> [Chance; 3] {
  [
    @chance(leeway, :hour, steps[0], none),
    @chance(leeway, :quarter, steps[1], steps[0]),
    @chance(leeway, :minute, steps[2], steps[1]),
  ]
}

inline fn Timetable.chance(self, leeway: Leeway, unit: Unit, step: Int?, above: Int?) -> Chance {
  Chance {
    tucked: @window(leeway, unit, step, false),
    out: @window(leeway, unit, step, true),
    above,
  }
}

fn Chance.window_at(self, time: Time) -> Window {
  if @tucked.unit.is_piece_out(@above, time) { @out } else { @tucked }
}

// How long from this time the rack surely can't land there, which is 0 just if it can.
inline fn Chance.wait(self, time: Time) -> Int {
  claim result >= 0 and (result == 0) == @window_at(time).is_open(time)
  claim every later in time..min(time + result, twelve_hours) {
    not @window_at(later).is_open(later)
  }

  if @tucked == @out { return @tucked.wait(time) }
  min(@window_at(time).wait(time), next_half_quarter(time) - time)
}

// A replay lands in the middle of a minute if it can, since that's the easiest to repeat.
pub data Moment { is_off_middle: Bool, time: Time }

Moment is Ordered

// The first middle of a minute at which all the racks can land, or failing that, the first time.
pub fn best_moment(chances: [Chance; 3]) -> Moment? {
  claim if result is some(moment) { are_open(chances, moment.time) }
  claim result is not none or every time in 0..twelve_hours { not are_open(chances, time) }

  first = try first_moment(chances)
  middle = first_open(chances, in_middle: true)
  Moment { is_off_middle: middle is none, time: middle else first }
}

pub fn first_moment(chances: [Chance; 3]) -> Time? { first_open(chances, in_middle: false) }

inline fn first_open(chances: [Chance; 3], in_middle: Bool) -> Time? {
  claim if result is some(found) { are_open(chances, found) }
  claim in_middle
    or result is not none
    or every time in 0..twelve_hours { not are_open(chances, time) }

  var time = 0
  loop {
    invariant time >= 0 and (in_middle or every before in 0..time { not are_open(chances, before) })

    if in_middle { time += (minute / 2 - time).floor_mod(minute) }
    if time >= twelve_hours { return none }
    wait = max(chances[0].wait(time), max(chances[1].wait(time), chances[2].wait(time)))
    if wait == 0 { return time }
    time += wait
  }
}
