// A repeater's parts, as the watchmaker measured them.
import ./angle { Angle, Shift }
import ./dial { Time, hour, minute }

pub type Hammer = low | high

// Each unit of time has a cam that encodes it, and a rack that feels the cam. They're listed in the
// order in which they strike.
//
// `width` is how far the cannon pinion turns while one step is under the rack's feeler, and
// `origin` is where the first step starts. The hour cam sits on a star wheel, which the pinion
// flicks on by a step in each turn, and its steps are numbered from one o'clock. The minute cam has
// four arms of 15 steps. The quarter rack has two teeth for each quarter, one for each hammer.
pub table Unit | steps: Int | width: Int  | origin: Int | first_number: Int | teeth: Int {
  hour         | 12         | hour        | hour        | 1                 | 12
  quarter      | 4          | 15 * minute | 0           | 0                 | 6
  minute       | 60         | minute      | 0           | 0                 | 14
}

// An arm of the minute cam has a step for each minute of a quarter.
pub const arm_steps = 15

// The index of the step that stands for this time.
pub fn Unit.step_due(self, time: Time) -> Int {
  claim 0 <= result < @steps

  (time - @origin).floor_div(@width).floor_mod(@steps)
}

// Steps go by the numbers that the watchmaker knows them by.
pub fn Unit.number(self, step: Int) -> Int { step + @first_number }

// The index of the step for the whole hour, or quarter, that's nearest this time. Of two, the
// later.
pub fn Unit.step_nearest(self, time: Time) -> Int { @step_due(dial.time_at(time + @width / 2)) }

// Whether this step starts the count again, once the cam above has turned.
pub fn Unit.is_zero_step(self, step: Int) -> Bool {
  match self {
    :hour => false
    :quarter => step == 0
    :minute => step % arm_steps == 0
  }
}

// Whether this cam's surprise piece is out, if the rack above lands on that step at this time
// shown.
pub fn Unit.is_piece_out(self, above: Int?, shown: Time) -> Bool {
  match self {
    :hour => false
    :quarter => above == Unit.hour.step_nearest(shown)
    :minute => above == Unit.quarter.step_nearest(shown)
  }
}

// How many blows this step should give.
pub fn Unit.blows_due(self, step: Int) -> Int {
  require 0 <= step < @steps

  match self {
    :hour => step + 1
    :quarter => 2 * step
    :minute => step % arm_steps
  }
}

// How many blows this rack should give at this time.
pub fn Unit.blows_at(self, time: Time) -> Int { @blows_due(@step_due(time)) }

// The hammer that a tooth lifts. A rack meets its teeth last to first, so a quarter is high, low.
pub fn Unit.hammer(self, tooth: Int) -> Hammer {
  match self {
    :hour => :low
    :quarter => if tooth % 2 == 0 { :low } else { :high }
    :minute => :high
  }
}

pub data Step {
  depth: Angle,  // How far the rack falls onto it.
  edge: Shift,   // How late it arrives, as an angle of the cannon pinion.
}

pub data Cam {
  unit: Unit,
  steps: List<Step>,
  offset: Shift,        // How late the whole cam is pinned.
  surprise: Angle = 0,  // How much sooner its surprise piece can bring in a zero step.
}
  where steps.size == unit.steps,
    every step in steps { is_within_half_a_step(unit, step.edge) },
    is_within_half_a_step(unit, surprise),
    unit != :hour or surprise == 0

// This keeps the steps in order, and leaves each of them some width.
pub fn is_within_half_a_step(unit: Unit, edge: Shift) -> Bool { 2 * edge.abs() < unit.width }

// Which step is under the feeler when the pinion is at this angle.
pub fn Cam.step_at(self, pinion: Int) -> Int {
  claim 0 <= result < @unit.steps

  @edges_passed(pinion).floor_mod(@unit.steps)
}

// The pinion's angle when the next edge reaches the feeler.
pub fn Cam.next_edge(self, pinion: Int) -> Int {
  claim result > pinion

  @edge_at(@edges_passed(pinion) + 1)
}

// Edges are counted on through every turn of the cam, and edge 0 starts the first step.
pub fn Cam.edge_at(self, count: Int) -> Int {
  @unit.origin + @offset + count * @unit.width + @steps[count.floor_mod(@unit.steps)].edge
}

// How long before this edge the surprise piece starts, if it's out. It hides no more than one step.
pub fn Cam.piece_before(self, count: Int) -> Int {
  if @surprise == 0 or not @unit.is_zero_step(count.floor_mod(@unit.steps)) { return 0 }
  min(@surprise, @edge_at(count) - @edge_at(count - 1))
}

// Which step a rack lands on when the pinion is at this angle, with the surprise piece out or not.
pub fn Cam.step_felt(self, pinion: Int, is_out: Bool) -> Int {
  claim 0 <= result < @unit.steps

  next = @edges_passed(pinion) + 1
  is_on_piece = is_out and @edge_at(next) - pinion <= @piece_before(next)
  (if is_on_piece { next } else { next - 1 }).floor_mod(@unit.steps)
}

// No edge is half a step out, so only the nearest one has to be looked at.
pub fn Cam.edges_passed(self, pinion: Int) -> Int {
  claim @edge_at(result) <= pinion < @edge_at(result + 1)

  nearest = (pinion - @unit.origin - @offset + @unit.width / 2).floor_div(@unit.width)
  if pinion >= @edge_at(nearest) { nearest } else { nearest - 1 }
}

// Milliseconds.
pub type Fall = Int where 0 <= it <= hour

pub data Rack {
  teeth: List<Angle>,  // How far the rack has to fall for each tooth to pass its hammer's pallet.
  fall: Fall,          // How long after the pull it lands.
}

// Every part that has play.
pub table Part | label: Str {
  slide        | "slide"
  hour_cam     | "hour-cam"
  hour_rack    | "hour-rack"
  quarter_cam  | "quarter-cam"
  quarter_rack | "quarter-rack"
  minute_cam   | "minute-cam"
  minute_rack  | "minute-rack"
  low_hammer   | "low-hammer"
  high_hammer  | "high-hammer"
}

pub table Unit.cam_part(self) -> Part {
  :hour    => :hour_cam
  :quarter => :quarter_cam
  :minute  => :minute_cam
}

pub table Unit.rack_part(self) -> Part {
  :hour    => :hour_rack
  :quarter => :quarter_rack
  :minute  => :minute_rack
}

pub table Hammer.part(self) -> Part {
  :low  => :low_hammer
  :high => :high_hammer
}

pub const part_count = 9

// Ticks a second.
pub type Speed = Angle where it > 0

pub data Movement {
  cams: [Cam; 3],
  racks: [Rack; 3],
  plays: [Angle; part_count],  // How far each part can sit to either side of its place.
  travel: Angle,               // How far the slide can drive the hour rack.
  speed: Speed,                // How fast the governor lets the racks be gathered.
}
  where cams[0].unit == :hour and cams[1].unit == :quarter and cams[2].unit == :minute,
    racks[0].teeth.size == 12 and racks[1].teeth.size == 6 and racks[2].teeth.size == 14

pub fn Movement.cam(self, unit: Unit) -> read Cam { @cams[Int(unit)] }
pub fn Movement.rack(self, unit: Unit) -> read Rack { @racks[Int(unit)] }
pub fn Movement.play(self, part: Part) -> Angle { @plays[Int(part)] }

// How long after the pull the last rack lands.
pub fn Movement.longest_fall(self) -> Fall {
  max(@rack(:hour).fall, max(@rack(:quarter).fall, @rack(:minute).fall))
}

// The time shown when the racks land, if this unit's rack lands just as this edge arrives.
pub fn Movement.arrival(self, unit: Unit, count: Int) -> Int {
  @cam(unit).edge_at(count) + @longest_fall() - @rack(unit).fall
}
