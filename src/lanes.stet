// Draws a chime's timeline, with a lane for each hammer.
import ./chime { Blow }
import ./dial { second }
import ./figures { add_count, add_seconds, add_spaces }
import ./movement { Hammer, Movement, Unit }

const columns_per_row = 80
const columns_per_label = 20
const most_columns = 4 * columns_per_row
const margin = "      "

// A blow is a bar, and several in one column are a #. Nothing is drawn if nothing strikes.
pub fn draw(edit out: Text, watch: Movement, blows: [Blow]) {
  end = chime.time_of(watch, blows.last() else return)

  // A short chime is drawn to the same scale as a long one, so that they can be compared.
  all_teeth = Unit.all.sum(unit => watch.rack(unit).teeth[unit.teeth - 1])
  scale = scale_for(max(end, chime.time_to_gather(watch, all_teeth)))
  columns = end / scale + 1

  lanes = marks(watch, blows, scale)
  for first in 0..columns by columns_per_row {
    last = min(first + columns_per_row, columns)
    (high, low) = (lanes[Int(Hammer.high)][first..last], lanes[Int(Hammer.low)][first..last])
    out.add("high  {high.as_str()}\nlow   {low.as_str()}\n")

    ruler = out.size + margin.size
    for column in first..last by columns_per_label {
      add_spaces(edit out, ruler + column - first - out.size)
      add_label(edit out, column * scale)
    }

    out.push('\n')
  }
}

// A lane for each hammer, with `scale` milliseconds to a column.
inline fn marks(watch: Movement, blows: [Blow], scale: Int) -> [[Ascii; most_columns]; 2] {
  require scale > 0

  claim are_marked(watch, blows, scale, result)

  var lanes: [[Ascii; most_columns]; 2] = [['.'; most_columns]; 2]
  for index, blow in blows {
    invariant are_marked(watch, blows[..index], scale, lanes)

    edit mark = lanes[Int(blow.hammer)][chime.time_of(watch, blow) / scale]
    mark = if mark == '.' { '|' } else { '#' }
  }

  lanes
}

// Each column shows whether that hammer strikes in its time never, once or more often.
spec fn are_marked(
  watch: Movement,
  blows: [Blow],
  scale: Int,
  lanes: [[Ascii; most_columns]; 2],
) -> Bool {
  scale > 0 and every lane in 0..2 {
    every column in 0..most_columns {
      count =
        blows.count(blow => Int(blow.hammer) == lane and sounds_at(watch, blow) / scale == column)
      lanes[lane][column] == if count == 0 { '.' } else if count == 1 { '|' } else { '#' }
    }
  }
}

spec fn sounds_at(watch: Movement, blow: Blow) -> Int {
  watch.longest_fall() + (blow.gathered * 1000).ceil_div(watch.speed)
}

fn add_label(edit out: Text, ms: Int) {
  if ms % second != 0 { return add_seconds(edit out, ms) }
  add_count(edit out, ms / second)
  out.add(" s")
}

// The fewest milliseconds to a column, of 1, 2, 5, 10 and so on, at which this much time fits.
fn scale_for(duration: Int) -> Int {
  var decade = 1
  loop {
    for factor in [1, 2, 5] {
      if duration / (factor * decade) < most_columns { return factor * decade }
    }

    decade *= 10
  }
}
