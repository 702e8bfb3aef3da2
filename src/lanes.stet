// Draws a chime's timeline, with a lane for each hammer.
import ./chime { Pull }
import ./dial { seconds_text }
import ./movement { Hammer, Movement, Unit }

const columns_per_row = 80
const columns_per_label = 20
const most_rows = 4

// A blow is a bar, and several in one column are a #. It's empty if nothing strikes.
pub fn draw(watch: Movement, pull: Pull) -> Text {
  blows = chime.blows(watch, pull).map(blow => {
    (blow.hammer, watch.longest_fall() + chime.time_to_gather(watch, blow.gathered))
  })

  (_, end) = blows.last() else return ""

  // A short chime is drawn to the same scale as a long one, so that they can be compared.
  all_teeth = Unit.all.sum(unit => watch.rack(unit).teeth[unit.teeth - 1])
  scale = scale_for(max(end, chime.time_to_gather(watch, all_teeth)))
  columns = end / scale + 1

  var out = ""
  for first in 0..columns by columns_per_row {
    last = min(first + columns_per_row, columns)
    for hammer in [Hammer.high, Hammer.low] {
      out.add(hammer.name.pad_end(6))
      for column in first..last {
        out.add(mark(blows.count(((by, time)) => by == hammer and time / scale == column)))
      }

      out.add("\n")
    }

    var ruler = " ".repeat(6)
    for column in first..last by columns_per_label {
      ruler.add(seconds_text(column * scale).replace(".000", "").pad_end(columns_per_label))
    }

    out.add("{ruler.trim_end()}\n")
  }

  out
}

table mark(blows: Int) -> Str {
  0    => "."
  1    => "|"
  else => "#"
}

// The fewest milliseconds to a column, of 1, 2, 5, 10 and so on, at which this much time fits.
fn scale_for(duration: Int) -> Int {
  var decade = 1
  loop {
    for factor in [1, 2, 5] {
      if duration / (factor * decade) < most_rows * columns_per_row { return factor * decade }
    }

    decade *= 10
  }
}
