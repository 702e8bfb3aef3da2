// Adds up a sweep's wrong times, for the report's map and totals.
import ./dial { hour, minute, second, twelve_hours }
import ./findings { Sweep }

// How much of the twelve hours can chime wrongly.
pub data Extent {
  seconds: Int = 0,  // How many of the dial's seconds have a wrong moment in them.
  time: Int = 0,     // In milliseconds.
  by_minute: [u16; twelve_hours / minute] = [0; twelve_hours / minute],
}

pub fn Extent.new(swept: Sweep) -> Extent {
  var extent = Extent {}, counted_to: u32 = 0
  each_wrong_span(swept, (start, end) => {
    (first, last) = (u32(start), u32(end - 1))
    extent.time += end - start
    extent.seconds += last / second + 1 - max(first / second, counted_to)
    counted_to = last / second + 1

    var index = first / minute, from = first
    while index < last / minute {
      extent.by_minute[index] += u16((index + 1) * minute - from)
      (index, from) = (index + 1, (index + 1) * minute)
    }

    extent.by_minute[index] += u16(last + 1 - from)
  })

  extent
}

// Visits the start and end of each span in which a chime can be wrong, in order.
pub fn each_wrong_span(swept: Sweep, visit: fn(Int, Int)) {
  (once, hourly) = (swept.wrong_once.all[..], swept.wrong_hourly.all[..])
  var start = 0, end = 0, next_once = 0, next_hourly = 0
  var hour_start = if hourly.is_empty() { twelve_hours } else { 0 }
  while hour_start < twelve_hours or next_once < once.size {
    var from = twelve_hours, to = twelve_hours
    if hour_start < twelve_hours {
      (from, to) = (hour_start + hourly[next_hourly].start, hour_start + hourly[next_hourly].end)
    }

    if next_once < once.size and once[next_once].start < from {
      (from, to) = (once[next_once].start, once[next_once].end)
      next_once += 1
    } else {
      next_hourly += 1
      if next_hourly == hourly.size { (next_hourly, hour_start) = (0, hour_start + hour) }
    }

    if from > end {
      if end > start { visit(start, end) }
      start = from
    }

    end = max(end, to)
  }

  if end > start { visit(start, end) }
}
