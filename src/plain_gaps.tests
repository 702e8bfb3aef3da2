// The plain list of uneven gaps, for the tests to compare with.
import ./chime { Pull, Slack }
import ./movement { Movement, Part }
import ./place { Kind, Place }
import ./plain_rhythm { Sample, Spread, angles_in, effort_of, spreads_of }
import ./rhythm { Rhythm }
import ./dial

pub data Uneven {
  place: Place,
  length: Int,    // In milliseconds, at its furthest from the standard.
  standard: Int,  // The median length of its kind, or in a pair, the other place's own length.
  is_paired: Bool,
  example: Pull,
}

// The places whose gap can be more than `tolerance` milliseconds from its standard, worst first.
pub fn uneven_gaps(watch: Movement, tolerance: Size) -> List<Uneven> {
  var steady = watch
  for part in timing_parts { steady.plays[Int(part)] = 0 }
  (spreads, steady_spreads) = (spreads_of(watch), spreads_of(steady))
  in_order = as_first_heard(watch, spreads)

  var uneven = List<Uneven>()
  for kind in Kind.all {
    places = in_order.filter(place => place.kind == kind)
    lengths = places.map(place => (steady_spreads.get(place) else spreads[place]).shortest.length)
    is_paired = places.size == 2
    var judged = List<Uneven>()
    for at, place in places {
      standard = if is_paired { lengths[1 - at] } else { lengths.sorted()[(places.size - 1) / 2] }
      (shortest, longest) = (spreads[place].shortest, spreads[place].longest)
      is_longer = (longest.length - standard).abs() >= (shortest.length - standard).abs()
      worst = if is_longer { longest } else { shortest }
      example = checked_example(watch, place, worst)
      judged.push(Uneven { place, length: worst.length, standard, is_paired, example })
    }

    too_far = judged.filter(gap => (gap.length - gap.standard).abs() > tolerance)
    uneven.append(if is_paired and not too_far.is_empty() { judged } else { too_far })
  }

  uneven.sorted_by(gap => -(gap.length - gap.standard).abs())
}

// Where several slacks would do, any is fine. So this takes the program's, if it's as good as any.
fn checked_example(watch: Movement, place: Place, best: Sample) -> Pull {
  pull = Rhythm(watch).example(place, best.length)
  expect effort_of(watch, pull) == best.effort
  expect Part.all.all(part => pull.slack.of(part).abs() <= watch.play(part))
  expect angles_in(watch, pull)
    .any(((heard, angle)) => heard == place and chime.time_to_gather(watch, angle) == best.length)
  pull
}

// By the first mix of slack that has a gap there, then by the time, and then as they sound. The
// middles of the minutes are all tried before any other moment.
fn as_first_heard(watch: Movement, spreads: Map<Place, Spread>) -> List<Place> {
  moments = plain_rhythm.meetings(watch)
    .values()
    .map(meeting => meeting.effort)
    .filter(effort => effort.parts_moved == 0)
    .sorted()
  var firsts = Map<Place, (Int, Int)>()
  for is_off_middle in [false, true] {
    for number, slack in mixes(watch) {
      if firsts.size == spreads.size { break }
      for moment in moments.filter(moment => moment.is_off_middle == is_off_middle) {
        var pull = Pull { time: dial.time_at(moment.shown - watch.longest_fall()), slack }
        stretch_to_the_hour_cam(watch, edit pull)
        for (place, _) in angles_in(watch, pull) {
          _ = firsts.get_or_insert(place, (number, moment.shown))
        }
      }
    }
  }

  spreads.keys().sorted_by(
    place => (
      firsts.get(place) else (Int.max_value(), spreads[place].first.shown),
      -Int(place.index),
    )
  )
}

// Makes up for a short slide with its own play, and then with the hour rack's.
pub fn stretch_to_the_hour_cam(watch: Movement, edit pull: Pull) {
  short = chime.land(watch, pull, :hour).drop - watch.travel
  pull.slack.set(:slide, short.clamp(0, watch.play(:slide)))
  pull.slack.set(:hour_rack, -(short - watch.play(:slide)).clamp(0, watch.play(:hour_rack)))
}

const timing_parts = [Part.quarter_rack, Part.minute_rack, Part.low_hammer, Part.high_hammer]

// No slack, and then each mix of the timing parts at an end of their play or in the middle. A part
// is only moved after every mix without it.
fn mixes(watch: Movement) -> List<Slack> {
  var all: List<Slack> = [Slack {}]
  for part in timing_parts {
    play = watch.play(part)
    if play == 0 { continue }
    for at in 0..all.size {
      for shift in [-play, play] {
        var moved = all[at]
        moved.set(part, shift)
        all.push(moved)
      }
    }
  }

  all
}
