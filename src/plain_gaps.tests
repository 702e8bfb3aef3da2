// The plain search for uneven gaps, for the tests to compare with. It simulates a whole chime for
// each minute of the dial and each mix of slack.
import ./chime { Blow, Pull, Slack }
import ./dial { minute, twelve_hours }
import ./movement { Movement, Part }
import ./place { Kind, Place }

pub data Uneven {
  place: Place,
  length: Int,    // In milliseconds, at its furthest from the standard.
  standard: Int,  // The median length of its kind, or in a pair, the other place's own length.
  is_paired: Bool,
  example: Pull,
}

type Sample { length: Int, pull: Pull }

// The first sample is one with no mix of slack, if any such pull has the gap.
type Spread { first: Sample, shortest: Sample, longest: Sample }

// The places whose gap can be more than `tolerance` milliseconds from the usual, worst first.
pub fn uneven_gaps(watch: Movement, tolerance: Size) -> List<Uneven> {
  spreads = measure(watch)
  var uneven = List<Uneven>()
  for kind in Kind.all {
    places = spreads.keys().filter(place => place.kind == kind)
    lengths = places.map(place => spreads[place].first.length)
    is_paired = places.size == 2
    var judged = List<Uneven>()
    for at, place in places {
      spread = spreads[place]
      standard = if is_paired { lengths[1 - at] } else { lengths.sorted()[(places.size - 1) / 2] }
      is_longer =
        (spread.longest.length - standard).abs() >= (spread.shortest.length - standard).abs()
      worst = if is_longer { spread.longest } else { spread.shortest }
      judged.push(Uneven { place, length: worst.length, standard, is_paired, example: worst.pull })
    }

    too_far = judged.filter(gap => (gap.length - gap.standard).abs() > tolerance)
    uneven.append(if is_paired and not too_far.is_empty() { judged } else { too_far })
  }

  uneven.sorted_by(gap => -(gap.length - gap.standard).abs())
}

// A chime's rhythm is set by the steps that its racks land on, so one pull stands for each minute.
fn measure(watch: Movement) -> Map<Place, Spread> {
  var spreads = Map<Place, Spread>()
  for slack in extremes(watch) {
    for shown in minute / 2..twelve_hours by minute {
      var pull = Pull { time: dial.time_at(shown - watch.longest_fall()), slack }
      stretch_to_the_hour_cam(watch, edit pull)
      blows = chime.blows(watch, pull)
      for at in 1..blows.size {
        length = chime.time_to_gather(watch, blows[at].gathered - blows[at - 1].gathered)
        place = place_between(watch, pull, blows[at - 1], blows[at])
        if edit spreads.get(place) is some(spread) {
          if length < spread.shortest.length { spread.shortest = Sample { length, pull } }
          if length > spread.longest.length { spread.longest = Sample { length, pull } }
        } else {
          first = Sample { length, pull }
          spreads[place] = Spread { first, shortest: first, longest: first }
        }
      }
    }
  }

  spreads
}

// Makes up for a short slide with its own play, and then with the hour rack's.
pub fn stretch_to_the_hour_cam(watch: Movement, edit pull: Pull) {
  short = chime.land(watch, pull, :hour).drop - watch.travel
  pull.slack.set(:slide, short.clamp(0, watch.play(:slide)))
  pull.slack.set(:hour_rack, -(short - watch.play(:slide)).clamp(0, watch.play(:hour_rack)))
}

// No slack, and then each mix of the racks and hammers at an end of their play or in the middle. A
// gap changes steadily with each of them, so it's longest and shortest at one of these. A part is
// only moved after every mix without it, so an example moves no part that it needn't. The hour rack
// strikes first, so its slack shifts the whole chime and changes no gap.
fn extremes(watch: Movement) -> List<Slack> {
  var mixes: List<Slack> = [Slack {}]
  for part in [Part.quarter_rack, Part.minute_rack, Part.low_hammer, Part.high_hammer] {
    play = watch.play(part)
    if play == 0 { continue }
    for at in 0..mixes.size {
      for shift in [-play, play] {
        var moved = mixes[at]
        moved.set(part, shift)
        mixes.push(moved)
      }
    }
  }

  mixes
}

pub fn place_between(watch: Movement, pull: Pull, before: Blow, after: Blow) -> Place {
  kind: Kind = match (before.unit, after.unit) {
    (_, :hour) => :between_hours
    (:hour, :quarter) => :hours_to_quarters
    (_, :quarter) => if after.hammer == :low { :within_quarter } else { :between_quarters }
    (:hour, :minute) => :hours_to_minutes
    (:quarter, :minute) => :quarters_to_minutes
    (:minute, :minute) => :between_minutes
  }

  index = if kind.is_pause { chime.land(watch, pull, after.unit).step } else { after.tooth }
  Place { kind, index: u8(index) }
}
