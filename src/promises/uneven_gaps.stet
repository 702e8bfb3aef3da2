// What's promised of a sweep's uneven gaps.
part of promises

// The harm is a watch that goes back with a limp that the sweep left out, or made light of.
pub proof fn the_sweep_lists_every_uneven_gap(
  watch: Movement,
  tolerance: Size,
  pull: Pull,
  at: Int,
  place: Place,
  length: Int,
) {
  require is_within_play(watch, pull.slack),
    ends_gap(watch, pull, chime.blows(watch, pull), at, place, length)

  claim if Rhythm(watch) returns measured
      and gaps.uneven_gaps(measured, tolerance) returns listed
      and gaps.Survey(measured, place.kind) returns survey {
    standard = survey.standard_for(place)
    (length - standard).abs() <= tolerance or any gap in listed {
      gap.place == place
        and gap.standard == standard
        and (gap.length - standard).abs() >= (length - standard).abs()
    }
  }

  if Rhythm(watch) returns measured {
    rhythm.every_gap_is_measured(measured, pull, at, place, length)
  }
}

// Either of two gaps may be the one at fault, so listing just one could blame good teeth.
pub proof fn two_places_are_listed_together(
  measured: Rhythm,
  tolerance: Size,
  first: Place,
  second: Place,
) {
  require first.kind == second.kind, first != second, first.exists(), second.exists()

  claim if gaps.uneven_gaps(measured, tolerance) returns listed
      and gaps.Survey(measured, first.kind) returns _
      and every place: Place {
        if place.kind == first.kind and place.exists() and measured.spread(place) returns spread {
          (spread is not none) == (place == first or place == second)
        }
      } {
    listed.any(gap => gap.place == first) == listed.any(gap => gap.place == second)
  }
}

// The harm is a report that stops partway, at a gap whose replay the search has passed over.
pub proof fn each_listed_gap_has_a_replay(watch: Movement, tolerance: Size, index: Size) {
  claim if Rhythm(watch) returns measured
      and gaps.uneven_gaps(measured, tolerance) returns listed
      and listed.get(index) is some(gap)
      and measured.find_example(gap.place, gap.length) returns replay {
    replay is not none
  }
}

// The harm is to send the watchmaker to listen for a limp that the pull doesn't have.
pub proof fn each_replay_has_its_gap(watch: Movement, tolerance: Size, index: Size) {
  require is_uncrowded(watch)

  claim if Rhythm(watch) returns measured
      and gaps.uneven_gaps(measured, tolerance) returns listed
      and listed.get(index) is some(gap)
      and measured.example(gap.place, gap.length) returns replay
      and chime.blows(watch, replay) returns blows {
    replay.percent == 100
      and is_within_play(watch, replay.slack)
      and any at in 1..blows.size { ends_gap(watch, replay, blows, at, gap.place, gap.length) }
  }
}
