// The words in which gaps.stet's claims are made.
part of gaps

// The survey has each of its kind's first so many places that has a gap, in order.
spec fn Survey.is_of(self, measured: Rhythm, kind: Kind, places: Int) -> Bool {
  0 <= @count <= places <= most_places
    and (every at in 0..@count {
      entry = @entries[at]
      entry.place.kind == kind
        and entry.place.exists()
        and entry.place.index < places
        and measured.spread(entry.place) returns _
        and measured.spread(entry.place) == entry.spread
    })
    and (every later in 0..@count {
      every at in 0..later { @entries[at].place.index < @entries[later].place.index }
    })
    and every place: Place {
      if place.kind == kind and place.exists() and place.index < places {
        measured.spread(place) returns _
          and (measured.spread(place) is none
            or any at in 0..@count { @entries[at].place == place })
      }
    }
}

// What a place's gaps are judged by: the usual gap, or in a pair, the other place's own length.
pub spec fn Survey.standard_for(self, place: Place) -> Int {
  if @count != 2 { return @usual }
  if @entries[0].place == place { @entries[1].spread.own } else { @entries[0].spread.own }
}

// How far from its standard an entry's gap can be.
spec fn Survey.distance(self, at: Int) -> Int {
  if not 0 <= at < most_places { return 0 }
  (spread, standard) = (@entries[at].spread, @standard_for(@entries[at].place))
  max(spread.longest - standard, standard - spread.shortest)
}

spec fn Survey.is_due(self, at: Int, tolerance: Int) -> Bool {
  @distance(at) > tolerance or (@count == 2 and max(@distance(0), @distance(1)) > tolerance)
}

spec fn Survey.is_told_by(self, at: Int, gap: Uneven) -> Bool {
  0 <= at < most_places
    and gap.place == @entries[at].place
    and gap.standard == @standard_for(gap.place)
    and (gap.length - gap.standard).abs() >= @distance(at)
}

// Of a survey's first so many entries, the list has just those that are due.
spec fn lists(uneven: [Uneven], survey: Survey, kind: Kind, entries: Int, tolerance: Int) -> Bool {
  (every at in 0..entries {
    if survey.is_due(at, tolerance) {
      any gap in uneven { survey.is_told_by(at, gap) }
    }
  })
    and every gap in uneven {
      gap.place.kind != kind
        or any at in 0..entries { survey.is_due(at, tolerance) and survey.is_told_by(at, gap) }
    }
}

spec fn lists_kind(uneven: [Uneven], measured: Rhythm, kind: Kind, tolerance: Int) -> Bool {
  if Survey(measured, kind) returns survey { lists(uneven, survey, kind, survey.count, tolerance) }
}

// The list has only gained places of this kind, each with a length that has a replay.
spec fn extends(before: [Uneven], after: [Uneven], measured: Rhythm, kind: Kind) -> Bool {
  before.size <= after.size
    and (every at in 0..before.size { after[at] == before[at] })
    and every at in before.size..after.size {
      after[at].place.kind == kind
        and after[at].place.exists()
        and measured.can_find(after[at].place, after[at].length)
    }
}
