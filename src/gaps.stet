// Finds the gaps between blows that are out of rhythm with others of their kind.
part proofs/gaps

import ./place { Kind, Place }
import ./ranking
import ./rhythm { Rhythm, Spread }

// Its fields are narrow so that 80 of them are still a small block (README.md, Speed).
pub data Uneven {
  place: Place,
  is_paired: Bool,  // Whether its kind has just two places, and so no usual gap.
  first_mix: u8,    // These two are the place's FirstChime.
  first_time: i32,
  length: Int,    // In milliseconds, at its furthest from the standard.
  standard: Int,  // The usual gap of its kind, or in a pair, the other place's own length.
}

// The places whose gap can be more than `tolerance` milliseconds from its standard, kind by kind.
pub fn uneven_gaps(measured: Rhythm, tolerance: Size) -> List<Uneven> {
  claim every kind: Kind { lists_kind(result, measured, kind, tolerance) }
  claim every gap in result {
    gap.place.exists() and measured.can_find(gap.place, gap.length)
  }

  var uneven = List<Uneven>()
  uneven.reserve_exact(80)
  for done, kind in Kind.all {
    // The kinds so far have just their uneven places listed.
    invariant every other: Kind {
      Int(other) >= done or lists_kind(uneven, measured, other, tolerance)
    }

    add_uneven(edit uneven, measured, kind, tolerance)
  }

  uneven
}

fn add_uneven(edit uneven: List<Uneven>, measured: Rhythm, kind: Kind, tolerance: Size) {
  proved require every gap in uneven { gap.place.kind != kind }
  claim lists_kind(uneven, measured, kind, tolerance)
  claim extends(old uneven, uneven, measured, kind)

  survey = Survey(measured, kind)
  for at in 0..survey.count {
    invariant extends(old uneven, uneven, measured, kind)
      and lists(uneven, survey, kind, at, tolerance)

    if not survey.is_listed(at, tolerance) { continue }
    place = survey.entries[at].place
    first = measured.first_chime(place)
    uneven.push(Uneven {
      place,
      is_paired: survey.is_pair(),
      first_mix: u8(first.mix),
      first_time: i32(first.time),
      length: survey.furthest(at),
      standard: survey.standard(at),
    })
  }
}

data Entry { place: Place, spread: Spread }

const most_places = 60

const no_entry = Entry {
  place: Place { kind: :between_hours, index: 0 },
  spread: Spread { own: 0, shortest: 0, longest: 0 },
}

// The places of one kind at which some pull has a gap.
pub type Survey {
  entries: [Entry; most_places] = [no_entry; most_places],
  count: Int = 0,
  usual: Int = 0,  // The median of their own lengths, or the lower of two middles.
}

pub fn Survey.new(measured: Rhythm, kind: Kind) -> Survey {
  claim result.is_of(measured, kind, most_places)

  var survey = Survey {}, lengths = [0; most_places]
  for index in 0..most_places {
    // It has each place so far that has a gap, and no other.
    invariant survey.is_of(measured, kind, index)

    place = Place { kind, index: u8(index) }
    if not place.exists() { continue }
    spread = measured.spread(place) else continue
    (survey.entries[survey.count], lengths[survey.count]) = (Entry { place, spread }, spread.own)
    survey.count += 1
  }

  if survey.count > 0 {
    middle = (survey.count - 1) / 2
    ranking.sort_first(edit lengths[..survey.count], middle + 1, (a, b) => a < b)
    survey.usual = lengths[middle]
  }

  survey
}

// Two lengths can't say which is right. So each is judged by the other, and they're listed
// together.
fn Survey.is_pair(self) -> Bool { @count == 2 }

fn Survey.standard(self, at: Int) -> Int {
  if @is_pair() { @entries[1 - at].spread.own } else { @usual }
}

fn Survey.is_listed(self, at: Int, tolerance: Size) -> Bool {
  @error(at) > tolerance or (@is_pair() and @error(1 - at) > tolerance)
}

fn Survey.error(self, at: Int) -> Int {
  (spread, standard) = (@entries[at].spread, @standard(at))
  max(spread.longest - standard, standard - spread.shortest)
}

// The longer wins a tie.
fn Survey.furthest(self, at: Int) -> Int {
  spread = @entries[at].spread
  if spread.longest - @standard(at) == @error(at) { spread.longest } else { spread.shortest }
}

// The worse is the further from its standard, and then the one that's heard first.
pub fn Uneven.is_worse_than(self, other: Uneven) -> Bool {
  if @error() != other.error() { return @error() > other.error() }
  @tie_breaker() < other.tie_breaker()
}

fn Uneven.tie_breaker(self) -> (Int, u8, i32, Int) {
  (Int(@place.kind), @first_mix, @first_time, -Int(@place.index))
}

fn Uneven.error(self) -> Int { (@length - @standard).abs() }
