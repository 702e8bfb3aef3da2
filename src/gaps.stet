// Finds the gaps between blows that are out of rhythm with others of their kind.
import ./place { Kind, Place }
import ./ranking
import ./rhythm { Rhythm, Spread }

pub data Uneven {
  place: Place,
  is_paired: Bool,   // Whether its kind has just two places, and so no usual gap.
  first_chime: u32,  // The number of the first chime with any gap there.
  length: Int,       // In milliseconds, at its furthest from the standard.
  standard: Int,     // The usual gap of its kind, or in a pair, the other place's own length.
}

const most_places = 60

// The places whose gap can be more than `tolerance` milliseconds from its standard, kind by kind.
pub fn uneven_gaps(measured: Rhythm, tolerance: Size) -> List<Uneven> {
  var uneven = List<Uneven>()
  uneven.reserve_exact(80)

  var spreads = [(u8(0), Spread { own: 0, shortest: 0, longest: 0 }); most_places]
  for kind in Kind.all {
    var count = 0
    kind.each_place(place => if measured.spread(place) is some(spread) {
      spreads[count] = (place.index, spread)
      count += 1
    })

    if count == 2 {
      // Two lengths can't say which is right, so each is judged by the other.
      ((first, a), (second, b)) = (spreads[0], spreads[1])
      if not is_uneven(a, b.own, tolerance) and not is_uneven(b, a.own, tolerance) { continue }
      uneven.push(describe(measured, Place { kind, index: first }, a, b.own, is_paired: true))
      uneven.push(describe(measured, Place { kind, index: second }, b, a.own, is_paired: true))
    } else if count > 0 {
      usual = usual_length(spreads[..count])
      for (index, spread) in spreads[..count] {
        if not is_uneven(spread, usual, tolerance) { continue }
        uneven.push(describe(measured, Place { kind, index }, spread, usual, is_paired: false))
      }
    }
  }

  uneven
}

// The median of the places' own lengths, or the lower of two middles.
fn usual_length(spreads: [(u8, Spread)]) -> Int {
  var lengths = [0; most_places]
  for at, (_, spread) in spreads { lengths[at] = spread.own }
  middle = (spreads.size - 1) / 2
  ranking.sort_first(edit lengths[..spreads.size], middle + 1, (a, b) => a < b)
  lengths[middle]
}

fn furthest(spread: Spread, standard: Int) -> Int {
  if spread.longest - standard >= standard - spread.shortest {
    spread.longest
  } else {
    spread.shortest
  }
}

fn is_uneven(spread: Spread, standard: Int, tolerance: Size) -> Bool {
  (furthest(spread, standard) - standard).abs() > tolerance
}

fn describe(
  measured: Rhythm,
  place: Place,
  spread: Spread,
  standard: Int,
  is_paired: Bool,
) -> Uneven {
  first_chime = u32(measured.first_chime(place))
  Uneven { place, is_paired, first_chime, length: furthest(spread, standard), standard }
}

// The worse is the further from its standard, and then the one that's heard first.
pub fn Uneven.is_worse_than(self, other: Uneven) -> Bool {
  if @error() != other.error() { return @error() > other.error() }
  (Int(@place.kind), @first_chime, -Int(@place.index))
    < (Int(other.place.kind), other.first_chime, -Int(other.place.index))
}

fn Uneven.error(self) -> Int { (@length - @standard).abs() }
