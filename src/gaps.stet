// Finds the gaps between blows that are out of rhythm with others of their kind.
import ./place { Kind, Place }
import ./ranking
import ./rhythm { Rhythm, Spread }

pub data Uneven {
  place: Place,
  is_paired: Bool,   // Whether its kind has just two places, and so no usual gap.
  first_chime: u16,  // The number of the first chime with any gap there.
  length: Int,       // In milliseconds, at its furthest from the standard.
  standard: Int,     // The usual gap of its kind, or in a pair, the other place's own length.
}

const most_places = 60

// The places whose gap can be more than `tolerance` milliseconds from the usual, kind by kind. The
// usual gap is the median of its kind, with each place counted once.
pub fn uneven_gaps(measured: Rhythm, tolerance: Size) -> List<Uneven> {
  var uneven = List<Uneven>()
  uneven.reserve_exact(80)

  var spreads = [(u8(0), Spread { first_chime: 0, first: 0, shortest: 0, longest: 0 }); most_places]
  var lengths = [0; most_places]
  for kind in Kind.all {
    var count = 0
    kind.each_place(place => if measured.spread(place) is some(spread) {
      (spreads[count], lengths[count]) = ((place.index, spread), spread.first)
      count += 1
    })

    if count == 2 {
      add_pair(edit uneven, kind, spreads[0], spreads[1], tolerance)
    } else if count > 0 {
      middle = (count - 1) / 2
      ranking.sort_first(edit lengths[..count], middle + 1, (a, b) => a < b)
      for (index, spread) in spreads[..count] {
        gap = furthest(Place { kind, index }, spread, lengths[middle], is_paired: false)
        if gap.error() > tolerance { uneven.push(gap) }
      }
    }
  }

  uneven
}

// Two lengths can't say which is right, so each is judged by the other, and both are listed or
// neither is.
fn add_pair(
  edit uneven: List<Uneven>,
  kind: Kind,
  a: (u8, Spread),
  b: (u8, Spread),
  tolerance: Size,
) {
  first = furthest(Place { kind, index: a.0 }, a.1, b.1.first, is_paired: true)
  second = furthest(Place { kind, index: b.0 }, b.1, a.1.first, is_paired: true)
  if max(first.error(), second.error()) > tolerance { uneven.extend([first, second]) }
}

fn furthest(place: Place, spread: Spread, standard: Int, is_paired: Bool) -> Uneven {
  is_longer = spread.longest - standard >= standard - spread.shortest
  length = if is_longer { spread.longest } else { spread.shortest }
  Uneven { place, is_paired, first_chime: u16(spread.first_chime), length, standard }
}

// The worse is the further from its standard, and then the one that's heard first.
pub fn Uneven.is_worse_than(self, other: Uneven) -> Bool {
  if @error() != other.error() { return @error() > other.error() }
  (Int(@place.kind), @first_chime, -Int(@place.index))
    < (Int(other.place.kind), other.first_chime, -Int(other.place.index))
}

fn Uneven.error(self) -> Int { (@length - @standard).abs() }
