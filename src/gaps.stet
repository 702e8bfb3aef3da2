// Finds the gaps between blows that are out of rhythm with others of their kind.
import ./ranking
import ./rhythm { Kind, Place, Rhythm, Spread }

pub data Uneven {
  place: Place,
  first_chime: u16,  // The number of the first chime with any gap there.
  length: Int,       // In milliseconds, at its furthest from the usual.
  usual: Int,        // The median length of its kind, with each place counted once.
}

const most_places = 60

// The places whose gap can be more than `tolerance` milliseconds from the usual, kind by kind.
pub fn uneven_gaps(measured: Rhythm, tolerance: Size) -> List<Uneven> {
  var uneven = List<Uneven>()
  uneven.reserve_exact(80)

  var spreads = [(u8(0), Spread { first_chime: 0, first: 0, shortest: 0, longest: 0 }); most_places]
  var lengths = [0; most_places]
  for kind in Kind.all {
    var count = 0
    kind.each_place(place => if measured.spread(place) is some(spread) {
      (spreads[count], lengths[count]) = ((place.index, spread), spread.first)
      count += 1
    })

    if count == 0 { continue }
    middle = (count - 1) / 2
    ranking.sort_first(edit lengths[..count], middle + 1, (a, b) => a < b)
    usual = lengths[middle]

    for (index, spread) in spreads[..count] {
      is_longer = spread.longest - usual >= usual - spread.shortest
      length = if is_longer { spread.longest } else { spread.shortest }
      if (length - usual).abs() <= tolerance { continue }
      uneven.push(Uneven {
        place: Place { kind, index },
        length,
        usual,
        first_chime: u16(spread.first_chime),
      })
    }
  }

  uneven
}

// The worse is the further from the usual, and then the one that's heard first.
pub fn Uneven.is_worse_than(self, other: Uneven) -> Bool {
  if @error() != other.error() { return @error() > other.error() }
  (Int(@place.kind), @first_chime, -Int(@place.index))
    < (Int(other.place.kind), other.first_chime, -Int(other.place.index))
}

fn Uneven.error(self) -> Int { (@length - @usual).abs() }
