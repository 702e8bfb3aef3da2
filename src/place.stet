// The kinds of gap between blows, and the places in a movement that set their lengths.
import ./movement { Unit }

// `unit` is the rack of the blow that ends the gap. A pause is a gap between two racks' blows.
pub table Kind        | unit: Unit | is_pause: Bool | label: Str {
  between_hours       | :hour      | false          | "between hours"
  hours_to_quarters   | :quarter   | true           | "from the hours to the quarters"
  within_quarter      | :quarter   | false          | "within a quarter"
  between_quarters    | :quarter   | false          | "between quarters"
  quarters_to_minutes | :minute    | true           | "from the quarters to the minutes"
  hours_to_minutes    | :minute    | true           | "from the hours to the minutes"
  between_minutes     | :minute    | false          | "between minutes"
}

// One hammer strikes both blows, so slack only decides whether the rack gets that far.
pub fn Kind.has_one_length(self) -> Bool { self is :between_hours | :between_minutes }

// Where a gap's length is set. For a pause, `index` is the cam step that the next rack starts from,
// and for any other gap it's the tooth that ends it.
pub data Place { kind: Kind, index: u8 }

// Whether every movement has such a step, or such a pair of teeth.
pub fn Place.exists(self) -> Bool {
  match @kind {
    :between_hours | :between_minutes => @index < @kind.unit.teeth - 1
    :within_quarter => @index is 0 | 2 | 4
    :between_quarters => @index is 1 | 3
    :hours_to_quarters | :quarters_to_minutes | :hours_to_minutes => @index < @kind.unit.steps
  }
}
