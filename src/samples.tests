// Movements for the other tests to use.
import ./dial { Time }
import ./movement { Movement }
import ./sheet

const perfect_bytes: [u8] = embed "../movements/perfect.txt"

pub fn perfect_text() -> Text { perfect_bytes.utf8_lossy() }

pub fn perfect() -> Movement { altered([]) }

// The perfect movement's sheet, with the first of each old text replaced by a new one.
pub fn altered_text(changes: [(Str, Str)]) -> Text {
  var text = perfect_text()
  for (from, to) in changes {
    (before, some(after)) = text.cut_text(from) else panic("the sheet has that text")
    text = "{before}{to}{after}"
  }

  text
}

pub fn altered(changes: [(Str, Str)]) -> Movement {
  sheet.read_movement(altered_text(changes)) catch _ { panic("the sheet has no mistake") }
}

pub fn at(time: Str) -> Time { dial.read_time(time) else panic("that's a time") }
