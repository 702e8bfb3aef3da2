// Ranks the wrong strikes, whichever sweep found them.
import ./cam_play
import ./findings { Finding, Sweep }
import ./movement { Movement }
import ./ranking

// The worse is the likelier to be heard, and then the further out.
pub inline fn is_worse(found: Finding, other: Finding, watch: Movement) -> Bool {
  if found.duration != other.duration { return found.duration > other.duration }
  tie_breaker(found, watch) < tie_breaker(other, watch)
}

// After that, it's the order in which a walk through the twelve hours would meet them, and then
// the one with fewer blows, struck or due.
inline fn tie_breaker(found: Finding, watch: Movement) -> (Int, i32, Int, Bool, Int, (Int, u8)) {
  Finding { unit, step, due, struck, first, .. } = found
  shift = cam_play.shift_onto_step(watch, unit, step, first)
  (-(Int(struck) - due).abs(), first, Int(unit), shift != 0, -shift, (found.fault().count(), due))
}

pub fn worst_of(swept: Sweep, watch: Movement) -> Finding? {
  var worst: Finding? = none
  for of_rack in swept.findings {
    found = ranking.first(of_rack, (a, b) => is_worse(a, b, watch)) else continue
    if worst is some(other) and is_worse(other, found, watch) { continue }
    worst = found
  }

  worst
}
