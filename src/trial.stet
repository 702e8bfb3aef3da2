// Tries other plays on a movement, in place of those in its file.
import ./angle { Angle }
import ./chime { Slack }
import ./movement { Movement, Part, Unit }
import ./sheet
import ./terms { is_uncrowded }

pub data Trial {
  part: Part,
  play: Angle,   // What the part has for this run.
  filed: Angle,  // What it has in the file.
}

// The plays could put this tooth out of turn, so a file that had them would be refused.
pub data Crowded { unit: Unit, tooth: Int }

// It's the filed movement, but that each part that's tried has a play that's given for it.
spec fn has_plays(watch: Movement, filed: Movement, trials: [Trial]) -> Bool {
  watch == Movement { ..filed, plays: watch.plays } and every part in 0..9 {
    if any tried in trials { Int(tried.part) == part } {
      any tried in trials { Int(tried.part) == part and watch.plays[part] == tried.play }
    } else {
      watch.plays[part] == filed.plays[part]
    }
  }
}

// The plays are judged once they're all in, since less in one hammer makes room for the other.
pub fn with_plays(take filed: Movement, trials: [Trial]) -> Movement {
  proved require is_uncrowded(filed)

  claim if trials.is_empty() { succeeds }
  claim if succeeds {
    is_uncrowded(result) and has_plays(result, old filed, trials)
  }

  if trials.is_empty() { return filed }

  var watch = filed
  for tried in trials { watch.plays[Int(tried.part)] = tried.play }
  for unit in Unit.all {
    tooth = sheet.crowded_tooth(watch, unit) else continue
    fail Crowded { unit, tooth }
  }

  watch
}

// The trials that a replay has to repeat, so that chime accepts its slack. If it needs one, it has
// them all, since more play in one hammer may only be accepted beside less in the other.
pub fn needed_for(trials: [Trial], slack: Slack) -> [Trial] {
  if trials.any(tried => slack.of(tried.part).abs() > tried.filed) { trials } else { [] }
}
