// The rules that README.md calls proved. Its list gives each rule's promise by name, and the files
// in promises/ follow its headings and its order.
//
// A promise is its `require` and `claim` lines, in the words of terms.stet. Any lines after those
// are only its proof, and the lemmas that they use are in proofs/.
part promises/pulls, promises/wrong_strikes, promises/uneven_gaps, promises/plays, proofs/promises

import ./chime { Blow, Pull, Slack }
import ./dial { Time }
import ./fault { Grace }
import ./gaps
import ./movement { Movement, Part, Unit }
import ./place { Place }
import ./proofs/cams
import ./rhythm { Rhythm }
import ./scene
import ./sweep
import ./terms {
  angle_at_landing, blows_owed, drop_onto, ends_gap, is_over_piece, is_piece_out, is_uncrowded,
  is_under_feeler, is_within_grace, is_within_play, lands_on, last_landing, pallet_at, passes,
  slide_reaches, stands_for, step_owed, tells, tells_within,
}
import ./trial { Trial }
