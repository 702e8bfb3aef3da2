// Finds every moment in twelve hours at which a full pull can chime wrongly. Trying each second
// would miss a fault that lasts for less, as most faults of play do.
//
// There are two sweeps, each with its own replays, and this module chooses between them.
// scene_sweep.stet can take any movement and any grace. rack_sweep.stet is much faster, but needs
// each rack to be judged alone. A test compares the two.
part proofs/sweep

import ./chime { Pull }
import ./dial { Time }
import ./fault { Grace }
import ./findings { Finding, Sweep }
import ./movement { Movement, Unit }
import ./rack_replay
import ./rack_sweep { are_racks_apart }
import ./scene { can_be_faulty, can_show, shows }
import ./scene_replay
import ./scene_sweep
import ./terms { is_uncrowded, is_within_play }

pub fn sweep(watch: Movement, grace: Grace) -> Sweep {
  claim has_real_findings(result, watch, grace)

  if are_racks_apart(watch, grace) {
    rack_sweep.sweep(watch)
  } else {
    scene_sweep.sweep(watch, grace)
  }
}

// The first pull that has the finding's fault.
pub fn example(watch: Movement, grace: Grace, found: Finding) -> Pull {
  claim if is_uncrowded(watch) and has_a_replay(watch, grace, found) {
    shows(watch, grace, result, found.fault(), found.first)
  }

  if are_racks_apart(watch, grace) { return rack_replay.example(watch, found) }
  scene_replay.example(watch, grace, found.fault(), found.first)
}
