// What's promised of a sweep's wrong strikes.
part of promises

// The harm is a time that the sweep calls safe, at which the watch then tells the wrong one.
pub proof fn the_sweep_misses_no_wrong_chime(watch: Movement, pull: Pull, grace: Grace) {
  require pull.percent == 100, is_within_play(watch, pull.slack)

  claim if sweep.sweep(watch, grace) returns swept {
    swept.is_wrong_at(last_landing(watch, pull) % 43_200_000)
      or tells_within(chime.blows(watch, pull), last_landing(watch, pull), grace)
  }

  sweep.a_fault_is_swept(watch, pull, grace, :hour)
  sweep.a_fault_is_swept(watch, pull, grace, :quarter)
  sweep.a_fault_is_swept(watch, pull, grace, :minute)
  if every unit: Unit { fault.fault_of(watch, pull, grace, unit) is none } {
    no_wrong_chime_goes_unblamed(watch, pull, grace)
  }
}

// The worst harm of all is a clean report on a watch that can tell the wrong time.
pub proof fn a_clean_sweep_means_no_wrong_chime(watch: Movement, pull: Pull, grace: Grace) {
  require pull.percent == 100, is_within_play(watch, pull.slack)

  claim if sweep.sweep(watch, grace) returns swept and not swept.has_findings() {
    tells_within(chime.blows(watch, pull), last_landing(watch, pull), grace)
  }

  the_sweep_lists_every_fault(watch, pull, grace, :hour)
  the_sweep_lists_every_fault(watch, pull, grace, :quarter)
  the_sweep_lists_every_fault(watch, pull, grace, :minute)
  if every unit: Unit { fault.fault_of(watch, pull, grace, unit) is none } {
    no_wrong_chime_goes_unblamed(watch, pull, grace)
  }
}

// Nor does it send the watchmaker after a fault that isn't there.
pub proof fn a_time_called_wrong_can_be_wrong(watch: Movement, grace: Grace, time: Time) {
  claim if sweep.sweep(watch, grace) returns swept and swept.is_wrong_at(time) {
    scene.can_be_faulty(watch, grace, time)
  }

  sweep.a_swept_time_has_a_fault(watch, grace, time)
}

// Whatever fault a pull can have, the sweep lists that very one, from that time or an earlier one.
pub proof fn the_sweep_lists_every_fault(watch: Movement, pull: Pull, grace: Grace, unit: Unit) {
  require is_within_play(watch, pull.slack)

  claim if sweep.sweep(watch, grace) returns swept
      and fault.fault_of(watch, pull, grace, unit) is some(blamed) {
    any found in swept.findings[Int(unit)] {
      found.fault() == blamed and found.first <= last_landing(watch, pull) % 43_200_000
    }
  }

  sweep.a_fault_is_swept(watch, pull, grace, unit)
}

// Each finding's replay is a full pull within the parts' play, at the time that's reported, and
// `fault_of` gives it that very fault. So the promises in pulls.stet hold of the sweep's blame too.
pub proof fn each_replay_shows_its_fault(watch: Movement, grace: Grace, unit: Unit, index: Size) {
  require is_uncrowded(watch)

  claim if sweep.sweep(watch, grace) returns swept
      and swept.findings[Int(unit)].get(index) is some(found)
      and sweep.example(watch, grace, found) returns replay {
    replay.percent == 100
      and is_within_play(watch, replay.slack)
      and last_landing(watch, replay) % 43_200_000 == found.first
      and fault.fault_of(watch, replay, grace, unit) == found.fault()
  }
}
