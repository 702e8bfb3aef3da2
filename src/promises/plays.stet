// What's promised of a run with --play.
part of promises

spec fn names_each_part_once(trials: [Trial]) -> Bool {
  every later in 0..trials.size {
    every first in 0..later { trials[first].part != trials[later].part }
  }
}

// So the other promises hold of a run with --play, as they would with those plays in the file.
pub proof fn a_trial_changes_just_its_plays(filed: Movement, trials: [Trial]) {
  require is_uncrowded(filed), names_each_part_once(trials)

  claim if trial.with_plays(filed, trials) returns watch {
    is_uncrowded(watch)
      and watch == Movement { ..filed, plays: watch.plays }
      and every tried in trials { watch.plays[Int(tried.part)] == tried.play }
      and every part: Part {
        watch.plays[Int(part)] == filed.plays[Int(part)]
          or any tried in trials { tried.part == part }
      }
  }
}

// The harm is a replay that chime refuses, because the file has less play than the sweep tried.
pub proof fn a_replay_has_the_play_that_it_needs(filed: Movement, trials: [Trial], slack: Slack) {
  require is_uncrowded(filed), every tried in trials { tried.filed == filed.plays[Int(tried.part)] }

  claim if trial.with_plays(filed, trials) returns swept and is_within_play(swept, slack) {
    trial.with_plays(filed, trial.needed_for(trials, slack)) returns replayed
      and is_within_play(replayed, slack)
  }
}

// So a replay has the same faults whether or not it repeats the plays.
pub proof fn only_the_slack_moves_a_part(
  watch: Movement,
  other: Movement,
  pull: Pull,
  grace: Grace,
  unit: Unit,
) {
  require other == Movement { ..watch, plays: other.plays }

  claim fault.fault_of(other, pull, grace, unit) == fault.fault_of(watch, pull, grace, unit)
}
