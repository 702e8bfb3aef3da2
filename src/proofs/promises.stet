// The lemmas that the promises about a pull rest on.
part of promises

// A piece is only out once the cam above has turned, and by then a true cam has turned too.
proof fn no_piece_is_landed_on(watch: Movement, pull: Pull) {
  spec steps = chime.steps_landed(watch, pull)

  require is_perfect(watch), every part: Part { pull.slack.of(part) == 0 }

  claim every unit: Unit {
    steps[Int(unit)] == step_owed(unit, last_landing(watch, pull))
  }

  time = last_landing(watch, pull)
  prove steps[0] == step_owed(:hour, time)
  prove steps[1] == step_owed(:quarter, time)
  prove steps[2] == step_owed(:minute, time)
}

proof fn a_true_cam_counts_the_time(watch: Movement, pull: Pull, unit: Unit) {
  require is_cut_true(watch, unit),
    every part: Part { pull.slack.of(part) == 0 },
    chime.land(watch, pull, unit).step == step_owed(unit, last_landing(watch, pull))

  claim chime.land(watch, pull, unit).teeth == blows_owed(unit, last_landing(watch, pull))
}

proof fn the_dial_counts_the_time(watch: Movement, pull: Pull, unit: Unit) {
  claim unit.blows_due(unit.step_due(chime.time_shown(watch, pull)))
    == blows_owed(unit, last_landing(watch, pull))
}

proof fn right_counts_tell_the_time(watch: Movement, pull: Pull, time: Time) {
  require chime.is_released(watch, pull),
    every unit: Unit {
      chime.land(watch, pull, unit).teeth == blows_owed(unit, time)
    }

  claim tells(chime.blows(watch, pull), time)
}

proof fn a_minute_has_one_chime(blows: [Blow], start: Time, time: Size) {
  claim if time % 43_200_000 - time % 60_000 == start { tells(blows, time) == tells(blows, start) }
}
