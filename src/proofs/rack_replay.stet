// Why a finding's example has its fault, if each rack is tried alone.
part of rack_replay

proof fn a_real_finding_shows(watch: Movement, found: Finding, pull: Pull) {
  require are_racks_apart(watch, 0),
    is_real(watch, found),
    pull.percent == 100,
    is_within_play(watch, pull.slack),
    chime.time_shown(watch, pull) == found.first,
    is_aimed(watch, found.unit, found.step, found.first, pull.slack.of(found.unit.cam_part())),
    gives(watch, pull.slack, found.unit, found.step, found.fault().count()),
    found.unit == :hour or chime.is_released(watch, pull)

  claim shows(watch, 0, pull, found.fault(), found.first)

  an_aimed_rack_lands(watch, pull, found.unit, found.step)
  the_dial_owes(found.unit, found.first)
}
