// The spec's three rules, stated from its words and proved of the code that simulates a pull.
import ./chime { Blow, Pull }
import ./fault
import ./movement { Movement, Part, Unit }

// What each rack should strike at a time, given in milliseconds since twelve o'clock.
spec fn blows_owed(unit: Unit, time: Int) -> Int {
  hours = time / 3_600_000 % 12
  minutes = time / 60_000 % 60
  match unit {
    :hour => if hours == 0 { 12 } else { hours }
    :quarter => 2 * (minutes / 15)
    :minute => minutes % 15
  }
}

// A low blow for each hour, a high and a low for each quarter, and a high for each minute since.
spec fn tells(blows: [Blow], time: Int) -> Bool {
  hours = blows_owed(:hour, time)
  quarters_end = hours + blows_owed(:quarter, time)
  blows.size == quarters_end + blows_owed(:minute, time) and every i in 0..blows.size {
    (blows[i].hammer == :low) == (i < hours or (i < quarters_end and (i - hours) % 2 == 1))
  }
}

spec fn last_landing(watch: Movement, pull: Pull) -> Int {
  pull.time + max(watch.racks[0].fall, max(watch.racks[1].fall, watch.racks[2].fall))
}

// Each step arrives on time, and lets just the teeth that it stands for pass their pallets.
spec fn is_cut_true(watch: Movement, unit: Unit) -> Bool {
  cam = watch.cams[Int(unit)]
  teeth = watch.racks[Int(unit)].teeth
  cam.offset == 0 and every step in 0..cam.steps.size {
    cam.steps[step].edge == 0 and every tooth in 0..teeth.size {
      (teeth[tooth] <= cam.steps[step].depth)
        == (tooth < match unit {
          :hour => step + 1
          :quarter => 2 * step
          :minute => step % 15
        })
    }
  }
}

// Its cams are cut true, its racks land together, and its slide reaches every hour.
spec fn is_perfect(watch: Movement) -> Bool {
  is_cut_true(watch, :hour)
    and is_cut_true(watch, :quarter)
    and is_cut_true(watch, :minute)
    and watch.racks[0].fall == watch.racks[1].fall == watch.racks[2].fall
    and every step in watch.cams[0].steps { step.depth <= watch.travel }
}

pub proof fn a_perfect_movement_strikes_the_time_shown(watch: Movement, pull: Pull) {
  require is_perfect(watch), pull.percent == 100, every part: Part { pull.slack.of(part) == 0 }

  claim tells(chime.blows(watch, pull), last_landing(watch, pull))

  a_true_cam_counts_the_time(watch, pull, :hour)     // Each rack counts its share of the time:
  a_true_cam_counts_the_time(watch, pull, :quarter)  // the quarters since the hour,
  a_true_cam_counts_the_time(watch, pull, :minute)   // and the minutes since the quarter.

  // So no rack is to blame, and a chime with nobody to blame is right.
  prove every unit: Unit { fault.fault_of(watch, pull, unit) is none } by {
    the_dial_counts_the_time(watch, pull, unit)
  }

  no_wrong_chime_goes_unblamed(watch, pull)
}

proof fn a_true_cam_counts_the_time(watch: Movement, pull: Pull, unit: Unit) {
  require is_cut_true(watch, unit), every part: Part { pull.slack.of(part) == 0 }

  claim chime.land(watch, pull, unit).teeth
      == blows_owed(unit, pull.time + watch.rack(unit).fall) by {
    cases unit
  }
}

// The harm that the all-or-nothing piece prevents is a count that sounds right but stops short.
pub proof fn an_incomplete_pull_strikes_nothing(watch: Movement, pull: Pull) {
  claim if pull.percent < 100 { chime.blows(watch, pull).is_empty() }
  claim if watch.travel + pull.slack.of(:slide) < chime.land(watch, pull, :hour).drop {
    chime.blows(watch, pull).is_empty()
  }
}

pub proof fn no_wrong_chime_goes_unblamed(watch: Movement, pull: Pull) {
  require pull.percent == 100, every unit: Unit { fault.fault_of(watch, pull, unit) is none }

  claim tells(chime.blows(watch, pull), last_landing(watch, pull))
}

pub proof fn a_blamed_rack_struck_wrongly(watch: Movement, pull: Pull, unit: Unit) {
  claim if fault.fault_of(watch, pull, unit) is some(blamed) {
    blamed.unit == unit
      and blamed.step == chime.land(watch, pull, unit).step
      and blamed.struck == chime.blows(watch, pull).count(blow => blow.unit == unit)
      and blamed.due == blows_owed(unit, last_landing(watch, pull))
      and blamed.struck != blamed.due
  }
}

proof fn the_dial_counts_the_time(watch: Movement, pull: Pull, unit: Unit) {
  claim unit.blows_due(unit.step_due(chime.time_shown(watch, pull)))
    == blows_owed(unit, last_landing(watch, pull))
}
