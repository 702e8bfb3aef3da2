// Puts a sweep into words: the wrong strikes, the uneven gaps, and how the worst of them sound.
import ./chime { Pull }
import ./chime_report
import ./dial { hour, minute }
import ./extent { Extent }
import ./fault { Grace }
import ./figures { add_count, add_counted, add_degrees, add_minute, add_seconds, add_time }
import ./findings { Finding, Sweep }
import ./gaps { Uneven }
import ./lanes
import ./movement { Movement, Part, Unit }
import ./place { Kind, Place }
import ./ranking
import ./rhythm { Rhythm }
import ./severity
import ./sweep
import ./terms { is_uncrowded }
import ./trial { Trial }

// Play in the minute cam alone is a fault at both edges of 60 steps, which would bury the rest.
const brief_rows = 3

// All that's found of a movement. Writing the report moves the faults that it lists to the front.
pub type Study {
  watch: read Movement,
  trials: [Trial],  // The plays that it has in place of its file's.
  grace: Grace,
  swept: Sweep,
  measured: Rhythm,
  uneven: List<Uneven>,
  lists_all: Bool,
}
  claim is_uncrowded(@watch) and sweep.has_real_findings(@swept, @watch, @grace)

pub fn Study.new(
  watch: Movement,
  trials: [Trial],
  grace: Grace,
  tolerance: Size,
  lists_all: Bool,
) -> Study {
  proved require is_uncrowded(watch)

  var study = Study {
    watch,
    trials,
    grace,
    swept: sweep.sweep(watch, grace),
    measured: Rhythm(watch),
    uneven: [],
    lists_all,
  }

  study.uneven = gaps.uneven_gaps(study.measured, tolerance)
  study
}

pub fn Study.has_faults(self) -> Bool { @swept.has_findings() or not @uneven.is_empty() }

// There can be thousands of faults, so `drain` may take away what's been written so far.
pub fn Study.add_report<E>(edit self, edit out: Text, drain: fn(edit Text) fails E) {
  out.add("Swept all 43,200 seconds, with each part anywhere within its play.\n")
  if @grace > 0 {
    out.add("The minute may turn up to {@grace} ms early or late.\n")
  }

  for tried in @trials { add_trial(edit out, tried) }
  out.add("\nWRONG STRIKES\n")
  @add_wrong_strikes(edit out, drain)
  out.add("\nUNEVEN GAPS\n")
  @add_uneven_gaps(edit out, drain)
  out.add("\nHAMMER TIMELINES\n")
  @add_timelines(edit out, drain)
}

fn add_trial(edit out: Text, tried: Trial) {
  out.add("The play of {tried.part.label} is taken as ")
  add_degrees(edit out, tried.play)
  out.add("°. The file has ")
  add_degrees(edit out, tried.filed)
  out.add("°.\n")
}

fn Study.rows(self, faults: Int) -> Int {
  if @lists_all { faults } else { min(faults, brief_rows) }
}

fn Study.add_wrong_strikes<E>(edit self, edit out: Text, drain: fn(edit Text) fails E) {
  if not @swept.has_findings() { return out.add("None.\n") }

  add_extent(edit out, @swept)
  drain(edit out)
  for unit in Unit.all {
    count = @swept.findings[Int(unit)].size
    (watch, trials, grace, listed) = (@watch, @trials, @grace, @rows(count))
    edit findings = @swept.findings[Int(unit)]
    ranking.sort_first(edit findings, listed, (a, b) => severity.is_worse(a, b, watch))
    for found in findings[..listed] {
      add_finding(edit out, watch, trials, grace, found)
      drain(edit out)
    }

    if listed < count {
      out.add("\nThe {unit.name} rack has ")
      add_counted(edit out, count - listed, "more fault")
      out.add(", which --all lists.\n")
    }
  }
}

// The totals, and a map with a row for each hour and a mark for each minute.
fn add_extent(edit out: Text, swept: Sweep) {
  extent = Extent(swept)
  out.add("In ")
  add_count(edit out, extent.seconds)
  out.add(" of those seconds, for ")
  add_seconds(edit out, extent.time)
  out.add(" in all.\n\n       :00            :15            :30            :45\n")

  for hours in 0..12 {
    var marks: [Ascii; 60] = ['.'; 60]
    for minutes, wrong in extent.by_minute.chunk(hours, 60) {
      marks[minutes] = if wrong == 0 { '.' } else if wrong < minute { '+' } else { '#' }
    }

    if 1 <= hours <= 9 { out.push(' ') }
    add_minute(edit out, hours * hour)
    out.add("  {marks.as_str()}\n")
  }

  out.add("       . always right   + can be wrong for part of the minute   # for all of it\n")
}

fn add_finding(edit out: Text, watch: Movement, trials: [Trial], grace: Grace, found: Finding) {
  // So a blame that's printed is the one that its replay gives.
  proved require is_uncrowded(watch), sweep.has_a_replay(watch, grace, found)

  example = sweep.example(watch, grace, found)
  out.push('\n')
  chime_report.add_blame(edit out, found.fault())
  out.add("\n  ")
  chime_report.add_reason(edit out, watch, example, grace, found.fault())
  out.add("\n  From ")
  add_time(edit out, found.first)
  out.add(", for ")
  add_seconds(edit out, found.duration)
  out.add(" in all.\n")
  add_replay(edit out, example, trials, grace)
}

// What to give the chime command, after the movement, to make this pull.
fn add_replay(edit out: Text, pull: Pull, trials: [Trial], grace: Grace) {
  out.add("  Replay: ")
  add_time(edit out, pull.time)
  for part in Part.all {
    shift = pull.slack.of(part)
    if shift == 0 { continue }
    out.add(" --slack {part.label}=")
    add_degrees(edit out, shift)
  }

  if grace > 0 { out.add(" --grace {grace}") }
  for tried in trial.needed_for(trials, pull.slack) {
    out.add(" --play {tried.part.label}=")
    add_degrees(edit out, tried.play)
  }

  out.push('\n')
}

fn Study.add_uneven_gaps<E>(edit self, edit out: Text, drain: fn(edit Text) fails E) {
  if @uneven.is_empty() { return out.add("None.\n") }

  var start = 0
  for kind in Kind.all {
    count = @uneven[start..].partition_point(gap => gap.place.kind == kind)
    if count == 0 { continue }
    if start > 0 { out.push('\n') }
    listed = @rows(count)
    edit of_kind = @uneven[start..start + count]
    start += count

    ranking.sort_first(edit of_kind, listed, (a, b) => a.is_worse_than(b))
    if of_kind[0].is_paired {
      out.add("There are only two gaps {kind.label}, and either may be at fault.\n")
    } else {
      out.add("The usual gap {kind.label} is {of_kind[0].standard} ms.\n")
    }

    for gap in of_kind[..listed] {
      add_gap(edit out, gap.place, gap.length)
      add_replay(edit out, @measured.example(gap.place, gap.length), @trials, @grace)
      drain(edit out)
    }

    if listed < count {
      out.add("  It's uneven in ")
      add_counted(edit out, count - listed, "more place")
      out.add(", which --all lists.\n")
    }
  }
}

fn add_gap(edit out: Text, place: Place, length: Int) {
  (unit, index) = (place.kind.unit, place.index)
  out.add("  It can be {length} ms ")
  if place.kind.is_pause {
    out.add("with the {unit.name} rack on step {unit.number(index)} of its cam.\n  ")
  } else {
    out.add("from tooth {index + 2} to tooth {index + 1} of the {unit.name} rack.\n  ")
  }
}

fn Study.add_timelines<E>(self, edit out: Text, drain: fn(edit Text) fails E) {
  drain(edit out)
  last_minute = Pull { time: dial.time_at(hour - minute / 2 - @watch.longest_fall()) }
  @add_drawing(edit out, "The chime for 12:59", last_minute)
  if severity.worst_of(@swept, @watch) is some(worst) {
    drain(edit out)
    @add_drawing(edit out, "\nThe commonest wrong strike", sweep.example(@watch, @grace, worst))
  }

  if ranking.first(@uneven, (a, b) => a.is_worse_than(b)) is some(worst) {
    drain(edit out)
    example = @measured.example(worst.place, worst.length)
    @add_drawing(edit out, "\nThe chime with the most uneven gap", example)
  }
}

fn Study.add_drawing(self, edit out: Text, title: Str, pull: Pull) {
  blows = chime.blows(@watch, pull)
  out.add("{title} is ")
  chime_report.add_tally(edit out, @watch, pull, blows)
  out.add(".\n")
  add_replay(edit out, pull, @trials, @grace)
  lanes.draw(edit out, @watch, blows)
}
