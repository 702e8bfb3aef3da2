// Puts a sweep into words: the wrong strikes, the uneven gaps, and how the worst of them sound.
import ./angle { degrees }
import ./chime { Pull }
import ./chime_report
import ./dial { hour, minute, minute_text, seconds_text, time_text, twelve_hours }
import ./gaps { Uneven }
import ./lanes
import ./movement { Movement, Part, Unit }
import ./ranking
import ./rhythm { Kind, Place, Rhythm }
import ./sweep { Extent, Finding, Sweep }

// Play in the minute cam alone is a fault at both edges of 60 steps, which would bury the rest.
const brief_rows = 3

pub fn report(
  watch: Movement,
  swept: Sweep,
  measured: Rhythm,
  uneven: [Uneven],
  lists_all: Bool,
) -> Text {
  [
    "Swept all 43,200 seconds, with each part anywhere within its play.\n",
    wrong_strikes(watch, swept, lists_all),
    uneven_gaps(measured, uneven, lists_all),
    timelines(watch, swept, measured, uneven),
  ].join("\n")
}

fn wrong_strikes(watch: Movement, swept: Sweep, lists_all: Bool) -> Text {
  if swept.findings.is_empty() { return "WRONG STRIKES\nNone.\n" }

  extent = swept.extent()
  (seconds, total) = (extent.seconds.with_commas(), seconds_text(extent.time))
  var out =
    "WRONG STRIKES\nIn {seconds} of those seconds, for {total} in all.\n\n{dial_map(extent)}"
  for unit in Unit.all {
    var findings = swept.findings.filter(found => found.unit == unit)
    count = if lists_all { findings.size } else { brief_rows }
    ranking.sort_first(edit findings, count, (a, b) => a.is_worse_than(b, watch))
    listed = if lists_all { findings[..] } else { findings.first_items(brief_rows) }
    for found in listed { out.add("\n{finding_text(watch, found)}") }
    if listed.size < findings.size {
      more = (findings.size - listed.size).with_noun("more fault", "more faults")
      out.add("\nThe {unit.name} rack has {more}, which --all lists.\n")
    }
  }

  out
}

fn finding_text(watch: Movement, found: Finding) -> Text {
  (first, example) = (time_text(found.first), found.example(watch))
  """
    {chime_report.blame(found.fault())}
      {chime_report.reason(watch, example, found.fault())}
      From {first}, for {seconds_text(found.duration)} in all.
      Replay: {arguments(example)}

    """
}

// What to give the chime command, after the movement, to make this pull.
fn arguments(pull: Pull) -> Text {
  var out = time_text(pull.time)
  for part in Part.all {
    shift = pull.slack.of(part)
    if shift != 0 { out.add(" --slack {part.label}={degrees(shift)}") }
  }

  out
}

// A row for each hour, and a mark for each minute.
fn dial_map(extent: Extent) -> Text {
  var out = "       :00            :15            :30            :45\n"
  for row in 0..twelve_hours by hour {
    out.add("{minute_text(row).pad_start(5)}  ")
    for start in row..row + hour by minute {
      wrong = extent.by_minute[start / minute]
      out.add(if wrong == 0 { "." } else if wrong < minute { "+" } else { "#" })
    }

    out.add("\n")
  }

  out + "       . always right   + can be wrong for part of the minute   # for all of it\n"
}

fn uneven_gaps(measured: Rhythm, uneven: [Uneven], lists_all: Bool) -> Text {
  if uneven.is_empty() { return "UNEVEN GAPS\nNone.\n" }

  var paragraphs = List<Text>()
  for kind in Kind.all {
    var of_kind = uneven.filter(gap => gap.place.kind == kind)
    count = if lists_all { of_kind.size } else { brief_rows }
    ranking.sort_first(edit of_kind, count, (a, b) => a.is_worse_than(b))
    first = of_kind.first() else continue
    var out = "The usual gap {kind.label} is {first.usual} ms.\n"
    listed = if lists_all { of_kind[..] } else { of_kind.first_items(brief_rows) }
    for gap in listed {
      out.add("  It can be {gap.length} ms {place_text(gap.place)}.\n")
      out.add("    Replay: {arguments(measured.example(gap.place, gap.length))}\n")
    }

    if listed.size < of_kind.size {
      more = (of_kind.size - listed.size).with_noun("more place", "more places")
      out.add("  It's uneven in {more}, which --all lists.\n")
    }

    paragraphs.push(out)
  }

  "UNEVEN GAPS\n{paragraphs.join("\n")}"
}

fn place_text(place: Place) -> Text {
  unit = place.kind.unit
  if place.kind.is_pause {
    "with the {unit.name} rack on {chime_report.step_name(unit, place.index)} of its cam"
  } else {
    "from tooth {place.index + 2} to tooth {place.index + 1} of the {unit.name} rack"
  }
}

fn timelines(watch: Movement, swept: Sweep, measured: Rhythm, uneven: [Uneven]) -> Text {
  last_minute = Pull { time: dial.time_at(hour - minute / 2 - watch.longest_fall()) }
  var drawings: List<Text> = [drawing(watch, "The chime for 12:59", last_minute)]
  if ranking.first(swept.findings, (a, b) => a.is_worse_than(b, watch)) is some(worst) {
    drawings.push(drawing(watch, "The commonest wrong strike", worst.example(watch)))
  }

  if ranking.first(uneven, (a, b) => a.is_worse_than(b)) is some(worst) {
    example = measured.example(worst.place, worst.length)
    drawings.push(drawing(watch, "The chime with the most uneven gap", example))
  }

  "HAMMER TIMELINES\n{drawings.join("\n")}"
}

fn drawing(watch: Movement, title: Str, pull: Pull) -> Text {
  "{title} is {chime_report.tally(watch, pull)}.\n  Replay: {arguments(pull)}\n"
    + lanes.draw(watch, pull)
}
