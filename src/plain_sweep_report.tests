// The plain report of a sweep, for the tests to compare with. It makes a text for every piece.
import ./angle { degrees }
import ./chime { Pull }
import ./dial { hour, minute, second, twelve_hours }
import ./fault { Grace }
import ./movement { Movement, Part, Unit }
import ./place { Kind, Place }
import ./plain_chime_report { minute_text, seconds_text, time_text }
import ./plain_gaps { Uneven }
import ./plain_sweep { Finding, Span, Sweep, worst_first }

const brief_rows = 3

pub fn report(
  watch: Movement,
  grace: Grace,
  swept: Sweep,
  uneven: [Uneven],
  lists_all: Bool,
) -> Text {
  allowance = if grace > 0 { "The minute may turn up to {grace} ms early or late.\n" } else { "" }
  text = [
    "Swept all 43,200 seconds, with each part anywhere within its play.\n{allowance}",
    wrong_strikes(watch, grace, swept, lists_all),
    uneven_gaps(uneven, lists_all),
    timelines(watch, swept, uneven),
  ].join("\n")

  ending = if grace > 0 { " --grace {grace}" } else { "" }
  text.lines()
    .map(line => if line.contains("Replay: ") { "{line}{ending}\n" } else { "{line}\n" })
    .join("")
}

fn wrong_strikes(watch: Movement, grace: Grace, swept: Sweep, lists_all: Bool) -> Text {
  if swept.findings.is_empty() { return "WRONG STRIKES\nNone.\n" }

  seconds = swept.periods_touched(second).with_commas()
  total = seconds_text(swept.wrong_time(Span { start: 0, end: twelve_hours }))
  var out = "WRONG STRIKES\nIn {seconds} of those seconds, for {total} in all.\n\n{dial_map(swept)}"
  for unit in Unit.all {
    findings = worst_first(watch, swept.findings.filter(found => found.fault.unit == unit))
    listed = if lists_all { findings[..] } else { findings.first_items(brief_rows) }
    for found in listed { out.add("\n{finding_text(watch, grace, found)}") }
    if listed.size < findings.size {
      more = (findings.size - listed.size).with_noun("more fault", "more faults")
      out.add("\nThe {unit.name} rack has {more}, which --all lists.\n")
    }
  }

  out
}

fn finding_text(watch: Movement, grace: Grace, found: Finding) -> Text {
  first = time_text(chime.time_shown(watch, found.example))
  """
    {plain_chime_report.blame(found.fault)}
      {plain_chime_report.reason(watch, found.example, grace, found.fault)}
      From {first}, for {seconds_text(found.duration)} in all.
      Replay: {arguments(found.example)}

    """
}

// What to give the chime command, after the movement, to make this pull.
fn arguments(pull: Pull) -> Text {
  var out = time_text(pull.time)
  for part in Part.all {
    shift = pull.slack.of(part)
    if shift != 0 { out.add(" --slack {part.label}={degrees(shift)}") }
  }

  out
}

// A row for each hour, and a mark for each minute.
fn dial_map(swept: Sweep) -> Text {
  var out = "       :00            :15            :30            :45\n"
  for row in 0..twelve_hours by hour {
    out.add("{minute_text(row).pad_start(5)}  ")
    for start in row..row + hour by minute {
      wrong = swept.wrong_time(Span { start, end: start + minute })
      out.add(if wrong == 0 { "." } else if wrong < minute { "+" } else { "#" })
    }

    out.add("\n")
  }

  out + "       . always right   + can be wrong for part of the minute   # for all of it\n"
}

fn uneven_gaps(uneven: [Uneven], lists_all: Bool) -> Text {
  if uneven.is_empty() { return "UNEVEN GAPS\nNone.\n" }

  var paragraphs = List<Text>()
  for kind in Kind.all {
    of_kind = uneven.filter(gap => gap.place.kind == kind)
    first = of_kind.first() else continue
    var out = if first.is_paired {
      "There are only two gaps {kind.label}, and either may be at fault.\n"
    } else {
      "The usual gap {kind.label} is {first.standard} ms.\n"
    }

    listed = if lists_all { of_kind[..] } else { of_kind.first_items(brief_rows) }
    for gap in listed {
      out.add("  It can be {gap.length} ms {place_text(gap.place)}.\n")
      out.add("    Replay: {arguments(gap.example)}\n")
    }

    if listed.size < of_kind.size {
      more = (of_kind.size - listed.size).with_noun("more place", "more places")
      out.add("  It's uneven in {more}, which --all lists.\n")
    }

    paragraphs.push(out)
  }

  "UNEVEN GAPS\n{paragraphs.join("\n")}"
}

fn place_text(place: Place) -> Text {
  unit = place.kind.unit
  if place.kind.is_pause {
    "with the {unit.name} rack on {plain_chime_report.step_name(unit, place.index)} of its cam"
  } else {
    "from tooth {place.index + 2} to tooth {place.index + 1} of the {unit.name} rack"
  }
}

fn timelines(watch: Movement, swept: Sweep, uneven: [Uneven]) -> Text {
  last_minute = Pull { time: dial.time_at(hour - minute / 2 - watch.longest_fall()) }
  var drawings: List<Text> = [drawing(watch, "The chime for 12:59", last_minute)]
  if worst_first(watch, swept.findings).first() is some(worst) {
    drawings.push(drawing(watch, "The commonest wrong strike", worst.example))
  }

  if uneven.first() is some(worst) {
    drawings.push(drawing(watch, "The chime with the most uneven gap", worst.example))
  }

  "HAMMER TIMELINES\n{drawings.join("\n")}"
}

fn drawing(watch: Movement, title: Str, pull: Pull) -> Text {
  "{title} is {plain_chime_report.tally(watch, pull)}.\n  Replay: {arguments(pull)}\n"
    + plain_chime_report.draw(watch, pull)
}
