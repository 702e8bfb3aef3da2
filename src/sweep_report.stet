// Puts a sweep into words: where the wrong strikes are, who's to blame, and how they sound.
import ./angle { degrees }
import ./chime { Pull }
import ./chime_report
import ./dial { hour, minute, minute_text, second, seconds_text, time_text, twelve_hours }
import ./lanes
import ./movement { Movement, Part, Unit }
import ./sweep { Finding, Span, Sweep }

// Play in the minute cam alone is a fault at both edges of 60 steps, which would bury the rest.
const brief_rows = 3

pub fn report(watch: Movement, swept: Sweep, lists_all: Bool) -> Text {
  [
    "Swept all 43,200 seconds, with each part anywhere within its play.\n",
    wrong_strikes(watch, swept, lists_all),
    timelines(watch, swept),
  ].join("\n")
}

fn wrong_strikes(watch: Movement, swept: Sweep, lists_all: Bool) -> Text {
  if swept.findings.is_empty() { return "WRONG STRIKES\nNone.\n" }

  seconds = swept.periods_touched(second).with_commas()
  total = seconds_text(swept.wrong_time(Span { start: 0, end: twelve_hours }))
  var out = "WRONG STRIKES\nIn {seconds} of those seconds, for {total} in all.\n\n{dial_map(swept)}"
  for unit in Unit.all {
    findings = worst_first(swept.findings.filter(found => found.fault.unit == unit))
    listed = if lists_all { findings[..] } else { findings.first_items(brief_rows) }
    for found in listed { out.add("\n{finding_text(watch, found)}") }
    if listed.size < findings.size {
      more = (findings.size - listed.size).with_noun("more fault", "more faults")
      out.add("\nThe {unit.name} rack has {more}, which --all lists.\n")
    }
  }

  out
}

// The likeliest to be heard, and among those the furthest out.
fn worst_first(findings: [Finding]) -> List<Finding> {
  findings.sorted_by(found => (-found.duration, -(found.fault.struck - found.fault.due).abs()))
}

fn finding_text(watch: Movement, found: Finding) -> Text {
  first = time_text(chime.time_shown(watch, found.example))
  """
    {chime_report.blame(found.fault)}
      {chime_report.reason(watch, found.example, found.fault)}
      From {first}, for {seconds_text(found.duration)} in all.
      Replay: {arguments(found.example)}

    """
}

// What to give the chime command, after the movement, to make this pull.
fn arguments(pull: Pull) -> Text {
  var out = time_text(pull.time)
  for part in Part.all {
    shift = pull.slack.of(part)
    if shift != 0 { out.add(" --slack {part.label}={degrees(shift)}") }
  }

  out
}

// A row for each hour, and a mark for each minute.
fn dial_map(swept: Sweep) -> Text {
  var out = "       :00            :15            :30            :45\n"
  for row in 0..twelve_hours by hour {
    out.add("{minute_text(row).pad_start(5)}  ")
    for start in row..row + hour by minute {
      wrong = swept.wrong_time(Span { start, end: start + minute })
      out.add(if wrong == 0 { "." } else if wrong < minute { "+" } else { "#" })
    }

    out.add("\n")
  }

  out + "       . always right   + can be wrong for part of the minute   # for all of it\n"
}

fn timelines(watch: Movement, swept: Sweep) -> Text {
  last_minute = Pull { time: dial.time_at(hour - minute / 2 - watch.longest_fall()) }
  var drawings: List<Text> = [drawing(watch, "The chime for 12:59", last_minute)]
  if worst_first(swept.findings).first() is some(worst) {
    drawings.push(drawing(watch, "The commonest wrong strike", worst.example))
  }

  "HAMMER TIMELINES\n{drawings.join("\n")}"
}

fn drawing(watch: Movement, title: Str, pull: Pull) -> Text {
  "{title} is {chime_report.tally(watch, pull)}.\n  Replay: {arguments(pull)}\n"
    + lanes.draw(watch, pull)
}
