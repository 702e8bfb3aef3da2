// What the tests in this folder share. They run the real main on a simulated machine.
import server/scenarios { CommandResult, run_command, write_file }
import ../angle
import ../main
import ../movement { Movement, Unit }
import ../samples { altered, altered_text, sheet_text }

// Runs a test's commands beside a file called watch, which holds this text.
pub fn with_file(contents: [u8], scene: fn()) {
  scenarios.run(main.main, autostart: false, () => {
    write_file("watch", contents)
    scene()
  })
}

// The file is the perfect one with these changes.
pub fn with_watch(changes: [(Str, Str)], scene: fn()) { with_file(altered_text(changes), scene) }

// The heading of the minute cam, with so many degrees for each of these steps' edges.
pub fn minute_cam_with(edges: [(Int, Str)]) -> Text {
  var all = List.filled_by(60, _ => "0")
  for (step, degrees) in edges { all[step] = degrees }
  "[minute-cam]\nedges {all.join(" ")}"
}

fn with_minute_depth(take watch: Movement, step: Int, depth: Str) -> Movement {
  watch.cams[Int(Unit.minute)].steps[step].depth =
    angle.read_degrees(depth) else panic("that's an angle")
  watch
}

// Step 37 of the minute cam is worn to this depth, and its rack has a play of 0.1.
pub fn with_worn_step(depth: Str, high_hammer_play: Str, scene: fn()) {
  loose = altered([
    ("[minute-rack]", "[minute-rack]\nplay 0.1"),
    ("[high-hammer]\nplay 0", "[high-hammer]\nplay {high_hammer_play}"),
  ])

  with_file(sheet_text(with_minute_depth(loose, 37, depth)), scene)
}

// The quarter piece is only out at 12:59:59 if the hour rack is on step 1, which barely strikes.
pub fn with_shallow_hour(low_hammer_play: Str, scene: fn()) {
  shallow = altered([
    ("depths 7.5", "depths 5.01"),
    ("edges  0", "edges -0.1"),
    ("[quarter-cam]", "[quarter-cam]\nsurprise 0.5"),
    ("[low-hammer]\nplay 0", "[low-hammer]\nplay {low_hammer_play}"),
  ])

  with_file(sheet_text(with_minute_depth(shallow, 59, "58.5")), scene)
}

const reports = embed "reports/"

// A run that prints just the report of this name. Most sweeps draw the same chime for 12:59, so a
// report has the line <perfect_12_59> in place of that drawing.
pub fn whole_report(name: Str, exit_code: u8) -> CommandResult {
  stdout = report_text(name).replace("<perfect_12_59>\n", report_text("perfect_12_59"))
  CommandResult { exit_code, stdout }
}

fn report_text(name: Str) -> Text {
  (_, bytes) =
    reports.first_where(((file, _)) => file == "{name}.txt") else panic("reports/ has that file")
  bytes.utf8_lossy()
}

pub fn refusal(message: Str) -> CommandResult {
  CommandResult { exit_code: 2, stderr: "repeater: {message}\n" }
}

// What a sweep says of the gaps, without its heading.
pub fn gaps_in(result: CommandResult) -> Text {
  (_, some(rest)) = result.stdout.cut_text("UNEVEN GAPS\n") else panic("a sweep has that heading")
  rest.cut_text("\nHAMMER TIMELINES").0
}

// Gives chime the replay of each wrong strike and each gap that this sweep lists.
pub fn expect_the_replays_of(swept: CommandResult) {
  lines = swept.stdout.lines()
  var replayed = 0
  for index, line in lines {
    if line.contains(" rack, on step ") {
      again = run_command("chime watch {lines[index + 3].trim_prefix("  Replay: ")}")
      expect again.exit_code == 1 and again.stdout.contains("{line}\n{lines[index + 1].trim()}\n")
      replayed += 1
    } else if line.strip_prefix("  It can be ") is some(rest) {
      again = run_command("chime watch {lines[index + 1].trim_prefix("    Replay: ")}")
      expect again.stdout.contains(" {rest.cut(' ').0} ms  ")
      replayed += 1
    }
  }

  expect swept.exit_code == if replayed == 0 { 0 } else { 1 }
}
