// The replays that sweep prints, as chime takes them.
import random
import server/scenarios { run_command }
import ../movement { Movement }
import ../samples { movements_at_random, sheet_text, with_pieces }
import ./harness { expect_the_replays_of, whole_report, with_file, with_watch, with_worn_step }

// The proofs end at a finding's pull, and this follows it through the printed words and back in.
fn expect_each_printed_replay(watch: Movement, options: Str) {
  with_file(sheet_text(watch), () => {
    swept = run_command("sweep watch{options}")
    for line in swept.stdout.lines() {
      if line.contains("Replay: ") { expect line.ends_with(options) }
    }

    expect_the_replays_of(swept)
  })
}

test "each printed replay shows its fault or its gap, however far out the movement is"
    with scenarios {
  set_time_limit(120s)
  var rng = random.new(each(0..15))
  for watch in movements_at_random(edit rng) {
    expect_each_printed_replay(watch, "")
    expect_each_printed_replay(with_pieces(watch, edit rng), " --grace {rng.between(1, 30_000)}")
  }
}

test "a replay repeats --play just if its slack is beyond the file's play" with scenarios {
  with_worn_step("31.8", "0", () => {
    swept = run_command("sweep watch --play minute-rack=0.2 --grace 5 --play slide=1")
    expect swept.stdout.contains(
      " 12:36:59.960 --slack minute-rack=0.2 --grace 5 --play minute-rack=0.2 --play slide=1\n"
    )
    expect swept.stdout.contains("  Replay: 12:59:29.960 --grace 5\n")
    expect_the_replays_of(swept)
  })

  // Each replay's slack is at the very end of the file's play.
  with_worn_step("31.95", "0.02", () => {
    swept = run_command("sweep watch --play minute-rack=0.1 --play slide=1")
    expect swept.stdout.contains(" --slack minute-rack=0.1 --slack high-hammer=-0.02\n")
    expect not swept.stdout.contains("--play")
  })
}

test "a drawing's replay repeats --play too" with scenarios {
  with_watch([("[quarter-cam]", "[quarter-cam]\nplay 0.02")], () => {
    swept = run_command("sweep watch --play quarter-cam=0.05 --play slide=0")
    expect swept.stdout.contains("""
      The commonest wrong strike is 12 hours, 3 quarters and 0 minutes.
        Replay: 11:59:59.960 --slack quarter-cam=0.05 --play quarter-cam=0.05 --play slide=0
      """)
    expect swept == whole_report("more_cam_play", exit_code: 1)
  })
}

test "a replay with more play in one hammer keeps the other's less" with scenarios {
  with_watch([("[low-hammer]\nplay 0", "[low-hammer]\nplay 2")], () => {
    swept = run_command("sweep watch --play high-hammer=2.1 --play low-hammer=0")
    expect swept.stdout.contains("high-hammer=-2.1 --play high-hammer=2.1 --play low-hammer=0\n")
    expect_the_replays_of(swept)
  })
}
