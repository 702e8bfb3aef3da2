// Trying another play with --play.
import random
import server/scenarios { read_file, run_command, write_file }
import ../angle { degrees }
import ../movement { Part }
import ../samples { movements_at_random, sheet_text, with_pieces }
import ./harness {
  expect_the_replays_of, minute_cam_with, refusal, whole_report, with_file, with_watch,
  with_worn_step,
}

test "more play lets a chime's slack go beyond the file's" with scenarios {
  with_worn_step("31.8", "0", () => {
    chimed = run_command("chime watch 2:37:30 --slack minute-rack=0.2 --play minute-rack=0.25")
    expect chimed.stdout.contains("minute rack falls 32° onto step 37")
    expect chimed == whole_report("more_play", exit_code: 1)
  })
}

test "less play holds a chime's slack within it" with scenarios {
  with_worn_step("31.95", "0.02", () => {
    expect run_command("chime watch 2:37:30 --play minute-rack=0.02 --slack minute-rack=0.05")
      == refusal("--slack minute-rack has to be an angle within its play of 0.02")
    expect run_command("chime watch 2:37:30 --play minute-rack=0.02 --slack minute-rack=0.02")
      == run_command("chime watch 2:37:30 --slack minute-rack=0.02")
  })
}

test "less play cures a wrong strike, and the heading says what was tried" with scenarios {
  with_worn_step("31.95", "0.02", () => {
    before = read_file("watch")
    swept = run_command("sweep watch --play minute-rack=0.02")
    expect swept.stdout.contains("""
      The play of minute-rack is taken as 0.02°. The file has 0.1°.

      WRONG STRIKES
      None.
      """)
    expect swept == whole_report("less_play", exit_code: 1)
    expect read_file("watch") == before
  })
}

test "a tick too much play leaves the wrong strike" with scenarios {
  with_worn_step("31.95", "0.02", () => {
    swept = run_command("sweep watch --play minute-rack=0.0300 --all")
    expect swept.stdout.contains("tooth 8 passes its pallet, by 0°.")
    expect swept == whole_report("a_tick_too_much_play", exit_code: 1)
  })
}

test "the plays are listed in the order given, after the grace" with scenarios {
  with_watch(
    [
      ("play 0\n\n[quarter-cam]", "play 0.05\n[quarter-cam]\nedges 0.2 0 0 0\nsurprise 0.5"),
      (
        "[minute-cam]",
        minute_cam_with([(0, "0.2"), (15, "0.2"), (30, "0.2"), (45, "0.2")])
          + "\nplay 0.2\nsurprise 0.5",
      ),
      ("play 0\n\n[governor]", "[governor]"),
    ],
    () => {
      swept = run_command(
        "sweep watch --play minute-cam=0.05 --grace 500 --play slide=0 --play hour-rack=0.05"
      )
      expect swept.stdout.contains("""
        The minute may turn up to 500 ms early or late.
        The play of minute-cam is taken as 0.05°. The file has 0.2°.
        The play of slide is taken as 0°. The file has 0°.
        The play of hour-rack is taken as 0.05°. The file has 0.05°.
        """)
      expect swept == whole_report("several_plays", exit_code: 0)
    },
  )
}

test "a sweep with --play is that of the file with those plays written in, and its replays work"
    with scenarios {
  set_time_limit(120s)
  var rng = random.new(each(0..12))
  for unfitted in movements_at_random(edit rng) {
    is_graced = rng.chance(0.3)
    filed = if is_graced { with_pieces(unfitted, edit rng) } else { copy unfitted }
    grace = if is_graced { rng.between(1, 30_000) } else { 0 }

    // Some hammers get too much, and then the written file is refused.
    var written = copy filed, options = "", heading = "", parts = copy Part.all
    rng.shuffle(edit parts)
    for part in parts[..rng.between(1, parts.size)] {
      (before, play) = (filed.play(part), [0, rng.below(500), rng.below(28_000)][rng.below(3)])
      written.plays[Int(part)] = play
      options.add(" --play {part.label}={degrees(play)}")
      heading.add(
        "The play of {part.label} is taken as {degrees(play)}°. The file has {degrees(before)}°.\n"
      )
    }

    with_file(sheet_text(filed), () => {
      write_file("written", sheet_text(written))
      expected = run_command("sweep written --grace {grace}")
      swept = run_command("sweep watch{options} --grace {grace}")
      expect swept.exit_code == expected.exit_code
      expect swept.stdout.replace("{options}\n", "\n")
        == expected.stdout.replace("\nWRONG STRIKES", "{heading}\nWRONG STRIKES")
      if expected.exit_code != 2 { expect_the_replays_of(swept) }
    })
  }
}
