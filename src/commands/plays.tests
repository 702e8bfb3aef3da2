// Trying another play with --play.
import random
import server/scenarios { CommandResult, read_file, run_command, write_file }
import ../angle { degrees }
import ../movement { Part }
import ../samples { movements_at_random, sheet_text, with_pieces }
import ./harness { expect_the_replays_of, minute_cam_with, refusal, with_watch, with_worn_step }

test "more play lets a chime's slack go beyond the file's" with scenarios {
  expected = """
    Pulled at 2:37:30.000. The racks have landed at 2:37:30.040.
    It strikes 2 hours, 2 quarters and 8 minutes, which is WRONG for 2:37.

    The minute rack, on step 37 of the minute cam, strikes 8 minutes for 7 minutes.
    The rack falls so far that tooth 8 passes its pallet, by 0°.

    high  ..............................|..............|............|.......|.......|.....
    low   .....|.........|...................|..............|.............................
          0 s                 1 s                 2 s                 3 s
    high  ..|.......|.......|.......|.......|
    low   ...................................
          4 s                 5 s

      after        hands     gap  contact
    0.040 s  2:37:30.040          hour rack falls 12.5° onto step 2
    0.040 s  2:37:30.040          quarter rack falls 16.5° onto step 2
    0.040 s  2:37:30.040          minute rack falls 32° onto step 37
    0.290 s  2:37:30.290          low hammer strikes, off hour tooth 2
    0.790 s  2:37:30.790  500 ms  low hammer strikes, off hour tooth 1
    1.540 s  2:37:31.540  750 ms  high hammer strikes, off quarter tooth 4
    1.790 s  2:37:31.790  250 ms  low hammer strikes, off quarter tooth 3
    2.290 s  2:37:32.290  500 ms  high hammer strikes, off quarter tooth 2
    2.540 s  2:37:32.540  250 ms  low hammer strikes, off quarter tooth 1
    2.940 s  2:37:32.940  400 ms  high hammer strikes, off minute tooth 8
    3.340 s  2:37:33.340  400 ms  high hammer strikes, off minute tooth 7
    3.740 s  2:37:33.740  400 ms  high hammer strikes, off minute tooth 6
    4.140 s  2:37:34.140  400 ms  high hammer strikes, off minute tooth 5
    4.540 s  2:37:34.540  400 ms  high hammer strikes, off minute tooth 4
    4.940 s  2:37:34.940  400 ms  high hammer strikes, off minute tooth 3
    5.340 s  2:37:35.340  400 ms  high hammer strikes, off minute tooth 2
    5.740 s  2:37:35.740  400 ms  high hammer strikes, off minute tooth 1

    """
  with_worn_step("31.8", "0", () => {
    expect run_command("chime watch 2:37:30 --slack minute-rack=0.2 --play minute-rack=0.25")
      == CommandResult { exit_code: 1, stdout: expected }
  })
}

test "less play holds a chime's slack within it" with scenarios {
  with_worn_step("31.95", "0.02", () => {
    expect run_command("chime watch 2:37:30 --play minute-rack=0.02 --slack minute-rack=0.05")
      == refusal("--slack minute-rack has to be an angle within its play of 0.02")
    expect run_command("chime watch 2:37:30 --play minute-rack=0.02 --slack minute-rack=0.02")
      == run_command("chime watch 2:37:30 --slack minute-rack=0.02")
  })
}

test "less play cures a wrong strike, and the heading says what was tried" with scenarios {
  expected = """
    Swept all 43,200 seconds, with each part anywhere within its play.
    The play of minute-rack is taken as 0.02°. The file has 0.1°.

    WRONG STRIKES
    None.

    UNEVEN GAPS
    The usual gap from the quarters to the minutes is 600 ms.
      It can be 799 ms with the minute rack on step 37 of its cam.
        Replay: 12:37:29.960 --slack minute-rack=0.02 --slack high-hammer=-0.02

    HAMMER TIMELINES
    The chime for 12:59 is 12 hours, 3 quarters and 14 minutes.
      Replay: 12:59:29.960
    high  ................................................................................
    low   .....|.........|.........|.........|.........|.........|.........|.........|....
          0 s                 1 s                 2 s                 3 s
    high  ..................................................|..............|..............
    low   .....|.........|.........|.........|...................|..............|.........
          4 s                 5 s                 6 s                 7 s
    high  |................|.......|.......|.......|.......|.......|.......|.......|......
    low   .....|..........................................................................
          8 s                 9 s                 10 s                11 s
    high  .|.......|.......|.......|.......|.......|
    low   ..........................................
          12 s                13 s                14 s

    The chime with the most uneven gap is 12 hours, 2 quarters and 7 minutes.
      Replay: 12:37:29.960 --slack minute-rack=0.02 --slack high-hammer=-0.02
    high  ................................................................................
    low   .....|.........|.........|.........|.........|.........|.........|.........|....
          0 s                 1 s                 2 s                 3 s
    high  ..................................................|..............|..............
    low   .....|.........|.........|.........|...................|..............|.........
          4 s                 5 s                 6 s                 7 s
    high  ......|.......|.......|.......|.......|.......|.......|
    low   .......................................................
          8 s                 9 s                 10 s

    """
  with_worn_step("31.95", "0.02", () => {
    before = read_file("watch")
    expect run_command("sweep watch --play minute-rack=0.02")
      == CommandResult { exit_code: 1, stdout: expected }
    expect read_file("watch") == before
  })
}

test "a tick too much play leaves the wrong strike" with scenarios {
  expected = """
    Swept all 43,200 seconds, with each part anywhere within its play.
    The play of minute-rack is taken as 0.03°. The file has 0.1°.

    WRONG STRIKES
    In 720 of those seconds, for 720.000 s in all.

           :00            :15            :30            :45
    12:00  .....................................#......................
     1:00  .....................................#......................
     2:00  .....................................#......................
     3:00  .....................................#......................
     4:00  .....................................#......................
     5:00  .....................................#......................
     6:00  .....................................#......................
     7:00  .....................................#......................
     8:00  .....................................#......................
     9:00  .....................................#......................
    10:00  .....................................#......................
    11:00  .....................................#......................
           . always right   + can be wrong for part of the minute   # for all of it

    The minute rack, on step 37 of the minute cam, strikes 8 minutes for 7 minutes.
      The rack falls so far that tooth 8 passes its pallet, by 0°.
      From 12:37:00.000, for 720.000 s in all.
      Replay: 12:36:59.960 --slack minute-rack=0.03 --slack high-hammer=-0.02

    UNEVEN GAPS
    The usual gap from the quarters to the minutes is 600 ms.
      It can be 800 ms with the minute rack on step 37 of its cam.
        Replay: 12:37:29.960 --slack minute-rack=0.03 --slack high-hammer=-0.0199

    HAMMER TIMELINES
    The chime for 12:59 is 12 hours, 3 quarters and 14 minutes.
      Replay: 12:59:29.960
    high  ................................................................................
    low   .....|.........|.........|.........|.........|.........|.........|.........|....
          0 s                 1 s                 2 s                 3 s
    high  ..................................................|..............|..............
    low   .....|.........|.........|.........|...................|..............|.........
          4 s                 5 s                 6 s                 7 s
    high  |................|.......|.......|.......|.......|.......|.......|.......|......
    low   .....|..........................................................................
          8 s                 9 s                 10 s                11 s
    high  .|.......|.......|.......|.......|.......|
    low   ..........................................
          12 s                13 s                14 s

    The commonest wrong strike is 12 hours, 2 quarters and 8 minutes.
      Replay: 12:36:59.960 --slack minute-rack=0.03 --slack high-hammer=-0.02
    high  ................................................................................
    low   .....|.........|.........|.........|.........|.........|.........|.........|....
          0 s                 1 s                 2 s                 3 s
    high  ..................................................|..............|............|.
    low   .....|.........|.........|.........|...................|..............|.........
          4 s                 5 s                 6 s                 7 s
    high  ......|.......|.......|.......|.......|.......|.......|
    low   .......................................................
          8 s                 9 s                 10 s

    The chime with the most uneven gap is 12 hours, 2 quarters and 7 minutes.
      Replay: 12:37:29.960 --slack minute-rack=0.03 --slack high-hammer=-0.0199
    high  ................................................................................
    low   .....|.........|.........|.........|.........|.........|.........|.........|....
          0 s                 1 s                 2 s                 3 s
    high  ..................................................|..............|..............
    low   .....|.........|.........|.........|...................|..............|.........
          4 s                 5 s                 6 s                 7 s
    high  ......|.......|.......|.......|.......|.......|.......|
    low   .......................................................
          8 s                 9 s                 10 s

    """
  with_worn_step("31.95", "0.02", () => {
    expect run_command("sweep watch --play minute-rack=0.0300 --all")
      == CommandResult { exit_code: 1, stdout: expected }
  })
}

test "the plays are listed in the order given, after the grace" with scenarios {
  expected = """
    Swept all 43,200 seconds, with each part anywhere within its play.
    The minute may turn up to 500 ms early or late.
    The play of minute-cam is taken as 0.05°. The file has 0.2°.
    The play of slide is taken as 0°. The file has 0°.
    The play of hour-rack is taken as 0.05°. The file has 0.05°.

    WRONG STRIKES
    None.

    UNEVEN GAPS
    None.

    HAMMER TIMELINES
    The chime for 12:59 is 12 hours, 3 quarters and 14 minutes.
      Replay: 12:59:29.960 --grace 500
    high  ................................................................................
    low   .....|.........|.........|.........|.........|.........|.........|.........|....
          0 s                 1 s                 2 s                 3 s
    high  ..................................................|..............|..............
    low   .....|.........|.........|.........|...................|..............|.........
          4 s                 5 s                 6 s                 7 s
    high  |................|.......|.......|.......|.......|.......|.......|.......|......
    low   .....|..........................................................................
          8 s                 9 s                 10 s                11 s
    high  .|.......|.......|.......|.......|.......|
    low   ..........................................
          12 s                13 s                14 s

    """
  with_watch(
    [
      ("play 0\n\n[quarter-cam]", "play 0.05\n[quarter-cam]\nedges 0.2 0 0 0\nsurprise 0.5"),
      (
        "[minute-cam]",
        minute_cam_with([(0, "0.2"), (15, "0.2"), (30, "0.2"), (45, "0.2")])
          + "\nplay 0.2\nsurprise 0.5",
      ),
      ("play 0\n\n[governor]", "[governor]"),
    ],
    () => {
      expect run_command(
        "sweep watch --play minute-cam=0.05 --grace 500 --play slide=0 --play hour-rack=0.05"
      ) == CommandResult { stdout: expected }
    },
  )
}

test "a sweep with --play is that of the file with those plays written in, and its replays work"
    with scenarios {
  set_time_limit(120s)
  var rng = random.new(each(0..12))
  for unfitted in movements_at_random(edit rng) {
    is_graced = rng.chance(0.3)
    filed = if is_graced { with_pieces(unfitted, edit rng) } else { copy unfitted }
    grace = if is_graced { rng.between(1, 30_000) } else { 0 }

    // Some hammers get too much, and then the written file is refused.
    var written = copy filed, options = "", heading = "", parts = copy Part.all
    rng.shuffle(edit parts)
    for part in parts[..rng.between(1, parts.size)] {
      (before, play) = (filed.play(part), [0, rng.below(500), rng.below(28_000)][rng.below(3)])
      written.plays[Int(part)] = play
      options.add(" --play {part.label}={degrees(play)}")
      heading.add(
        "The play of {part.label} is taken as {degrees(play)}°. The file has {degrees(before)}°.\n"
      )
    }

    with_watch([], () => {
      write_file("watch", sheet_text(filed))
      write_file("written", sheet_text(written))
      expected = run_command("sweep written --grace {grace}")
      swept = run_command("sweep watch{options} --grace {grace}")
      expect swept.exit_code == expected.exit_code
      expect swept.stdout.replace("{options}\n", "\n")
        == expected.stdout.replace("\nWRONG STRIKES", "{heading}\nWRONG STRIKES")
      if expected.exit_code != 2 { expect_the_replays_of(swept) }
    })
  }
}
