// These tests run the real main on a simulated machine.
import random
import server/scenarios { CommandResult, read_file, run_command, start_command, write_file }
import ./samples { altered_text, movements_at_random, sheet_text, with_pieces }

// Runs a test's commands beside a file called watch, which is the perfect one with these changes.
fn with_watch(changes: [(Str, Str)], scene: fn()) {
  scenarios.run(main, autostart: false, () => {
    write_file("watch", altered_text(changes))
    scene()
  })
}

fn refusal(message: Str) -> CommandResult {
  CommandResult { exit_code: 2, stderr: "repeater: {message}\n" }
}

test "a chime lists every contact, as the minute turns" with scenarios {
  expected = """
    Pulled at 1:15:59.000. The racks have landed at 1:15:59.040.
    It strikes 1 hour, 1 quarter and 0 minutes, which is right for 1:15.

    high  ....................|.....
    low   .....|...................|
          0 s                 1 s

      after        hands     gap  contact
    0.040 s  1:15:59.040          hour rack falls 7.5° onto step 1
    0.040 s  1:15:59.040          quarter rack falls 9° onto step 1
    0.040 s  1:15:59.040          minute rack falls 2° onto step 15
    0.290 s  1:15:59.290          low hammer strikes, off hour tooth 1
    1.000 s  1:16:00.000          the minute turns
    1.000 s  1:16:00.000          minute cam brings up step 16
    1.040 s  1:16:00.040  750 ms  high hammer strikes, off quarter tooth 2
    1.290 s  1:16:00.290  250 ms  low hammer strikes, off quarter tooth 1

    """
  with_watch([], () => {
    expect run_command("chime watch 1:15:59") == CommandResult { stdout: expected }
  })
}

test "an incomplete pull strikes nothing, and isn't a fault" with scenarios {
  expected =
    "Pulled at 1:00:00.000, 99% of the way. The hammers stay locked, and nothing strikes.\n"
  with_watch([], () => {
    expect run_command("chime watch 1:00 --pull 99") == CommandResult { stdout: expected }
  })
}

test "a wrong chime names its rack and step, and exits with 1" with scenarios {
  expected = """
    Pulled at 12:10:00.000.
    It strikes nothing, which is WRONG for 12:10.

    The hour rack, on step 12 of the hour cam, strikes 0 hours for 12 hours.
    The slide stops 0.5° short of the step, so the hammers stay locked.

    """
  with_watch([("play 0", "play 3")], () => {
    expect run_command("chime watch 12:10").exit_code == 0
    expect run_command("chime watch 12:10 --slack slide=-3")
      == CommandResult { exit_code: 1, stdout: expected }
  })
}

test "a perfect movement sweeps clean" with scenarios {
  with_watch([], () => {
    result = run_command("sweep watch")
    expect result.exit_code == 0 and result.stdout.contains("WRONG STRIKES\nNone.\n")
    expect result.stdout.contains("UNEVEN GAPS\nNone.\n")
    expect result.stdout.contains("The chime for 12:59 is 12 hours, 3 quarters and 14 minutes.")
  })
}

test "a sweep maps the wrong minutes, and blames each" with scenarios {
  with_watch([("26 30", "26 27.9"), ("edges  0", "edges 0.05")], () => {
    result = run_command("sweep watch")
    expect result.exit_code == 1
    expect result.stdout.contains("""
      In 721 of those seconds, for 720.500 s in all.

             :00            :15            :30            :45
      12:00  .......#....................................................
       1:00  +......#....................................................
      """)
    expect result.stdout.contains("""
      The hour rack, on step 12 of the hour cam, strikes 12 hours for 1 hour.
        It should be on step 1, which has yet to arrive.
        From 1:00:00.000, for 0.500 s in all.
        Replay: 12:59:59.960

      The minute rack, on step 7 of the minute cam, strikes 6 minutes for 7 minutes.
      """)
  })
}

test "a long list of faults is cut short, and each can be replayed" with scenarios {
  play = [
    ("[minute-cam]", "[minute-cam]\nplay 0.01"),
    ("play 0\n\n[quarter-cam]", "play 2.6\n[quarter-cam]"),
  ]
  with_watch(play, () => {
    expect run_command("sweep watch").stdout.contains("The minute rack has 117 more faults")
    lines = run_command("sweep watch --all").stdout.lines().map(line => copy line)
    var replayed = 0
    for index, line in lines {
      if not line.contains(" rack, on step ") { continue }
      again = run_command("chime watch {lines[index + 3].trim_prefix("  Replay: ")}")
      expect again.exit_code == 1 and again.stdout.contains("{line}\n{lines[index + 1].trim()}\n")
      replayed += 1
    }

    // Both edges of each minute step, and both ends of the hour rack's play on each of its steps.
    expect replayed == 120 + 24
  })
}

// The proofs end at a finding's pull, and this follows it through the printed words and back in.
fn expect_each_printed_replay(watch: Movement, options: Str) {
  with_watch([], () => {
    write_file("watch", sheet_text(watch))
    swept = run_command("sweep watch{options}")
    for line in swept.stdout.lines() {
      if line.contains("Replay: ") { expect line.ends_with(options) }
    }

    expect_the_replays_of(swept)
  })
}

fn expect_the_replays_of(swept: CommandResult) {
  lines = swept.stdout.lines()
  var replayed = 0
  for index, line in lines {
    if line.contains(" rack, on step ") {
      again = run_command("chime watch {lines[index + 3].trim_prefix("  Replay: ")}")
      expect again.exit_code == 1 and again.stdout.contains("{line}\n{lines[index + 1].trim()}\n")
      replayed += 1
    } else if line.strip_prefix("  It can be ") is some(rest) {
      again = run_command("chime watch {lines[index + 1].trim_prefix("    Replay: ")}")
      expect again.stdout.contains(" {rest.cut(' ').0} ms  ")
      replayed += 1
    }
  }

  expect swept.exit_code == if replayed == 0 { 0 } else { 1 }
}

test "each printed replay shows its fault or its gap, however far out the movement is"
    with scenarios {
  set_time_limit(120s)
  var rng = random.new(each(0..15))
  for watch in movements_at_random(edit rng) {
    expect_each_printed_replay(watch, "")
    expect_each_printed_replay(with_pieces(watch, edit rng), " --grace {rng.between(1, 30_000)}")
  }
}

test "an uneven gap is a fault, unless the tolerance allows it" with scenarios {
  with_watch([("40 45 50", "40 45.6 50"), ("26 30", "26 30.4")], () => {
    result = run_command("sweep watch")
    expect result.exit_code == 1 and result.stdout.contains("""
      WRONG STRIKES
      None.

      UNEVEN GAPS
      The usual gap between hours is 500 ms.
        It can be 440 ms from tooth 10 to tooth 9 of the hour rack.
          Replay: 12:00:29.960
        It can be 560 ms from tooth 9 to tooth 8 of the hour rack.
          Replay: 12:00:29.960

      The usual gap from the hours to the minutes is 900 ms.
        It can be 940 ms with the minute rack on step 7 of its cam.
          Replay: 12:07:29.960
      """)
    expect run_command("chime watch 12:07:29.960").stdout.contains("940 ms  high hammer")
    expect run_command("sweep watch --tolerance 60").exit_code == 0
  })
}

// What a sweep says of the gaps, without its heading.
fn gaps_in(result: CommandResult) -> Text {
  (_, some(rest)) = result.stdout.cut_text("UNEVEN GAPS\n") else panic("a sweep has that heading")
  rest.cut_text("\nHAMMER TIMELINES").0
}

test "a bent quarter tooth isn't blamed on the other gap between quarters" with scenarios {
  with_watch([("11.5 14", "10.9 14")], () => {
    result = run_command("sweep watch")
    expect result.exit_code == 1
    expect gaps_in(result) == """
      The usual gap within a quarter is 250 ms.
        It can be 310 ms from tooth 4 to tooth 3 of the quarter rack.
          Replay: 12:30:29.960

      There are only two gaps between quarters, and either may be at fault.
        It can be 440 ms from tooth 3 to tooth 2 of the quarter rack.
          Replay: 12:30:29.960
        It can be 500 ms from tooth 5 to tooth 4 of the quarter rack.
          Replay: 12:45:29.960

      """
  })
}

test "two gaps are both listed if they differ by more than the tolerance" with scenarios {
  with_watch([("16.5 24", "16.5 24.6"), ("19 21.5", "19.6 22.1")], () => {
    result = run_command("sweep watch --tolerance 59")
    expect result.exit_code == 1
    expect gaps_in(result) == """
      There are only two gaps between quarters, and either may be at fault.
        It can be 500 ms from tooth 3 to tooth 2 of the quarter rack.
          Replay: 12:30:29.960
        It can be 560 ms from tooth 5 to tooth 4 of the quarter rack.
          Replay: 12:45:29.960

      """
    expect result.stdout.contains("most uneven gap is 12 hours, 2 quarters and 0 minutes.")

    allowed = run_command("sweep watch --tolerance 60")
    expect allowed.exit_code == 0 and gaps_in(allowed) == "None.\n"
  })
}

test "a gap is listed though its step misses the middle of every minute" with scenarios {
  edges = "0 ".repeat(7) + "0.6" + " 0".repeat(52)
  with_watch(
    [("26 30", "26 31.5"), ("[minute-cam]", "[minute-cam]\noffset 2.5\nedges {edges}")],
    () => {
      expect gaps_in(run_command("sweep watch --all")) == """
        The usual gap from the hours to the minutes is 900 ms.
          It can be 1050 ms with the minute rack on step 7 of its cam.
            Replay: 12:07:30.960

        """

      again = run_command("chime watch 12:07:30.960")
      expect again.exit_code == 0 and again.stdout.contains("1050 ms  high hammer")
    },
  )
}

test "a pause is longest just before play lets another tooth pass" with scenarios {
  with_watch([("[minute-rack]", "[minute-rack]\nplay 4")], () => {
    expect gaps_in(run_command("sweep watch --all")).contains("""
        It can be 1100 ms with the minute rack on step 7 of its cam.
          Replay: 12:07:29.960 --slack minute-rack=
      """)
  })
}

test "a pause is shortest just as play lets another tooth pass" with scenarios {
  changes = [
    ("26 30", "26 31.8"),
    ("28 32", "28 31.9"),
    ("[minute-rack]", "[minute-rack]\nplay 0.2"),
  ]
  with_watch(changes, () => {
    expect gaps_in(run_command("sweep watch --tolerance 50")) == """
      The usual gap from the hours to the minutes is 900 ms.
        It can be 700 ms with the minute rack on step 7 of its cam.
          Replay: 12:07:29.960 --slack minute-rack=0.1

      """
  })
}

test "a gap is listed though only a cam's play brings its steps together" with scenarios {
  with_watch([("54 58", "54 58.5"), ("[quarter-cam]", "[quarter-cam]\nplay 0.02")], () => {
    expect gaps_in(run_command("sweep watch")) == """
      The usual gap from the quarters to the minutes is 600 ms.
        It can be 650 ms with the minute rack on step 14 of its cam.
          Replay: 12:14:59.760 --slack quarter-cam=-0.02

      The usual gap from the hours to the minutes is 900 ms.
        It can be 950 ms with the minute rack on step 14 of its cam.
          Replay: 12:14:29.960

      """
  })
}

test "bad arguments and bad files exit with 2" with scenarios {
  with_watch([("play 0", "play 0.5")], () => {
    expect run_command("chime x 1:00") == refusal("x: no such file or folder")
    expect run_command("chime watch 1:60")
      == refusal("1:60 isn't a time, such as 3:07 or 3:07:59.25")
    expect run_command("chime watch 1:00 --slack slide=-0.5001")
      == refusal("--slack slide has to be an angle within its play of 0.5")
    expect run_command("chime watch 1:00 --slack slide=0 --slack slide=0.1")
      == refusal("--slack slide is given twice")
    expect run_command("chime watch 1:00 --slack gong=0").stderr.ends_with("and not gong\n")
    expect run_command("chime watch 1:00 --pull 101").exit_code == 2
    write_file("watch", "\n[gong]")
    expect run_command("chime watch 1:00") == refusal("watch:2: no part is called [gong]")
    write_file("watch", "")
    expect run_command("chime watch 1:00") == refusal("watch: [governor] speed is missing")
  })
}

test "a plain command line does just what cli would make of it" with scenarios {
  with_watch([("play 0", "play 3"), ("[minute-cam]", "[minute-cam]\nplay 0.01")], () => {
    for line in ["sweep watch", "sweep watch --all", "sweep x", "sweep watch --al", "sweep -x"] {
      expect run_command(line) == run_command("{line} --tolerance 25")
    }

    for rest in [
      "12:10",
      "1:60",
      "-1:00",
      "12:10 --slack slide=-3 --slack minute-cam=0.01",
      "12:10 --slack slide=1=2",
      "12:10 --slack slide=",
      "12:10 --slack slide",
      "12:10 --slack =1",
      "12:10 --slack -slide=1",
      "12:10 --slak slide=1",
    ] {
      expect run_command("chime watch {rest}") == run_command("chime watch {rest} --pull 100")
    }
  })
}

test "a reader that goes away ends the tool with 141" with scenarios {
  with_watch([], () => {
    process = start_command("chime watch 1:00")
    process.close_output()
    expect process.wait_for_exit(1m) == 141
  })
}

// The heading of the minute cam, with so many degrees for each of these steps' edges.
fn minute_cam_with(edges: [(Int, Str)]) -> Text {
  var all = List.filled_by(60, _ => "0")
  for (step, degrees) in edges { all[step] = degrees }
  "[minute-cam]\nedges {all.join(" ")}"
}

test "a minute that turns early is right within the grace" with scenarios {
  expected = """
    Pulled at 1:01:59.460. The racks have landed at 1:01:59.500.
    It strikes 1 hour, 0 quarters and 2 minutes, which is right for 1:02.
    The hands show 1:01, but 1:02 is within the grace.

    high  .......................|.......|
    low   .....|..........................
          0 s                 1 s

      after        hands     gap  contact
    0.040 s  1:01:59.500          minute cam brings up step 2
    0.040 s  1:01:59.500          hour rack falls 7.5° onto step 1
    0.040 s  1:01:59.500          quarter rack falls 2° onto step 0
    0.040 s  1:01:59.500          minute rack falls 10° onto step 2
    0.290 s  1:01:59.750          low hammer strikes, off hour tooth 1
    0.540 s  1:02:00.000          the minute turns
    1.190 s  1:02:00.650  900 ms  high hammer strikes, off minute tooth 2
    1.590 s  1:02:01.050  400 ms  high hammer strikes, off minute tooth 1

    """
  with_watch([("[minute-cam]", minute_cam_with([(2, "-0.05")]))], () => {
    expect run_command("chime watch 1:01:59.460 --grace 500") == CommandResult { stdout: expected }
  })
}

test "no grace excuses a quarter that turns before its minutes" with scenarios {
  expected = """
    Pulled at 1:14:59.800. The racks have landed at 1:14:59.840.
    It strikes 1 hour, 1 quarter and 14 minutes, which is WRONG for 1:14.

    The quarter rack, on step 1 of the quarter cam, strikes 1 quarter for 0 quarters.
    It should be on step 0, which has gone by.

    high  ....................|................|.......|.......|.......|.......|.......|..
    low   .....|...................|......................................................
          0 s                 1 s                 2 s                 3 s
    high  .....|.......|.......|.......|.......|.......|.......|.......|
    low   ..............................................................
          4 s                 5 s                 6 s                 7 s

      after        hands     gap  contact
    0.040 s  1:14:59.840          hour rack falls 7.5° onto step 1
    0.040 s  1:14:59.840          quarter rack falls 9° onto step 1
    0.040 s  1:14:59.840          minute rack falls 58° onto step 14
    0.200 s  1:15:00.000          the minute turns
    0.200 s  1:15:00.000          minute cam brings up step 15
    0.290 s  1:15:00.090          low hammer strikes, off hour tooth 1
    1.040 s  1:15:00.840  750 ms  high hammer strikes, off quarter tooth 2
    1.290 s  1:15:01.090  250 ms  low hammer strikes, off quarter tooth 1
    1.890 s  1:15:01.690  600 ms  high hammer strikes, off minute tooth 14
    2.290 s  1:15:02.090  400 ms  high hammer strikes, off minute tooth 13
    2.690 s  1:15:02.490  400 ms  high hammer strikes, off minute tooth 12
    3.090 s  1:15:02.890  400 ms  high hammer strikes, off minute tooth 11
    3.490 s  1:15:03.290  400 ms  high hammer strikes, off minute tooth 10
    3.890 s  1:15:03.690  400 ms  high hammer strikes, off minute tooth 9
    4.290 s  1:15:04.090  400 ms  high hammer strikes, off minute tooth 8
    4.690 s  1:15:04.490  400 ms  high hammer strikes, off minute tooth 7
    5.090 s  1:15:04.890  400 ms  high hammer strikes, off minute tooth 6
    5.490 s  1:15:05.290  400 ms  high hammer strikes, off minute tooth 5
    5.890 s  1:15:05.690  400 ms  high hammer strikes, off minute tooth 4
    6.290 s  1:15:06.090  400 ms  high hammer strikes, off minute tooth 3
    6.690 s  1:15:06.490  400 ms  high hammer strikes, off minute tooth 2
    7.090 s  1:15:06.890  400 ms  high hammer strikes, off minute tooth 1

    """
  with_watch([("[quarter-cam]", "[quarter-cam]\nedges 0 -0.02 0 0")], () => {
    expect run_command("chime watch 1:14:59.8 --grace 30000")
      == CommandResult { exit_code: 1, stdout: expected }
  })
}

test "a miscount is blamed against the minute within the grace" with scenarios {
  expected = """
    Pulled at 1:01:59.700. The racks have landed at 1:01:59.740.
    It strikes 1 hour, 0 quarters and 3 minutes, which is WRONG for 1:02.
    The hands show 1:01, but 1:02 is within the grace.

    The minute rack, on step 2 of the minute cam, strikes 3 minutes for 2 minutes.
    The rack falls so far that tooth 3 passes its pallet, by 0.05°.

    high  ...................|.......|.......|
    low   .....|..............................
          0 s                 1 s

      after        hands     gap  contact
    0.040 s  1:01:59.740          hour rack falls 7.5° onto step 1
    0.040 s  1:01:59.740          quarter rack falls 2° onto step 0
    0.040 s  1:01:59.740          minute rack falls 12.05° onto step 2
    0.290 s  1:01:59.990          low hammer strikes, off hour tooth 1
    0.300 s  1:02:00.000          the minute turns
    0.995 s  1:02:00.695  705 ms  high hammer strikes, off minute tooth 3
    1.395 s  1:02:01.095  400 ms  high hammer strikes, off minute tooth 2
    1.795 s  1:02:01.495  400 ms  high hammer strikes, off minute tooth 1

    """
  with_watch([("2 6 10", "2 6 12.05"), ("[minute-cam]", minute_cam_with([(2, "-0.05")]))], () => {
    expect run_command("chime watch 1:01:59.7 --grace 1000")
      == CommandResult { exit_code: 1, stdout: expected }
  })
}

test "a grace is a whole number from 0 to 30000" with scenarios {
  with_watch([], () => {
    for command in ["chime watch 1:00", "sweep watch"] {
      expect run_command("{command} --grace 0") == run_command(command)
      expect run_command("{command} --grace 30000").exit_code == 0
      for grace in ["30001", "-1", "0.5", "1e3", "1s", "''", ""] {
        refused = run_command("{command} --grace {grace}")
        expect refused.exit_code == 2
          and refused.stdout == ""
          and refused.stderr.contains("--grace")
      }
    }
  })
}

test "a sweep lists just what's beyond the grace" with scenarios {
  expected = """
    Swept all 43,200 seconds, with each part anywhere within its play.
    The minute may turn up to 500 ms early or late.

    WRONG STRIKES
    In 12 of those seconds, for 3.600 s in all.

           :00            :15            :30            :45
    12:00  ....................+.......................................
     1:00  ....................+.......................................
     2:00  ....................+.......................................
     3:00  ....................+.......................................
     4:00  ....................+.......................................
     5:00  ....................+.......................................
     6:00  ....................+.......................................
     7:00  ....................+.......................................
     8:00  ....................+.......................................
     9:00  ....................+.......................................
    10:00  ....................+.......................................
    11:00  ....................+.......................................
           . always right   + can be wrong for part of the minute   # for all of it

    The minute rack, on step 19 of the minute cam, strikes 4 minutes for 5 minutes.
      It should be on step 20, which has yet to arrive.
      From 12:20:00.500, for 3.600 s in all.
      Replay: 12:20:00.460 --grace 500

    UNEVEN GAPS
    None.

    HAMMER TIMELINES
    The chime for 12:59 is 12 hours, 3 quarters and 14 minutes.
      Replay: 12:59:29.960 --grace 500
    high  ................................................................................
    low   .....|.........|.........|.........|.........|.........|.........|.........|....
          0 s                 1 s                 2 s                 3 s
    high  ..................................................|..............|..............
    low   .....|.........|.........|.........|...................|..............|.........
          4 s                 5 s                 6 s                 7 s
    high  |................|.......|.......|.......|.......|.......|.......|.......|......
    low   .....|..........................................................................
          8 s                 9 s                 10 s                11 s
    high  .|.......|.......|.......|.......|.......|
    low   ..........................................
          12 s                13 s                14 s

    The commonest wrong strike is 12 hours, 1 quarter and 4 minutes.
      Replay: 12:20:00.460 --grace 500
    high  ................................................................................
    low   .....|.........|.........|.........|.........|.........|.........|.........|....
          0 s                 1 s                 2 s                 3 s
    high  ..................................................|................|.......|....
    low   .....|.........|.........|.........|...................|........................
          4 s                 5 s                 6 s                 7 s
    high  ...|.......|
    low   ............
          8 s

    """
  with_watch(
    [("[minute-cam]", minute_cam_with([(2, "-0.05"), (20, "0.08"), (40, "0.05")]))],
    () => {
      expect run_command("sweep watch --grace 500")
        == CommandResult { exit_code: 1, stdout: expected }
    },
  )
}

test "a rack that lands on its surprise piece says so" with scenarios {
  expected = """
    Pulled at 4:59:59.460. The racks have landed at 4:59:59.500.
    It strikes 5 hours, 0 quarters and 0 minutes, which is right for 5:00.
    The hands show 4:59, but 5:00 is within the grace.

    high  ..............................................
    low   .....|.........|.........|.........|.........|
          0 s                 1 s                 2 s

      after        hands     gap  contact
    0.040 s  4:59:59.500          hour rack falls 27.5° onto step 5
    0.040 s  4:59:59.500          quarter rack falls 2° onto step 0, on its surprise piece
    0.040 s  4:59:59.500          minute rack falls 2° onto step 0, on its surprise piece
    0.290 s  4:59:59.750          low hammer strikes, off hour tooth 5
    0.540 s  5:00:00.000          the minute turns
    0.790 s  5:00:00.250  500 ms  low hammer strikes, off hour tooth 4
    1.290 s  5:00:00.750  500 ms  low hammer strikes, off hour tooth 3
    1.540 s  5:00:01.000          quarter cam brings up step 0
    1.790 s  5:00:01.250  500 ms  low hammer strikes, off hour tooth 2
    2.040 s  5:00:01.500          minute cam brings up step 0
    2.290 s  5:00:01.750  500 ms  low hammer strikes, off hour tooth 1

    """
  with_watch(
    [
      ("edges  0   0    0    0    0 ", "edges 0 0 0 0 -0.06"),
      ("[quarter-cam]", "[quarter-cam]\nedges 0.1 0 0 0\nsurprise 0.2"),
      ("[minute-cam]", minute_cam_with([(0, "0.15")]) + "\nsurprise 0.2"),
    ],
    () => {
      expect run_command("chime watch 4:59:59.460 --grace 1000")
        == CommandResult { stdout: expected }
    },
  )
}

test "a surprise of half a step is refused" with scenarios {
  with_watch([("[minute-cam]", "[minute-cam]\nsurprise 3")], () => {
    expect run_command("sweep watch") == refusal(
      "watch:37: 3 isn't a surprise of 0 or more and less than 3, with up to four places"
    )
  })
}

test "late zero steps and surprise pieces let a movement with play pass" with scenarios {
  expected = """
    Swept all 43,200 seconds, with each part anywhere within its play.
    The minute may turn up to 500 ms early or late.

    WRONG STRIKES
    None.

    UNEVEN GAPS
    None.

    HAMMER TIMELINES
    The chime for 12:59 is 12 hours, 3 quarters and 14 minutes.
      Replay: 12:59:29.960 --grace 500
    high  ................................................................................
    low   .....|.........|.........|.........|.........|.........|.........|.........|....
          0 s                 1 s                 2 s                 3 s
    high  ..................................................|..............|..............
    low   .....|.........|.........|.........|...................|..............|.........
          4 s                 5 s                 6 s                 7 s
    high  |................|.......|.......|.......|.......|.......|.......|.......|......
    low   .....|..........................................................................
          8 s                 9 s                 10 s                11 s
    high  .|.......|.......|.......|.......|.......|
    low   ..........................................
          12 s                13 s                14 s

    """
  with_watch(
    [
      ("offset 0\nplay 0", "play 0.05"),
      ("[quarter-cam]", "[quarter-cam]\nedges 0.2 0 0 0\nplay 0.05\nsurprise 0.5"),
      (
        "[minute-cam]",
        minute_cam_with([(0, "0.2"), (15, "0.2"), (30, "0.2"), (45, "0.2")])
          + "\nplay 0.05\nsurprise 0.5",
      ),
    ],
    () => {
      expect run_command("sweep watch --grace 500") == CommandResult { stdout: expected }
    },
  )
}

test "a piece that comes too late leaves a quarter that's early to blame" with scenarios {
  expected = """
    Swept all 43,200 seconds, with each part anywhere within its play.
    The minute may turn up to 1000 ms early or late.

    WRONG STRIKES
    In 12 of those seconds, for 3.600 s in all.

           :00            :15            :30            :45
    12:00  ..............+.............................................
     1:00  ..............+.............................................
     2:00  ..............+.............................................
     3:00  ..............+.............................................
     4:00  ..............+.............................................
     5:00  ..............+.............................................
     6:00  ..............+.............................................
     7:00  ..............+.............................................
     8:00  ..............+.............................................
     9:00  ..............+.............................................
    10:00  ..............+.............................................
    11:00  ..............+.............................................
           . always right   + can be wrong for part of the minute   # for all of it

    The quarter rack, on step 1 of the quarter cam, strikes 1 quarter for 0 quarters.
      It should be on step 0, which has gone by.
      From 12:14:59.500, for 3.600 s in all.
      Replay: 12:14:59.460 --grace 1000

    UNEVEN GAPS
    None.

    HAMMER TIMELINES
    The chime for 12:59 is 12 hours, 3 quarters and 14 minutes.
      Replay: 12:59:29.960 --grace 1000
    high  ................................................................................
    low   .....|.........|.........|.........|.........|.........|.........|.........|....
          0 s                 1 s                 2 s                 3 s
    high  ..................................................|..............|..............
    low   .....|.........|.........|.........|...................|..............|.........
          4 s                 5 s                 6 s                 7 s
    high  |................|.......|.......|.......|.......|.......|.......|.......|......
    low   .....|..........................................................................
          8 s                 9 s                 10 s                11 s
    high  .|.......|.......|.......|.......|.......|
    low   ..........................................
          12 s                13 s                14 s

    The commonest wrong strike is 12 hours, 1 quarter and 14 minutes.
      Replay: 12:14:59.460 --grace 1000
    high  ................................................................................
    low   .....|.........|.........|.........|.........|.........|.........|.........|....
          0 s                 1 s                 2 s                 3 s
    high  ..................................................|................|.......|....
    low   .....|.........|.........|.........|...................|........................
          4 s                 5 s                 6 s                 7 s
    high  ...|.......|.......|.......|.......|.......|.......|.......|.......|.......|....
    low   ................................................................................
          8 s                 9 s                 10 s                11 s
    high  ...|.......|
    low   ............
          12 s

    """
  with_watch(
    [
      ("[quarter-cam]", "[quarter-cam]\nedges 0 -0.05 0 0"),
      ("[minute-cam]", minute_cam_with([(15, "0.1")]) + "\nsurprise 0.12"),
    ],
    () => {
      expect run_command("sweep watch --grace 1000")
        == CommandResult { exit_code: 1, stdout: expected }
    },
  )
}

// Step 37 of the minute cam is worn to this depth, and its rack has a play of 0.1.
fn with_worn_step(depth: Str, high_hammer_play: Str, scene: fn()) {
  arm = "2 6 10 14 18 22 26 30 34 38 42 46 50 54 58"
  with_watch(
    [
      ("{arm}\n       {arm}\n\n", "{arm.replace("30", depth)}\n{arm}\n"),
      ("[minute-rack]", "[minute-rack]\nplay 0.1"),
      ("[high-hammer]\nplay 0", "[high-hammer]\nplay {high_hammer_play}"),
    ],
    scene,
  )
}

test "more play lets a chime's slack go beyond the file's" with scenarios {
  expected = """
    Pulled at 2:37:30.000. The racks have landed at 2:37:30.040.
    It strikes 2 hours, 2 quarters and 8 minutes, which is WRONG for 2:37.

    The minute rack, on step 37 of the minute cam, strikes 8 minutes for 7 minutes.
    The rack falls so far that tooth 8 passes its pallet, by 0°.

    high  ..............................|..............|............|.......|.......|.....
    low   .....|.........|...................|..............|.............................
          0 s                 1 s                 2 s                 3 s
    high  ..|.......|.......|.......|.......|
    low   ...................................
          4 s                 5 s

      after        hands     gap  contact
    0.040 s  2:37:30.040          hour rack falls 12.5° onto step 2
    0.040 s  2:37:30.040          quarter rack falls 16.5° onto step 2
    0.040 s  2:37:30.040          minute rack falls 32° onto step 37
    0.290 s  2:37:30.290          low hammer strikes, off hour tooth 2
    0.790 s  2:37:30.790  500 ms  low hammer strikes, off hour tooth 1
    1.540 s  2:37:31.540  750 ms  high hammer strikes, off quarter tooth 4
    1.790 s  2:37:31.790  250 ms  low hammer strikes, off quarter tooth 3
    2.290 s  2:37:32.290  500 ms  high hammer strikes, off quarter tooth 2
    2.540 s  2:37:32.540  250 ms  low hammer strikes, off quarter tooth 1
    2.940 s  2:37:32.940  400 ms  high hammer strikes, off minute tooth 8
    3.340 s  2:37:33.340  400 ms  high hammer strikes, off minute tooth 7
    3.740 s  2:37:33.740  400 ms  high hammer strikes, off minute tooth 6
    4.140 s  2:37:34.140  400 ms  high hammer strikes, off minute tooth 5
    4.540 s  2:37:34.540  400 ms  high hammer strikes, off minute tooth 4
    4.940 s  2:37:34.940  400 ms  high hammer strikes, off minute tooth 3
    5.340 s  2:37:35.340  400 ms  high hammer strikes, off minute tooth 2
    5.740 s  2:37:35.740  400 ms  high hammer strikes, off minute tooth 1

    """
  with_worn_step("31.8", "0", () => {
    expect run_command("chime watch 2:37:30 --slack minute-rack=0.2 --play minute-rack=0.25")
      == CommandResult { exit_code: 1, stdout: expected }
  })
}

test "less play holds a chime's slack within it" with scenarios {
  with_worn_step("31.95", "0.02", () => {
    expect run_command("chime watch 2:37:30 --play minute-rack=0.02 --slack minute-rack=0.05")
      == refusal("--slack minute-rack has to be an angle within its play of 0.02")
    expect run_command("chime watch 2:37:30 --play minute-rack=0.02 --slack minute-rack=0.02")
      == run_command("chime watch 2:37:30 --slack minute-rack=0.02")
  })
}

test "a play for an unknown part, or for one part twice, is refused" with scenarios {
  command = each("chime watch 2:37", "sweep watch")
  with_worn_step("31.95", "0.02", () => {
    expect run_command("{command} --play governor=0.1") == refusal(
      "--play takes slide, hour-cam, hour-rack, quarter-cam, quarter-rack, minute-cam, "
        + "minute-rack, low-hammer, high-hammer, and not governor"
    )
    expect run_command("{command} --play minute-rack=0.02 --play minute-rack=0.02")
      == refusal("--play minute-rack is given twice")
  })
}

test "a play is an angle from 0 to 360" with scenarios {
  command = each("chime watch 2:37", "sweep watch")
  with_worn_step("31.95", "0.02", () => {
    for amount in ["-0.02", "-0.0001", "360.0001", "0.00001", "x", "1=2", "'1 2'", ""] {
      expect run_command("{command} --play minute-rack={amount}")
        == refusal("--play minute-rack has to be an angle from 0 to 360, with up to four places")
    }

    for rest in ["", "minute-rack", "=1", "--grace 5"] {
      refused = run_command("{command} --play {rest}")
      expect refused.exit_code == 2 and refused.stdout == "" and refused.stderr.contains("--play")
    }

    for amount in ["0", "360"] {
      expect run_command("{command} --play minute-rack={amount}").stderr == ""
    }
  })
}

test "the hammers' plays together mustn't crowd the teeth" with scenarios {
  command = each("chime watch 2:37", "sweep watch")
  crowded = refusal(
    "--play is too much for the quarter rack: tooth 2 has to be beyond tooth 1, "
      + "wherever the hammers sit"
  )
  with_watch([("[low-hammer]\nplay 0", "[low-hammer]\nplay 2")], () => {
    expect run_command("{command} --play high-hammer=0.4999").stderr == ""
    expect run_command("{command} --play high-hammer=0.5") == crowded
    expect run_command("{command} --play high-hammer=2 --play low-hammer=0.4999").stderr == ""
    expect run_command("{command} --play low-hammer=0.5 --play high-hammer=2") == crowded
    expect run_command("{command} --play low-hammer=5") == refusal(
      "--play is too much for the hour rack: tooth 1 has to be beyond the rack's rest, "
        + "wherever the hammers sit"
    )
  })
}

test "no --play excuses a mistake in the file" with scenarios {
  command = each("chime watch 2:37", "sweep watch")
  play = each("-1", "2.5", "0 0")
  with_watch([("[high-hammer]\nplay 0", "[high-hammer]\nplay {play}")], () => {
    refused = run_command(command)
    expect refused.exit_code == 2
    expect run_command("{command} --play high-hammer=0") == refused
    expect run_command("{command} --play gong=0") == refused
  })
}

test "less play cures a wrong strike, and the heading says what was tried" with scenarios {
  expected = """
    Swept all 43,200 seconds, with each part anywhere within its play.
    The play of minute-rack is taken as 0.02°. The file has 0.1°.

    WRONG STRIKES
    None.

    UNEVEN GAPS
    The usual gap from the quarters to the minutes is 600 ms.
      It can be 799 ms with the minute rack on step 37 of its cam.
        Replay: 12:37:29.960 --slack minute-rack=0.02 --slack high-hammer=-0.02

    HAMMER TIMELINES
    The chime for 12:59 is 12 hours, 3 quarters and 14 minutes.
      Replay: 12:59:29.960
    high  ................................................................................
    low   .....|.........|.........|.........|.........|.........|.........|.........|....
          0 s                 1 s                 2 s                 3 s
    high  ..................................................|..............|..............
    low   .....|.........|.........|.........|...................|..............|.........
          4 s                 5 s                 6 s                 7 s
    high  |................|.......|.......|.......|.......|.......|.......|.......|......
    low   .....|..........................................................................
          8 s                 9 s                 10 s                11 s
    high  .|.......|.......|.......|.......|.......|
    low   ..........................................
          12 s                13 s                14 s

    The chime with the most uneven gap is 12 hours, 2 quarters and 7 minutes.
      Replay: 12:37:29.960 --slack minute-rack=0.02 --slack high-hammer=-0.02
    high  ................................................................................
    low   .....|.........|.........|.........|.........|.........|.........|.........|....
          0 s                 1 s                 2 s                 3 s
    high  ..................................................|..............|..............
    low   .....|.........|.........|.........|...................|..............|.........
          4 s                 5 s                 6 s                 7 s
    high  ......|.......|.......|.......|.......|.......|.......|
    low   .......................................................
          8 s                 9 s                 10 s

    """
  with_worn_step("31.95", "0.02", () => {
    before = read_file("watch")
    expect run_command("sweep watch --play minute-rack=0.02")
      == CommandResult { exit_code: 1, stdout: expected }
    expect read_file("watch") == before
  })
}

test "a tick too much play leaves the wrong strike" with scenarios {
  expected = """
    Swept all 43,200 seconds, with each part anywhere within its play.
    The play of minute-rack is taken as 0.03°. The file has 0.1°.

    WRONG STRIKES
    In 720 of those seconds, for 720.000 s in all.

           :00            :15            :30            :45
    12:00  .....................................#......................
     1:00  .....................................#......................
     2:00  .....................................#......................
     3:00  .....................................#......................
     4:00  .....................................#......................
     5:00  .....................................#......................
     6:00  .....................................#......................
     7:00  .....................................#......................
     8:00  .....................................#......................
     9:00  .....................................#......................
    10:00  .....................................#......................
    11:00  .....................................#......................
           . always right   + can be wrong for part of the minute   # for all of it

    The minute rack, on step 37 of the minute cam, strikes 8 minutes for 7 minutes.
      The rack falls so far that tooth 8 passes its pallet, by 0°.
      From 12:37:00.000, for 720.000 s in all.
      Replay: 12:36:59.960 --slack minute-rack=0.03 --slack high-hammer=-0.02

    UNEVEN GAPS
    The usual gap from the quarters to the minutes is 600 ms.
      It can be 800 ms with the minute rack on step 37 of its cam.
        Replay: 12:37:29.960 --slack minute-rack=0.03 --slack high-hammer=-0.0199

    HAMMER TIMELINES
    The chime for 12:59 is 12 hours, 3 quarters and 14 minutes.
      Replay: 12:59:29.960
    high  ................................................................................
    low   .....|.........|.........|.........|.........|.........|.........|.........|....
          0 s                 1 s                 2 s                 3 s
    high  ..................................................|..............|..............
    low   .....|.........|.........|.........|...................|..............|.........
          4 s                 5 s                 6 s                 7 s
    high  |................|.......|.......|.......|.......|.......|.......|.......|......
    low   .....|..........................................................................
          8 s                 9 s                 10 s                11 s
    high  .|.......|.......|.......|.......|.......|
    low   ..........................................
          12 s                13 s                14 s

    The commonest wrong strike is 12 hours, 2 quarters and 8 minutes.
      Replay: 12:36:59.960 --slack minute-rack=0.03 --slack high-hammer=-0.02
    high  ................................................................................
    low   .....|.........|.........|.........|.........|.........|.........|.........|....
          0 s                 1 s                 2 s                 3 s
    high  ..................................................|..............|............|.
    low   .....|.........|.........|.........|...................|..............|.........
          4 s                 5 s                 6 s                 7 s
    high  ......|.......|.......|.......|.......|.......|.......|
    low   .......................................................
          8 s                 9 s                 10 s

    The chime with the most uneven gap is 12 hours, 2 quarters and 7 minutes.
      Replay: 12:37:29.960 --slack minute-rack=0.03 --slack high-hammer=-0.0199
    high  ................................................................................
    low   .....|.........|.........|.........|.........|.........|.........|.........|....
          0 s                 1 s                 2 s                 3 s
    high  ..................................................|..............|..............
    low   .....|.........|.........|.........|...................|..............|.........
          4 s                 5 s                 6 s                 7 s
    high  ......|.......|.......|.......|.......|.......|.......|
    low   .......................................................
          8 s                 9 s                 10 s

    """
  with_worn_step("31.95", "0.02", () => {
    expect run_command("sweep watch --play minute-rack=0.0300 --all")
      == CommandResult { exit_code: 1, stdout: expected }
  })
}

test "the plays are listed in the order given, after the grace" with scenarios {
  expected = """
    Swept all 43,200 seconds, with each part anywhere within its play.
    The minute may turn up to 500 ms early or late.
    The play of minute-cam is taken as 0.05°. The file has 0.2°.
    The play of slide is taken as 0°. The file has 0°.
    The play of hour-rack is taken as 0.05°. The file has 0.05°.

    WRONG STRIKES
    None.

    UNEVEN GAPS
    None.

    HAMMER TIMELINES
    The chime for 12:59 is 12 hours, 3 quarters and 14 minutes.
      Replay: 12:59:29.960 --grace 500
    high  ................................................................................
    low   .....|.........|.........|.........|.........|.........|.........|.........|....
          0 s                 1 s                 2 s                 3 s
    high  ..................................................|..............|..............
    low   .....|.........|.........|.........|...................|..............|.........
          4 s                 5 s                 6 s                 7 s
    high  |................|.......|.......|.......|.......|.......|.......|.......|......
    low   .....|..........................................................................
          8 s                 9 s                 10 s                11 s
    high  .|.......|.......|.......|.......|.......|
    low   ..........................................
          12 s                13 s                14 s

    """
  with_watch(
    [
      ("play 0\n\n[quarter-cam]", "play 0.05\n[quarter-cam]\nedges 0.2 0 0 0\nsurprise 0.5"),
      (
        "[minute-cam]",
        minute_cam_with([(0, "0.2"), (15, "0.2"), (30, "0.2"), (45, "0.2")])
          + "\nplay 0.2\nsurprise 0.5",
      ),
      ("play 0\n\n[governor]", "[governor]"),
    ],
    () => {
      expect run_command(
        "sweep watch --play minute-cam=0.05 --grace 500 --play slide=0 --play hour-rack=0.05"
      ) == CommandResult { stdout: expected }
    },
  )
}

test "each command's help lists --play" with scenarios {
  with_watch([], () => {
    expect run_command("{each("sweep", "chime")} --help").stdout.contains("--play PART=DEGREES")
  })
}

test "a replay repeats --play just if its slack is beyond the file's play" with scenarios {
  with_worn_step("31.8", "0", () => {
    swept = run_command("sweep watch --play minute-rack=0.2 --grace 5 --play slide=1")
    expect swept.stdout.contains(
      " 12:36:59.960 --slack minute-rack=0.2 --grace 5 --play minute-rack=0.2 --play slide=1\n"
    )
    expect swept.stdout.contains("  Replay: 12:59:29.960 --grace 5\n")
    expect_the_replays_of(swept)
  })

  // Each replay's slack is at the very end of the file's play.
  with_worn_step("31.95", "0.02", () => {
    swept = run_command("sweep watch --play minute-rack=0.1 --play slide=1")
    expect swept.stdout.contains(" --slack minute-rack=0.1 --slack high-hammer=-0.02\n")
    expect not swept.stdout.contains("--play")
  })
}

test "a replay with more play in one hammer keeps the other's less" with scenarios {
  with_watch([("[low-hammer]\nplay 0", "[low-hammer]\nplay 2")], () => {
    swept = run_command("sweep watch --play high-hammer=2.1 --play low-hammer=0")
    expect swept.stdout.contains("high-hammer=-2.1 --play high-hammer=2.1 --play low-hammer=0\n")
    expect_the_replays_of(swept)
  })
}

test "a sweep with --play is that of the file with those plays written in, and its replays work"
    with scenarios {
  set_time_limit(120s)
  var rng = random.new(each(0..12))
  for unfitted in movements_at_random(edit rng) {
    is_graced = rng.chance(0.3)
    filed = if is_graced { with_pieces(unfitted, edit rng) } else { copy unfitted }
    grace = if is_graced { rng.between(1, 30_000) } else { 0 }

    // Some hammers get too much, and then the written file is refused.
    var written = copy filed, options = "", heading = "", parts = copy Part.all
    rng.shuffle(edit parts)
    for part in parts[..rng.between(1, parts.size)] {
      (before, play) = (filed.play(part), [0, rng.below(500), rng.below(28_000)][rng.below(3)])
      written.plays[Int(part)] = play
      options.add(" --play {part.label}={degrees(play)}")
      heading.add(
        "The play of {part.label} is taken as {degrees(play)}°. The file has {degrees(before)}°.\n"
      )
    }

    with_watch([], () => {
      write_file("watch", sheet_text(filed))
      write_file("written", sheet_text(written))
      expected = run_command("sweep written --grace {grace}")
      swept = run_command("sweep watch{options} --grace {grace}")
      expect swept.exit_code == expected.exit_code
      expect swept.stdout.replace("{options}\n", "\n")
        == expected.stdout.replace("\nWRONG STRIKES", "{heading}\nWRONG STRIKES")
      if expected.exit_code != 2 { expect_the_replays_of(swept) }
    })
  }
}

// The quarter piece is only out at 12:59:59 if the hour rack is on step 1, which barely strikes.
fn with_shallow_hour(low_hammer_play: Str, scene: fn()) {
  with_watch(
    [
      ("depths 7.5", "depths 5.01"),
      ("edges  0", "edges -0.1"),
      ("[quarter-cam]", "[quarter-cam]\nsurprise 0.5"),
      ("54 58\n\n", "54 58.5\n\n"),
      ("[low-hammer]\nplay 0", "[low-hammer]\nplay {low_hammer_play}"),
    ],
    scene,
  )
}

test "a sweep finishes, though only a shallow hour brings a gap's steps together" with scenarios {
  (play, options) = each(("0.02", ""), ("0.01", " --play low-hammer=0.0101"))
  with_shallow_hour(play, () => {
    swept = run_command("sweep watch{options}")
    expect swept.exit_code == 1 and swept.stderr == ""
    expect gaps_in(swept).ends_with("""
      The usual gap from the hours to the minutes is 900 ms.
        It can be 951 ms with the minute rack on step 59 of its cam.
          Replay: 12:59:58.960 --slack low-hammer=0.01

      """)
    expect_the_replays_of(swept)
  })
}

test "a sweep gives a piece as the reason, if its replay does" with scenarios {
  expected = """
    Swept all 43,200 seconds, with each part anywhere within its play.

    WRONG STRIKES
    In 3,601 of those seconds, for 3,601.000 s in all.

           :00            :15            :30            :45
    12:00  ...........................................................+
     1:00  ############################################################
     2:00  ............................................................
     3:00  ............................................................
     4:00  ............................................................
     5:00  ............................................................
     6:00  ............................................................
     7:00  ............................................................
     8:00  ............................................................
     9:00  ............................................................
    10:00  ............................................................
    11:00  ............................................................
           . always right   + can be wrong for part of the minute   # for all of it

    The hour rack, on step 1 of the hour cam, strikes 0 hours for 1 hour.
      The rack stops 0.01° too soon for tooth 1 to pass its pallet.
      From 1:00:00.000, for 3,600.000 s in all.
      Replay: 12:59:59.960 --slack low-hammer=0.02

    The hour rack, on step 1 of the hour cam, strikes 0 hours for 12 hours.
      It should be on step 12, which has gone by.
      From 12:59:59.000, for 1.000 s in all.
      Replay: 12:59:58.960 --slack low-hammer=0.02

    The hour rack, on step 1 of the hour cam, strikes 1 hour for 12 hours.
      It should be on step 12, which has gone by.
      From 12:59:59.000, for 1.000 s in all.
      Replay: 12:59:58.960

    The quarter rack, on step 0 of the quarter cam, strikes 0 quarters for 3 quarters.
      It should be on step 3, but lands on its surprise piece.
      From 12:59:59.000, for 1.000 s in all.
      Replay: 12:59:58.960

    UNEVEN GAPS
    The usual gap from the quarters to the minutes is 600 ms.
      It can be 652 ms with the minute rack on step 59 of its cam.
        Replay: 12:59:29.960 --slack low-hammer=0.02

    The usual gap from the hours to the minutes is 900 ms.
      It can be 951 ms with the minute rack on step 59 of its cam.
        Replay: 12:59:58.960 --slack low-hammer=0.01

    HAMMER TIMELINES
    The chime for 12:59 is 12 hours, 3 quarters and 14 minutes.
      Replay: 12:59:29.960
    high  ................................................................................
    low   .....|.........|.........|.........|.........|.........|.........|.........|....
          0 s                 1 s                 2 s                 3 s
    high  ..................................................|..............|..............
    low   .....|.........|.........|.........|...................|..............|.........
          4 s                 5 s                 6 s                 7 s
    high  |.................|.......|.......|.......|.......|.......|.......|.......|.....
    low   .....|..........................................................................
          8 s                 9 s                 10 s                11 s
    high  ..|.......|.......|.......|.......|.......|
    low   ...........................................
          12 s                13 s                14 s

    The commonest wrong strike is 0 hours, 0 quarters and 0 minutes.
      Replay: 12:59:59.960 --slack low-hammer=0.02

    The chime with the most uneven gap is 12 hours, 3 quarters and 14 minutes.
      Replay: 12:59:29.960 --slack low-hammer=0.02
    high  ................................................................................
    low   .....|.........|.........|.........|.........|.........|.........|.........|....
          0 s                 1 s                 2 s                 3 s
    high  ..................................................|..............|..............
    low   .....|.........|.........|.........|...................|..............|.........
          4 s                 5 s                 6 s                 7 s
    high  |.................|.......|.......|.......|.......|.......|.......|.......|.....
    low   .....|..........................................................................
          8 s                 9 s                 10 s                11 s
    high  ..|.......|.......|.......|.......|.......|
    low   ...........................................
          12 s                13 s                14 s

    """
  with_shallow_hour("0.02", () => {
    expect run_command("sweep watch") == CommandResult { exit_code: 1, stdout: expected }
  })
}

// The worn step only miscounts by its rack's play, which comes after a comment and this character.
fn with_play_after_a_comment(ending: Str, scene: fn()) {
  with_watch(
    [("26 30", "26 31.95"), ("[minute-rack]", "[minute-rack]\n# note{ending}play 0.1")],
    scene,
  )
}

test "a lone CR ends a comment" with scenarios {
  with_play_after_a_comment("\r", () => {
    chimed = run_command("chime watch 12:07:30 --slack minute-rack=0.1")
    expect chimed.exit_code == 1 and chimed.stdout.contains("passes its pallet, by 0.05°.")
    expect run_command("sweep watch").stdout.contains("strikes 8 minutes for 7 minutes.")
  })
}

test "a file that an editor may break somewhere else is refused" with scenarios {
  with_play_after_a_comment("\u{2028}", () => {
    expect run_command(each("sweep watch", "chime watch 1:00"))
      == refusal("watch:46: U+2028 isn't allowed, since an editor may show it as a line's end")
  })
}

const sound_bytes: [u8] = embed "../movements/sound.txt"

test "a step that a piece takes the rack from hasn't gone by" with scenarios {
  expected = """
    Pulled at 8:59:59.700. The racks have landed at 8:59:59.740.
    It strikes 9 hours, 0 quarters and 0 minutes, which is WRONG for 8:59.

    The hour rack, on step 9 of the hour cam, strikes 9 hours for 8 hours.
    It should be on step 8, which has gone by.

    The quarter rack, on step 0 of the quarter cam, strikes 0 quarters for 3 quarters.
    It should be on step 3, but lands on its surprise piece.

    The minute rack, on step 0 of the minute cam, strikes 0 minutes for 14 minutes.
    It should be on step 59, but lands on its surprise piece.

    high  ................................................................................
    low   .....|.........|.........|.........|.........|.........|.........|.........|....
          0 s                 1 s                 2 s                 3 s
    high  ......
    low   .....|
          4 s

      after        hands     gap  contact
    0.040 s  8:59:59.740          hour rack falls 47.5° onto step 9
    0.040 s  8:59:59.740          quarter rack falls 2° onto step 0, on its surprise piece
    0.040 s  8:59:59.740          minute rack falls 2° onto step 0, on its surprise piece
    0.290 s  8:59:59.990          low hammer strikes, off hour tooth 9
    0.300 s  9:00:00.000          the minute turns
    0.790 s  9:00:00.490  500 ms  low hammer strikes, off hour tooth 8
    1.290 s  9:00:00.990  500 ms  low hammer strikes, off hour tooth 7
    1.790 s  9:00:01.490  500 ms  low hammer strikes, off hour tooth 6
    2.290 s  9:00:01.990  500 ms  low hammer strikes, off hour tooth 5
    2.300 s  9:00:02.000          quarter cam brings up step 0
    2.300 s  9:00:02.000          minute cam brings up step 0
    2.790 s  9:00:02.490  500 ms  low hammer strikes, off hour tooth 4
    3.290 s  9:00:02.990  500 ms  low hammer strikes, off hour tooth 3
    3.790 s  9:00:03.490  500 ms  low hammer strikes, off hour tooth 2
    4.290 s  9:00:03.990  500 ms  low hammer strikes, off hour tooth 1

    """
  with_watch([], () => {
    write_file("watch", sound_bytes)
    expect run_command("chime watch 8:59:59.7 --slack hour-cam=-0.05")
      == CommandResult { exit_code: 1, stdout: expected }
  })
}

const worn_bytes: [u8] = embed "../movements/worn.txt"

test "a worn step is still called worn if its cam is pinned an arm out" with scenarios {
  expected = """
    Swept all 43,200 seconds, with each part anywhere within its play.

    WRONG STRIKES
    In 824 of those seconds, for 747.500 s in all.

           :00            :15            :30            :45
    12:00  +.............++.............++.............++......#......+
     1:00  +.............++.............++.............++......#......+
     2:00  +.............++.............++.............++......#......+
     3:00  +.............++.............++.............++......#......+
     4:00  +.............++.............++.............++......#......+
     5:00  +.............++.............++.............++......#......+
     6:00  +.............++.............++.............++......#......+
     7:00  +.............++.............++.............++......#......+
     8:00  +.............++.............++.............++......#......+
     9:00  +.............++.............++.............++......#......+
    10:00  +.............++.............++.............++......#......+
    11:00  +.............++.............++.............++......#......+
           . always right   + can be wrong for part of the minute   # for all of it

    The hour rack, on step 6 of the hour cam, strikes 6 hours for 7 hours.
      It should be on step 7, which has yet to arrive.
      From 7:00:00.000, for 8.500 s in all.
      Replay: 6:59:59.960

    The quarter rack, on step 3 of the quarter cam, strikes 3 quarters for 0 quarters.
      It should be on step 0, which has yet to arrive.
      From 12:00:00.000, for 2.400 s in all.
      Replay: 11:59:59.960 --slack quarter-cam=0.02

    The quarter rack, on step 0 of the quarter cam, strikes 0 quarters for 3 quarters.
      It should be on step 3, which has gone by.
      From 12:59:59.800, for 2.400 s in all.
      Replay: 12:59:59.760 --slack quarter-cam=-0.02

    The quarter rack, on step 1 of the quarter cam, strikes 1 quarter for 0 quarters.
      It should be on step 0, which has gone by.
      From 12:14:59.800, for 2.400 s in all.
      Replay: 12:14:59.760 --slack quarter-cam=-0.02

    The quarter rack has 5 more faults, which --all lists.

    The minute rack, on step 37 of the minute cam, strikes 8 minutes for 7 minutes.
      The rack falls so far that tooth 8 passes its pallet, by 0.07°.
      From 12:52:00.000, for 720.000 s in all.
      Replay: 12:51:59.960 --slack minute-rack=0.1 --slack high-hammer=-0.02

    UNEVEN GAPS
    The usual gap between hours is 500 ms.
      It can be 440 ms from tooth 10 to tooth 9 of the hour rack.
        Replay: 12:00:29.960
      It can be 560 ms from tooth 9 to tooth 8 of the hour rack.
        Replay: 12:00:29.960

    The usual gap from the quarters to the minutes is 600 ms.
      It can be 802 ms with the minute rack on step 37 of its cam.
        Replay: 12:52:29.960 --slack minute-rack=0.0499 --slack low-hammer=0.02

    HAMMER TIMELINES
    The chime for 12:59 is 12 hours, 3 quarters and 14 minutes.
      Replay: 12:59:29.960
    high  ................................................................................
    low   .....|.........|.........|........|..........|.........|.........|.........|....
          0 s                 1 s                 2 s                 3 s
    high  ..................................................|..............|..............
    low   .....|.........|.........|.........|...................|..............|.........
          4 s                 5 s                 6 s                 7 s
    high  |................|.......|.......|.......|.......|.......|.......|.......|......
    low   .....|..........................................................................
          8 s                 9 s                 10 s                11 s
    high  .|.......|.......|.......|.......|.......|
    low   ..........................................
          12 s                13 s                14 s

    The commonest wrong strike is 12 hours, 3 quarters and 8 minutes.
      Replay: 12:51:59.960 --slack minute-rack=0.1 --slack high-hammer=-0.02
    high  ................................................................................
    low   .....|.........|.........|........|..........|.........|.........|.........|....
          0 s                 1 s                 2 s                 3 s
    high  ..................................................|..............|..............
    low   .....|.........|.........|.........|...................|..............|.........
          4 s                 5 s                 6 s                 7 s
    high  |............|.......|.......|.......|.......|.......|.......|.......|
    low   .....|................................................................
          8 s                 9 s                 10 s                11 s

    The chime with the most uneven gap is 12 hours, 3 quarters and 7 minutes.
      Replay: 12:52:29.960 --slack minute-rack=0.0499 --slack low-hammer=0.02
    high  ................................................................................
    low   .....|.........|.........|........|..........|.........|.........|.........|....
          0 s                 1 s                 2 s                 3 s
    high  ..................................................|..............|..............
    low   .....|.........|.........|.........|...................|..............|.........
          4 s                 5 s                 6 s                 7 s
    high  |....................|.......|.......|.......|.......|.......|.......|
    low   .....|................................................................
          8 s                 9 s                 10 s                11 s

    """
  with_watch([], () => {
    write_file("watch", concat([worn_bytes, "[minute-cam]\noffset 90\n"]))
    expect run_command("sweep watch") == CommandResult { exit_code: 1, stdout: expected }
  })
}

test "the step that's due is on the arm that's nearest the rack" with scenarios {
  expected = """
    Pulled at 1:05:01.000. The racks have landed at 1:05:01.040.
    It strikes 1 hour, 0 quarters and 4 minutes, which is WRONG for 1:05.

    The minute rack, on step 19 of the minute cam, strikes 4 minutes for 5 minutes.
    It should be on step 20, which has yet to arrive.

    high  .......................|.......|.......|.......|
    low   .....|..........................................
          0 s                 1 s                 2 s

      after        hands     gap  contact
    0.040 s  1:05:01.040          hour rack falls 7.5° onto step 1
    0.040 s  1:05:01.040          quarter rack falls 2° onto step 0
    0.040 s  1:05:01.040          minute rack falls 18° onto step 19
    0.290 s  1:05:01.290          low hammer strikes, off hour tooth 1
    1.000 s  1:05:02.000          minute cam brings up step 20
    1.190 s  1:05:02.190  900 ms  high hammer strikes, off minute tooth 4
    1.590 s  1:05:02.590  400 ms  high hammer strikes, off minute tooth 3
    1.990 s  1:05:02.990  400 ms  high hammer strikes, off minute tooth 2
    2.390 s  1:05:03.390  400 ms  high hammer strikes, off minute tooth 1

    """
  with_watch([("[minute-cam]", "[minute-cam]\noffset -89.8")], () => {
    expect run_command("chime watch 1:05:01") == CommandResult { exit_code: 1, stdout: expected }
  })
}

test "a slip in --play isn't blamed on the operands" with scenarios {
  line =
    each("sweep watch --play minute-rack 0.02", "chime watch --play 2:37", "sweep --play watch")
  with_watch([], () => {
    expect run_command(line) == refusal("--play takes NAME=VALUE (see --help)")
  })
}

test "a value that isn't of its option's form is named, whatever the operands are" with scenarios {
  pairs = ["slide", "=0.1", "slide=", "slide=0,1", "watch", "2:37", "''"]
  numbers = ["x", "0.5", "1s", "-1", "watch", "2:37", "''"]
  (command, option, values) = each(
    ("sweep", "--play", pairs),
    ("sweep", "--grace", numbers),
    ("sweep", "--tolerance", numbers),
    ("chime", "--play", pairs),
    ("chime", "--slack", pairs),
    ("chime", "--grace", numbers),
    ("chime", "--pull", numbers),
  )

  with_watch([], () => {
    for operands in [
      "", "watch", "watch 2:37", "watch 2:37 0.1", "watch 0.1", "-0.1 watch", "0.1",
    ] {
      for value in values {
        for line in [
          "{command} {option} {value} {operands}",
          "{command} {operands} --play hour-cam=0 {option}={value}",
        ] {
          refused = run_command(line)
          expect refused.exit_code == 2 and refused.stdout == ""
          expect refused.stderr.starts_with("repeater: {option} ")
        }
      }
    }
  })
}

test "the operands are still blamed if every option's value is of its form" with scenarios {
  options = each("", "--grace 5", "--play=slide=1 --grace=0", "--play slide=1 --")
  with_watch([], () => {
    expect run_command("sweep --all {options} watch 1")
      == refusal("too many arguments for MOVEMENT: expected 1 (see --help)")
    expect run_command("chime --slack slide=-1 {options} watch")
      == refusal("too few arguments for MOVEMENT TIME: expected 2 (see --help)")
    expect run_command("sweep {options} x") == refusal("x: no such file or folder")
    expect run_command("sweep watch -- --play slide").stderr.contains("too many arguments")
  })
}
