// What --grace excuses, and what it doesn't.
import server/scenarios { CommandResult, run_command }
import ./harness { minute_cam_with, with_watch }

test "a minute that turns early is right within the grace" with scenarios {
  expected = """
    Pulled at 1:01:59.460. The racks have landed at 1:01:59.500.
    It strikes 1 hour, 0 quarters and 2 minutes, which is right for 1:02.
    The hands show 1:01, but 1:02 is within the grace.

    high  .......................|.......|
    low   .....|..........................
          0 s                 1 s

      after        hands     gap  contact
    0.040 s  1:01:59.500          minute cam brings up step 2
    0.040 s  1:01:59.500          hour rack falls 7.5° onto step 1
    0.040 s  1:01:59.500          quarter rack falls 2° onto step 0
    0.040 s  1:01:59.500          minute rack falls 10° onto step 2
    0.290 s  1:01:59.750          low hammer strikes, off hour tooth 1
    0.540 s  1:02:00.000          the minute turns
    1.190 s  1:02:00.650  900 ms  high hammer strikes, off minute tooth 2
    1.590 s  1:02:01.050  400 ms  high hammer strikes, off minute tooth 1

    """
  with_watch([("[minute-cam]", minute_cam_with([(2, "-0.05")]))], () => {
    expect run_command("chime watch 1:01:59.460 --grace 500") == CommandResult { stdout: expected }
  })
}

test "no grace excuses a quarter that turns before its minutes" with scenarios {
  expected = """
    Pulled at 1:14:59.800. The racks have landed at 1:14:59.840.
    It strikes 1 hour, 1 quarter and 14 minutes, which is WRONG for 1:14.

    The quarter rack, on step 1 of the quarter cam, strikes 1 quarter for 0 quarters.
    It should be on step 0, which has gone by.

    high  ....................|................|.......|.......|.......|.......|.......|..
    low   .....|...................|......................................................
          0 s                 1 s                 2 s                 3 s
    high  .....|.......|.......|.......|.......|.......|.......|.......|
    low   ..............................................................
          4 s                 5 s                 6 s                 7 s

      after        hands     gap  contact
    0.040 s  1:14:59.840          hour rack falls 7.5° onto step 1
    0.040 s  1:14:59.840          quarter rack falls 9° onto step 1
    0.040 s  1:14:59.840          minute rack falls 58° onto step 14
    0.200 s  1:15:00.000          the minute turns
    0.200 s  1:15:00.000          minute cam brings up step 15
    0.290 s  1:15:00.090          low hammer strikes, off hour tooth 1
    1.040 s  1:15:00.840  750 ms  high hammer strikes, off quarter tooth 2
    1.290 s  1:15:01.090  250 ms  low hammer strikes, off quarter tooth 1
    1.890 s  1:15:01.690  600 ms  high hammer strikes, off minute tooth 14
    2.290 s  1:15:02.090  400 ms  high hammer strikes, off minute tooth 13
    2.690 s  1:15:02.490  400 ms  high hammer strikes, off minute tooth 12
    3.090 s  1:15:02.890  400 ms  high hammer strikes, off minute tooth 11
    3.490 s  1:15:03.290  400 ms  high hammer strikes, off minute tooth 10
    3.890 s  1:15:03.690  400 ms  high hammer strikes, off minute tooth 9
    4.290 s  1:15:04.090  400 ms  high hammer strikes, off minute tooth 8
    4.690 s  1:15:04.490  400 ms  high hammer strikes, off minute tooth 7
    5.090 s  1:15:04.890  400 ms  high hammer strikes, off minute tooth 6
    5.490 s  1:15:05.290  400 ms  high hammer strikes, off minute tooth 5
    5.890 s  1:15:05.690  400 ms  high hammer strikes, off minute tooth 4
    6.290 s  1:15:06.090  400 ms  high hammer strikes, off minute tooth 3
    6.690 s  1:15:06.490  400 ms  high hammer strikes, off minute tooth 2
    7.090 s  1:15:06.890  400 ms  high hammer strikes, off minute tooth 1

    """
  with_watch([("[quarter-cam]", "[quarter-cam]\nedges 0 -0.02 0 0")], () => {
    expect run_command("chime watch 1:14:59.8 --grace 30000")
      == CommandResult { exit_code: 1, stdout: expected }
  })
}

test "a miscount is blamed against the minute within the grace" with scenarios {
  expected = """
    Pulled at 1:01:59.700. The racks have landed at 1:01:59.740.
    It strikes 1 hour, 0 quarters and 3 minutes, which is WRONG for 1:02.
    The hands show 1:01, but 1:02 is within the grace.

    The minute rack, on step 2 of the minute cam, strikes 3 minutes for 2 minutes.
    The rack falls so far that tooth 3 passes its pallet, by 0.05°.

    high  ...................|.......|.......|
    low   .....|..............................
          0 s                 1 s

      after        hands     gap  contact
    0.040 s  1:01:59.740          hour rack falls 7.5° onto step 1
    0.040 s  1:01:59.740          quarter rack falls 2° onto step 0
    0.040 s  1:01:59.740          minute rack falls 12.05° onto step 2
    0.290 s  1:01:59.990          low hammer strikes, off hour tooth 1
    0.300 s  1:02:00.000          the minute turns
    0.995 s  1:02:00.695  705 ms  high hammer strikes, off minute tooth 3
    1.395 s  1:02:01.095  400 ms  high hammer strikes, off minute tooth 2
    1.795 s  1:02:01.495  400 ms  high hammer strikes, off minute tooth 1

    """
  with_watch([("2 6 10", "2 6 12.05"), ("[minute-cam]", minute_cam_with([(2, "-0.05")]))], () => {
    expect run_command("chime watch 1:01:59.7 --grace 1000")
      == CommandResult { exit_code: 1, stdout: expected }
  })
}

test "a sweep lists just what's beyond the grace" with scenarios {
  expected = """
    Swept all 43,200 seconds, with each part anywhere within its play.
    The minute may turn up to 500 ms early or late.

    WRONG STRIKES
    In 12 of those seconds, for 3.600 s in all.

           :00            :15            :30            :45
    12:00  ....................+.......................................
     1:00  ....................+.......................................
     2:00  ....................+.......................................
     3:00  ....................+.......................................
     4:00  ....................+.......................................
     5:00  ....................+.......................................
     6:00  ....................+.......................................
     7:00  ....................+.......................................
     8:00  ....................+.......................................
     9:00  ....................+.......................................
    10:00  ....................+.......................................
    11:00  ....................+.......................................
           . always right   + can be wrong for part of the minute   # for all of it

    The minute rack, on step 19 of the minute cam, strikes 4 minutes for 5 minutes.
      It should be on step 20, which has yet to arrive.
      From 12:20:00.500, for 3.600 s in all.
      Replay: 12:20:00.460 --grace 500

    UNEVEN GAPS
    None.

    HAMMER TIMELINES
    The chime for 12:59 is 12 hours, 3 quarters and 14 minutes.
      Replay: 12:59:29.960 --grace 500
    high  ................................................................................
    low   .....|.........|.........|.........|.........|.........|.........|.........|....
          0 s                 1 s                 2 s                 3 s
    high  ..................................................|..............|..............
    low   .....|.........|.........|.........|...................|..............|.........
          4 s                 5 s                 6 s                 7 s
    high  |................|.......|.......|.......|.......|.......|.......|.......|......
    low   .....|..........................................................................
          8 s                 9 s                 10 s                11 s
    high  .|.......|.......|.......|.......|.......|
    low   ..........................................
          12 s                13 s                14 s

    The commonest wrong strike is 12 hours, 1 quarter and 4 minutes.
      Replay: 12:20:00.460 --grace 500
    high  ................................................................................
    low   .....|.........|.........|.........|.........|.........|.........|.........|....
          0 s                 1 s                 2 s                 3 s
    high  ..................................................|................|.......|....
    low   .....|.........|.........|.........|...................|........................
          4 s                 5 s                 6 s                 7 s
    high  ...|.......|
    low   ............
          8 s

    """
  with_watch(
    [("[minute-cam]", minute_cam_with([(2, "-0.05"), (20, "0.08"), (40, "0.05")]))],
    () => {
      expect run_command("sweep watch --grace 500")
        == CommandResult { exit_code: 1, stdout: expected }
    },
  )
}
