// Movements with surprise pieces.
import server/scenarios { CommandResult, run_command, write_file }
import ./harness { minute_cam_with, with_shallow_hour, with_watch }

const sound_bytes: [u8] = embed "../../movements/sound.txt"

test "a rack that lands on its surprise piece says so" with scenarios {
  expected = """
    Pulled at 4:59:59.460. The racks have landed at 4:59:59.500.
    It strikes 5 hours, 0 quarters and 0 minutes, which is right for 5:00.
    The hands show 4:59, but 5:00 is within the grace.

    high  ..............................................
    low   .....|.........|.........|.........|.........|
          0 s                 1 s                 2 s

      after        hands     gap  contact
    0.040 s  4:59:59.500          hour rack falls 27.5° onto step 5
    0.040 s  4:59:59.500          quarter rack falls 2° onto step 0, on its surprise piece
    0.040 s  4:59:59.500          minute rack falls 2° onto step 0, on its surprise piece
    0.290 s  4:59:59.750          low hammer strikes, off hour tooth 5
    0.540 s  5:00:00.000          the minute turns
    0.790 s  5:00:00.250  500 ms  low hammer strikes, off hour tooth 4
    1.290 s  5:00:00.750  500 ms  low hammer strikes, off hour tooth 3
    1.540 s  5:00:01.000          quarter cam brings up step 0
    1.790 s  5:00:01.250  500 ms  low hammer strikes, off hour tooth 2
    2.040 s  5:00:01.500          minute cam brings up step 0
    2.290 s  5:00:01.750  500 ms  low hammer strikes, off hour tooth 1

    """
  with_watch(
    [
      ("edges  0   0    0    0    0 ", "edges 0 0 0 0 -0.06"),
      ("[quarter-cam]", "[quarter-cam]\nedges 0.1 0 0 0\nsurprise 0.2"),
      ("[minute-cam]", minute_cam_with([(0, "0.15")]) + "\nsurprise 0.2"),
    ],
    () => {
      expect run_command("chime watch 4:59:59.460 --grace 1000")
        == CommandResult { stdout: expected }
    },
  )
}

test "a step that a piece takes the rack from hasn't gone by" with scenarios {
  expected = """
    Pulled at 8:59:59.700. The racks have landed at 8:59:59.740.
    It strikes 9 hours, 0 quarters and 0 minutes, which is WRONG for 8:59.

    The hour rack, on step 9 of the hour cam, strikes 9 hours for 8 hours.
    It should be on step 8, which has gone by.

    The quarter rack, on step 0 of the quarter cam, strikes 0 quarters for 3 quarters.
    It should be on step 3, but lands on its surprise piece.

    The minute rack, on step 0 of the minute cam, strikes 0 minutes for 14 minutes.
    It should be on step 59, but lands on its surprise piece.

    high  ................................................................................
    low   .....|.........|.........|.........|.........|.........|.........|.........|....
          0 s                 1 s                 2 s                 3 s
    high  ......
    low   .....|
          4 s

      after        hands     gap  contact
    0.040 s  8:59:59.740          hour rack falls 47.5° onto step 9
    0.040 s  8:59:59.740          quarter rack falls 2° onto step 0, on its surprise piece
    0.040 s  8:59:59.740          minute rack falls 2° onto step 0, on its surprise piece
    0.290 s  8:59:59.990          low hammer strikes, off hour tooth 9
    0.300 s  9:00:00.000          the minute turns
    0.790 s  9:00:00.490  500 ms  low hammer strikes, off hour tooth 8
    1.290 s  9:00:00.990  500 ms  low hammer strikes, off hour tooth 7
    1.790 s  9:00:01.490  500 ms  low hammer strikes, off hour tooth 6
    2.290 s  9:00:01.990  500 ms  low hammer strikes, off hour tooth 5
    2.300 s  9:00:02.000          quarter cam brings up step 0
    2.300 s  9:00:02.000          minute cam brings up step 0
    2.790 s  9:00:02.490  500 ms  low hammer strikes, off hour tooth 4
    3.290 s  9:00:02.990  500 ms  low hammer strikes, off hour tooth 3
    3.790 s  9:00:03.490  500 ms  low hammer strikes, off hour tooth 2
    4.290 s  9:00:03.990  500 ms  low hammer strikes, off hour tooth 1

    """
  with_watch([], () => {
    write_file("watch", sound_bytes)
    expect run_command("chime watch 8:59:59.7 --slack hour-cam=-0.05")
      == CommandResult { exit_code: 1, stdout: expected }
  })
}

test "late zero steps and surprise pieces let a movement with play pass" with scenarios {
  expected = """
    Swept all 43,200 seconds, with each part anywhere within its play.
    The minute may turn up to 500 ms early or late.

    WRONG STRIKES
    None.

    UNEVEN GAPS
    None.

    HAMMER TIMELINES
    The chime for 12:59 is 12 hours, 3 quarters and 14 minutes.
      Replay: 12:59:29.960 --grace 500
    high  ................................................................................
    low   .....|.........|.........|.........|.........|.........|.........|.........|....
          0 s                 1 s                 2 s                 3 s
    high  ..................................................|..............|..............
    low   .....|.........|.........|.........|...................|..............|.........
          4 s                 5 s                 6 s                 7 s
    high  |................|.......|.......|.......|.......|.......|.......|.......|......
    low   .....|..........................................................................
          8 s                 9 s                 10 s                11 s
    high  .|.......|.......|.......|.......|.......|
    low   ..........................................
          12 s                13 s                14 s

    """
  with_watch(
    [
      ("offset 0\nplay 0", "play 0.05"),
      ("[quarter-cam]", "[quarter-cam]\nedges 0.2 0 0 0\nplay 0.05\nsurprise 0.5"),
      (
        "[minute-cam]",
        minute_cam_with([(0, "0.2"), (15, "0.2"), (30, "0.2"), (45, "0.2")])
          + "\nplay 0.05\nsurprise 0.5",
      ),
    ],
    () => {
      expect run_command("sweep watch --grace 500") == CommandResult { stdout: expected }
    },
  )
}

test "a piece that comes too late leaves a quarter that's early to blame" with scenarios {
  expected = """
    Swept all 43,200 seconds, with each part anywhere within its play.
    The minute may turn up to 1000 ms early or late.

    WRONG STRIKES
    In 12 of those seconds, for 3.600 s in all.

           :00            :15            :30            :45
    12:00  ..............+.............................................
     1:00  ..............+.............................................
     2:00  ..............+.............................................
     3:00  ..............+.............................................
     4:00  ..............+.............................................
     5:00  ..............+.............................................
     6:00  ..............+.............................................
     7:00  ..............+.............................................
     8:00  ..............+.............................................
     9:00  ..............+.............................................
    10:00  ..............+.............................................
    11:00  ..............+.............................................
           . always right   + can be wrong for part of the minute   # for all of it

    The quarter rack, on step 1 of the quarter cam, strikes 1 quarter for 0 quarters.
      It should be on step 0, which has gone by.
      From 12:14:59.500, for 3.600 s in all.
      Replay: 12:14:59.460 --grace 1000

    UNEVEN GAPS
    None.

    HAMMER TIMELINES
    The chime for 12:59 is 12 hours, 3 quarters and 14 minutes.
      Replay: 12:59:29.960 --grace 1000
    high  ................................................................................
    low   .....|.........|.........|.........|.........|.........|.........|.........|....
          0 s                 1 s                 2 s                 3 s
    high  ..................................................|..............|..............
    low   .....|.........|.........|.........|...................|..............|.........
          4 s                 5 s                 6 s                 7 s
    high  |................|.......|.......|.......|.......|.......|.......|.......|......
    low   .....|..........................................................................
          8 s                 9 s                 10 s                11 s
    high  .|.......|.......|.......|.......|.......|
    low   ..........................................
          12 s                13 s                14 s

    The commonest wrong strike is 12 hours, 1 quarter and 14 minutes.
      Replay: 12:14:59.460 --grace 1000
    high  ................................................................................
    low   .....|.........|.........|.........|.........|.........|.........|.........|....
          0 s                 1 s                 2 s                 3 s
    high  ..................................................|................|.......|....
    low   .....|.........|.........|.........|...................|........................
          4 s                 5 s                 6 s                 7 s
    high  ...|.......|.......|.......|.......|.......|.......|.......|.......|.......|....
    low   ................................................................................
          8 s                 9 s                 10 s                11 s
    high  ...|.......|
    low   ............
          12 s

    """
  with_watch(
    [
      ("[quarter-cam]", "[quarter-cam]\nedges 0 -0.05 0 0"),
      ("[minute-cam]", minute_cam_with([(15, "0.1")]) + "\nsurprise 0.12"),
    ],
    () => {
      expect run_command("sweep watch --grace 1000")
        == CommandResult { exit_code: 1, stdout: expected }
    },
  )
}

test "a sweep gives a piece as the reason, if its replay does" with scenarios {
  expected = """
    Swept all 43,200 seconds, with each part anywhere within its play.

    WRONG STRIKES
    In 3,601 of those seconds, for 3,601.000 s in all.

           :00            :15            :30            :45
    12:00  ...........................................................+
     1:00  ############################################################
     2:00  ............................................................
     3:00  ............................................................
     4:00  ............................................................
     5:00  ............................................................
     6:00  ............................................................
     7:00  ............................................................
     8:00  ............................................................
     9:00  ............................................................
    10:00  ............................................................
    11:00  ............................................................
           . always right   + can be wrong for part of the minute   # for all of it

    The hour rack, on step 1 of the hour cam, strikes 0 hours for 1 hour.
      The rack stops 0.01° too soon for tooth 1 to pass its pallet.
      From 1:00:00.000, for 3,600.000 s in all.
      Replay: 12:59:59.960 --slack low-hammer=0.02

    The hour rack, on step 1 of the hour cam, strikes 0 hours for 12 hours.
      It should be on step 12, which has gone by.
      From 12:59:59.000, for 1.000 s in all.
      Replay: 12:59:58.960 --slack low-hammer=0.02

    The hour rack, on step 1 of the hour cam, strikes 1 hour for 12 hours.
      It should be on step 12, which has gone by.
      From 12:59:59.000, for 1.000 s in all.
      Replay: 12:59:58.960

    The quarter rack, on step 0 of the quarter cam, strikes 0 quarters for 3 quarters.
      It should be on step 3, but lands on its surprise piece.
      From 12:59:59.000, for 1.000 s in all.
      Replay: 12:59:58.960

    UNEVEN GAPS
    The usual gap from the quarters to the minutes is 600 ms.
      It can be 652 ms with the minute rack on step 59 of its cam.
        Replay: 12:59:29.960 --slack low-hammer=0.02

    The usual gap from the hours to the minutes is 900 ms.
      It can be 951 ms with the minute rack on step 59 of its cam.
        Replay: 12:59:58.960 --slack low-hammer=0.01

    HAMMER TIMELINES
    The chime for 12:59 is 12 hours, 3 quarters and 14 minutes.
      Replay: 12:59:29.960
    high  ................................................................................
    low   .....|.........|.........|.........|.........|.........|.........|.........|....
          0 s                 1 s                 2 s                 3 s
    high  ..................................................|..............|..............
    low   .....|.........|.........|.........|...................|..............|.........
          4 s                 5 s                 6 s                 7 s
    high  |.................|.......|.......|.......|.......|.......|.......|.......|.....
    low   .....|..........................................................................
          8 s                 9 s                 10 s                11 s
    high  ..|.......|.......|.......|.......|.......|
    low   ...........................................
          12 s                13 s                14 s

    The commonest wrong strike is 0 hours, 0 quarters and 0 minutes.
      Replay: 12:59:59.960 --slack low-hammer=0.02

    The chime with the most uneven gap is 12 hours, 3 quarters and 14 minutes.
      Replay: 12:59:29.960 --slack low-hammer=0.02
    high  ................................................................................
    low   .....|.........|.........|.........|.........|.........|.........|.........|....
          0 s                 1 s                 2 s                 3 s
    high  ..................................................|..............|..............
    low   .....|.........|.........|.........|...................|..............|.........
          4 s                 5 s                 6 s                 7 s
    high  |.................|.......|.......|.......|.......|.......|.......|.......|.....
    low   .....|..........................................................................
          8 s                 9 s                 10 s                11 s
    high  ..|.......|.......|.......|.......|.......|
    low   ...........................................
          12 s                13 s                14 s

    """
  with_shallow_hour("0.02", () => {
    expect run_command("sweep watch") == CommandResult { exit_code: 1, stdout: expected }
  })
}
