// What sweep says of uneven gaps.
import server/scenarios { run_command }
import ./harness { expect_the_replays_of, gaps_in, with_shallow_hour, with_watch }

test "an uneven gap is a fault, unless the tolerance allows it" with scenarios {
  with_watch([("40 45 50", "40 45.6 50"), ("26 30", "26 30.4")], () => {
    result = run_command("sweep watch")
    expect result.exit_code == 1 and result.stdout.contains("""
      WRONG STRIKES
      None.

      UNEVEN GAPS
      The usual gap between hours is 500 ms.
        It can be 440 ms from tooth 10 to tooth 9 of the hour rack.
          Replay: 12:00:29.960
        It can be 560 ms from tooth 9 to tooth 8 of the hour rack.
          Replay: 12:00:29.960

      The usual gap from the hours to the minutes is 900 ms.
        It can be 940 ms with the minute rack on step 7 of its cam.
          Replay: 12:07:29.960
      """)
    expect run_command("chime watch 12:07:29.960").stdout.contains("940 ms  high hammer")
    expect run_command("sweep watch --tolerance 60").exit_code == 0
  })
}

test "a bent quarter tooth isn't blamed on the other gap between quarters" with scenarios {
  with_watch([("11.5 14", "10.9 14")], () => {
    result = run_command("sweep watch")
    expect result.exit_code == 1
    expect gaps_in(result) == """
      The usual gap within a quarter is 250 ms.
        It can be 310 ms from tooth 4 to tooth 3 of the quarter rack.
          Replay: 12:30:29.960

      There are only two gaps between quarters, and either may be at fault.
        It can be 440 ms from tooth 3 to tooth 2 of the quarter rack.
          Replay: 12:30:29.960
        It can be 500 ms from tooth 5 to tooth 4 of the quarter rack.
          Replay: 12:45:29.960

      """
  })
}

test "two gaps are both listed if they differ by more than the tolerance" with scenarios {
  with_watch([("16.5 24", "16.5 24.6"), ("19 21.5", "19.6 22.1")], () => {
    result = run_command("sweep watch --tolerance 59")
    expect result.exit_code == 1
    expect gaps_in(result) == """
      There are only two gaps between quarters, and either may be at fault.
        It can be 500 ms from tooth 3 to tooth 2 of the quarter rack.
          Replay: 12:30:29.960
        It can be 560 ms from tooth 5 to tooth 4 of the quarter rack.
          Replay: 12:45:29.960

      """
    expect result.stdout.contains("most uneven gap is 12 hours, 2 quarters and 0 minutes.")

    allowed = run_command("sweep watch --tolerance 60")
    expect allowed.exit_code == 0 and gaps_in(allowed) == "None.\n"
  })
}

test "a gap is listed though its step misses the middle of every minute" with scenarios {
  edges = "0 ".repeat(7) + "0.6" + " 0".repeat(52)
  with_watch(
    [("26 30", "26 31.5"), ("[minute-cam]", "[minute-cam]\noffset 2.5\nedges {edges}")],
    () => {
      expect gaps_in(run_command("sweep watch --all")) == """
        The usual gap from the hours to the minutes is 900 ms.
          It can be 1050 ms with the minute rack on step 7 of its cam.
            Replay: 12:07:30.960

        """

      again = run_command("chime watch 12:07:30.960")
      expect again.exit_code == 0 and again.stdout.contains("1050 ms  high hammer")
    },
  )
}

test "a pause is longest just before play lets another tooth pass" with scenarios {
  with_watch([("[minute-rack]", "[minute-rack]\nplay 4")], () => {
    expect gaps_in(run_command("sweep watch --all")).contains("""
        It can be 1100 ms with the minute rack on step 7 of its cam.
          Replay: 12:07:29.960 --slack minute-rack=
      """)
  })
}

test "a pause is shortest just as play lets another tooth pass" with scenarios {
  changes = [
    ("26 30", "26 31.8"),
    ("28 32", "28 31.9"),
    ("[minute-rack]", "[minute-rack]\nplay 0.2"),
  ]
  with_watch(changes, () => {
    expect gaps_in(run_command("sweep watch --tolerance 50")) == """
      The usual gap from the hours to the minutes is 900 ms.
        It can be 700 ms with the minute rack on step 7 of its cam.
          Replay: 12:07:29.960 --slack minute-rack=0.1

      """
  })
}

test "a gap is listed though only a cam's play brings its steps together" with scenarios {
  with_watch([("54 58", "54 58.5"), ("[quarter-cam]", "[quarter-cam]\nplay 0.02")], () => {
    expect gaps_in(run_command("sweep watch")) == """
      The usual gap from the quarters to the minutes is 600 ms.
        It can be 650 ms with the minute rack on step 14 of its cam.
          Replay: 12:14:59.760 --slack quarter-cam=-0.02

      The usual gap from the hours to the minutes is 900 ms.
        It can be 950 ms with the minute rack on step 14 of its cam.
          Replay: 12:14:29.960

      """
  })
}

test "a sweep finishes, though only a shallow hour brings a gap's steps together" with scenarios {
  (play, options) = each(("0.02", ""), ("0.01", " --play low-hammer=0.0101"))
  with_shallow_hour(play, () => {
    swept = run_command("sweep watch{options}")
    expect swept.exit_code == 1 and swept.stderr == ""
    expect gaps_in(swept).ends_with("""
      The usual gap from the hours to the minutes is 900 ms.
        It can be 951 ms with the minute rack on step 59 of its cam.
          Replay: 12:59:58.960 --slack low-hammer=0.01

      """)
    expect_the_replays_of(swept)
  })
}
