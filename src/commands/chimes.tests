// What chime says of one pull.
import server/scenarios { CommandResult, run_command }
import ./harness { whole_report, with_watch }

test "a chime lists every contact, as the minute turns" with scenarios {
  expected = """
    Pulled at 1:15:59.000. The racks have landed at 1:15:59.040.
    It strikes 1 hour, 1 quarter and 0 minutes, which is right for 1:15.

    high  ....................|.....
    low   .....|...................|
          0 s                 1 s

      after        hands     gap  contact
    0.040 s  1:15:59.040          hour rack falls 7.5° onto step 1
    0.040 s  1:15:59.040          quarter rack falls 9° onto step 1
    0.040 s  1:15:59.040          minute rack falls 2° onto step 15
    0.290 s  1:15:59.290          low hammer strikes, off hour tooth 1
    1.000 s  1:16:00.000          the minute turns
    1.000 s  1:16:00.000          minute cam brings up step 16
    1.040 s  1:16:00.040  750 ms  high hammer strikes, off quarter tooth 2
    1.290 s  1:16:00.290  250 ms  low hammer strikes, off quarter tooth 1

    """
  with_watch([], () => {
    expect run_command("chime watch 1:15:59") == CommandResult { stdout: expected }
  })
}

test "an incomplete pull strikes nothing, and isn't a fault" with scenarios {
  (time, shown) = each(("1:00", "1:00:00.000"), ("3:14:58", "3:14:58.000"))
  expected = "Pulled at {shown}, 99% of the way. The hammers stay locked, and nothing strikes.\n"
  with_watch([], () => {
    expect run_command("chime watch {time} --pull 99") == CommandResult { stdout: expected }
  })
}

test "a wrong chime names its rack and step, and exits with 1" with scenarios {
  (slack, short) = each(("-3", "0.5"), ("-2.5001", "0.0001"))
  expected = """
    Pulled at 12:10:00.000.
    It strikes nothing, which is WRONG for 12:10.

    The hour rack, on step 12 of the hour cam, strikes 0 hours for 12 hours.
    The slide stops {short}° short of the step, so the hammers stay locked.

    """
  with_watch([("play 0", "play 3")], () => {
    expect run_command("chime watch 12:10").exit_code == 0
    expect run_command("chime watch 12:10 --slack slide={slack}")
      == CommandResult { exit_code: 1, stdout: expected }
  })
}

test "if the hammers are let go and nothing strikes, each rack that's short is blamed"
    with scenarios {
  with_watch([("depths 7.5", "depths 4"), ("2 6 10", "2 3 10")], () => {
    chimed = run_command("chime watch 1:01:30")
    expect chimed.stdout.contains("strikes 0 hours for 1 hour.")
    expect chimed.stdout.contains("strikes 0 minutes for 1 minute.")
    expect chimed == whole_report("no_tooth_passes", exit_code: 1)
  })
}

test "a quarter whose high tooth falls short strikes half a quarter" with scenarios {
  with_watch([("2 9 16.5", "2 6.4999 16.5")], () => {
    chimed = run_command("chime watch 13:15:30")
    expect chimed.stdout.contains("strikes 0.5 quarters for 1 quarter.")
    expect chimed == whole_report("half_a_quarter", exit_code: 1)
  })
}

test "a rack that lands before the last one says how long before" with scenarios {
  with_watch([("52 56\nfall 40", "52 56\nfall 340")], () => {
    chimed = run_command("chime watch 1:14:59.7")
    expect chimed.stdout.contains("It lands 300 ms before the last rack.")
    expect chimed == whole_report("slow_minute_rack", exit_code: 1)
  })
}

test "the step that's due is on the arm that's nearest the rack" with scenarios {
  with_watch([("[minute-cam]", "[minute-cam]\noffset -89.8")], () => {
    chimed = run_command("chime watch 1:05:01")
    expect chimed.stdout.contains("It should be on step 20, which has yet to arrive.")
    expect chimed == whole_report("nearest_arm", exit_code: 1)
  })
}
