// What --grace excuses, and what it doesn't.
import server/scenarios { run_command }
import ./harness { minute_cam_with, whole_report, with_watch }

test "a minute that turns early is right within the grace" with scenarios {
  with_watch([("[minute-cam]", minute_cam_with([(2, "-0.05")]))], () => {
    chimed = run_command("chime watch 1:01:59.460 --grace 500")
    expect chimed.stdout.contains("""
      It strikes 1 hour, 0 quarters and 2 minutes, which is right for 1:02.
      The hands show 1:01, but 1:02 is within the grace.
      """)
    expect chimed == whole_report("early_minute", exit_code: 0)
  })
}

test "no grace excuses a quarter that turns before its minutes" with scenarios {
  with_watch([("[quarter-cam]", "[quarter-cam]\nedges 0 -0.02 0 0")], () => {
    chimed = run_command("chime watch 1:14:59.8 --grace 30000")
    expect chimed.stdout.contains("1 quarter and 14 minutes, which is WRONG for 1:14.")
    expect chimed == whole_report("early_quarter", exit_code: 1)
  })
}

test "a miscount is blamed against the minute within the grace" with scenarios {
  with_watch([("2 6 10", "2 6 12.05"), ("[minute-cam]", minute_cam_with([(2, "-0.05")]))], () => {
    chimed = run_command("chime watch 1:01:59.7 --grace 1000")
    expect chimed.stdout.contains("0 quarters and 3 minutes, which is WRONG for 1:02.")
    expect chimed == whole_report("graced_miscount", exit_code: 1)
  })
}

test "a sweep lists just what's beyond the grace" with scenarios {
  with_watch(
    [("[minute-cam]", minute_cam_with([(2, "-0.05"), (20, "0.08"), (40, "0.05")]))],
    () => {
      swept = run_command("sweep watch --grace 500")
      expect swept.stdout.contains("From 12:20:00.500, for 3.600 s in all.")
      expect swept == whole_report("beyond_the_grace", exit_code: 1)
    },
  )
}
