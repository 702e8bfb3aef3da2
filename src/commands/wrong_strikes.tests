// What sweep says of wrong strikes.
import server/scenarios { run_command }
import ./harness { expect_the_replays_of, whole_report, with_file, with_watch }

const worn_bytes: [u8] = embed "../../movements/worn.txt"

test "a perfect movement sweeps clean" with scenarios {
  with_watch([], () => {
    result = run_command("sweep watch")
    expect result.exit_code == 0 and result.stdout.contains("WRONG STRIKES\nNone.\n")
    expect result.stdout.contains("UNEVEN GAPS\nNone.\n")
    expect result.stdout.contains("The chime for 12:59 is 12 hours, 3 quarters and 14 minutes.")
  })
}

test "a sweep maps the wrong minutes, and blames each" with scenarios {
  with_watch([("26 30", "26 27.9"), ("edges  0", "edges 0.05")], () => {
    result = run_command("sweep watch")
    expect result.exit_code == 1
    expect result.stdout.contains("""
      In 721 of those seconds, for 720.500 s in all.

             :00            :15            :30            :45
      12:00  .......#....................................................
       1:00  +......#....................................................
      """)
    expect result.stdout.contains("""
      The hour rack, on step 12 of the hour cam, strikes 12 hours for 1 hour.
        It should be on step 1, which has yet to arrive.
        From 1:00:00.000, for 0.500 s in all.
        Replay: 12:59:59.960

      The minute rack, on step 7 of the minute cam, strikes 6 minutes for 7 minutes.
      """)
  })
}

test "a long list of faults is cut short, and each can be replayed" with scenarios {
  play = [
    ("[minute-cam]", "[minute-cam]\nplay 0.01"),
    ("play 0\n\n[quarter-cam]", "play 2.6\n[quarter-cam]"),
  ]
  with_watch(play, () => {
    expect run_command("sweep watch").stdout.contains("The minute rack has 117 more faults")
    swept = run_command("sweep watch --all")
    expect_the_replays_of(swept)

    // Both edges of each minute step, and both ends of the hour rack's play on each of its steps.
    expect swept.stdout.count(" rack, on step ") == 120 + 24
  })
}

test "a worn step is still called worn if its cam is pinned an arm out" with scenarios {
  with_file(concat([worn_bytes, "[minute-cam]\noffset 90\n"]), () => {
    swept = run_command("sweep watch")
    expect swept.stdout.contains("""
      The minute rack, on step 37 of the minute cam, strikes 8 minutes for 7 minutes.
        The rack falls so far that tooth 8 passes its pallet, by 0.07°.
        From 12:52:00.000, for 720.000 s in all.
      """)
    expect swept == whole_report("an_arm_out", exit_code: 1)
  })
}
