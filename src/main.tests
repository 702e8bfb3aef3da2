// The command as a whole. The tests in commands/ run it too, with a file for each subject.
import server/scenarios { run_command, start_command }
import ./commands/harness { with_watch }

test "each command's help lists --play" with scenarios {
  with_watch([], () => {
    expect run_command("{each("sweep", "chime")} --help").stdout.contains("--play PART=DEGREES")
  })
}

test "the fast path does just what cli would make of a command line" with scenarios {
  with_watch([("play 0", "play 3"), ("[minute-cam]", "[minute-cam]\nplay 0.01")], () => {
    for line in [
      "sweep watch",
      "sweep watch --all",
      "sweep x",
      "sweep watch --al",
      "sweep -x",
      "sweep watch --all --all",
      "sweep watch x",
    ] {
      expect run_command(line) == run_command("{line} --tolerance 25")
    }

    for rest in [
      "12:10",
      "1:60",
      "-1:00",
      "12:10 --slack slide=-3 --slack minute-cam=0.01",
      "12:10 --slack slide=1=2",
      "12:10 --slack slide=",
      "12:10 --slack slide",
      "12:10 --slack =1",
      "12:10 --slack -slide=1",
      "12:10 --slak slide=1",
    ] {
      expect run_command("chime watch {rest}") == run_command("chime watch {rest} --pull 100")
    }
  })
}

test "a reader that goes away ends the tool with 141" with scenarios {
  with_watch([], () => {
    process = start_command("chime watch 1:00")
    process.close_output()
    expect process.wait_for_exit(1m) == 141
  })
}
