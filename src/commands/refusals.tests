// Mistakes in the arguments or the file, and which of them is reported.
import server/scenarios { run_command, write_file }
import ./harness { refusal, with_watch, with_worn_step }

test "bad arguments and bad files exit with 2" with scenarios {
  with_watch([("play 0", "play 0.5")], () => {
    expect run_command("chime x 1:00") == refusal("x: no such file or folder")
    expect run_command("chime watch 1:60")
      == refusal("1:60 isn't a time, such as 3:07 or 3:07:59.25")
    expect run_command("chime watch 1:00 --slack slide=-0.5001")
      == refusal("--slack slide has to be an angle within its play of 0.5")
    expect run_command("chime watch 1:00 --slack slide=0 --slack slide=0.1")
      == refusal("--slack slide is given twice")
    expect run_command("chime watch 1:00 --slack gong=0").stderr.ends_with("and not gong\n")
    expect run_command("chime watch 1:00 --pull 101").exit_code == 2
    write_file("watch", "\n[gong]")
    expect run_command("chime watch 1:00") == refusal("watch:2: no part is called [gong]")
    write_file("watch", "")
    expect run_command("chime watch 1:00") == refusal("watch: [governor] speed is missing")
  })
}

test "a surprise of half a step is refused" with scenarios {
  with_watch([("[minute-cam]", "[minute-cam]\nsurprise 3")], () => {
    expect run_command("sweep watch") == refusal(
      "watch:37: 3 isn't a surprise of 0 or more and less than 3, with up to four places"
    )
  })
}

test "a grace is a whole number from 0 to 30000" with scenarios {
  with_watch([], () => {
    for command in ["chime watch 1:00", "sweep watch"] {
      expect run_command("{command} --grace 0") == run_command(command)
      expect run_command("{command} --grace 30000").exit_code == 0
      for grace in ["30001", "-1", "0.5", "1e3", "1s", "''", ""] {
        refused = run_command("{command} --grace {grace}")
        expect refused.exit_code == 2
          and refused.stdout == ""
          and refused.stderr.contains("--grace")
      }
    }
  })
}

test "a play for an unknown part, or for one part twice, is refused" with scenarios {
  command = each("chime watch 2:37", "sweep watch")
  with_worn_step("31.95", "0.02", () => {
    expect run_command("{command} --play governor=0.1") == refusal(
      "--play takes slide, hour-cam, hour-rack, quarter-cam, quarter-rack, minute-cam, "
        + "minute-rack, low-hammer, high-hammer, and not governor"
    )
    expect run_command("{command} --play minute-rack=0.02 --play minute-rack=0.02")
      == refusal("--play minute-rack is given twice")
  })
}

test "a play is an angle from 0 to 360" with scenarios {
  command = each("chime watch 2:37", "sweep watch")
  with_worn_step("31.95", "0.02", () => {
    for amount in ["-0.02", "-0.0001", "360.0001", "0.00001", "x", "1=2", "'1 2'", ""] {
      expect run_command("{command} --play minute-rack={amount}")
        == refusal("--play minute-rack has to be an angle from 0 to 360, with up to four places")
    }

    for rest in ["", "minute-rack", "=1", "--grace 5"] {
      refused = run_command("{command} --play {rest}")
      expect refused.exit_code == 2 and refused.stdout == "" and refused.stderr.contains("--play")
    }

    for amount in ["0", "360"] {
      expect run_command("{command} --play minute-rack={amount}").stderr == ""
    }
  })
}

test "the hammers' plays together mustn't crowd the teeth" with scenarios {
  command = each("chime watch 2:37", "sweep watch")
  crowded = refusal(
    "--play is too much for the quarter rack: tooth 2 has to be beyond tooth 1, "
      + "wherever the hammers sit"
  )
  with_watch([("[low-hammer]\nplay 0", "[low-hammer]\nplay 2")], () => {
    expect run_command("{command} --play high-hammer=0.4999").stderr == ""
    expect run_command("{command} --play high-hammer=0.5") == crowded
    expect run_command("{command} --play high-hammer=2 --play low-hammer=0.4999").stderr == ""
    expect run_command("{command} --play low-hammer=0.5 --play high-hammer=2") == crowded
    expect run_command("{command} --play low-hammer=1.25 --play high-hammer=1.25") == crowded
    expect run_command("{command} --play low-hammer=5") == refusal(
      "--play is too much for the hour rack: tooth 1 has to be beyond the rack's rest, "
        + "wherever the hammers sit"
    )
  })
}

test "no --play excuses a mistake in the file" with scenarios {
  command = each("chime watch 2:37", "sweep watch")
  play = each("-1", "2.5", "0 0")
  with_watch([("[high-hammer]\nplay 0", "[high-hammer]\nplay {play}")], () => {
    refused = run_command(command)
    expect refused.exit_code == 2
    expect run_command("{command} --play high-hammer=0") == refused
    expect run_command("{command} --play gong=0") == refused
  })
}

test "of several mistakes, the first in their order is reported" with scenarios {
  with_watch([], () => {
    // Each line mends the mistake that the one before it was refused for.
    for (rest, message) in [
      ("x 1:60 --slack slide=1 --play low-hammer=5 --play slide=-1 --al", "unknown option --al"),
      ("x 1:60 --slack slide=1 --play low-hammer=5 --play slide=-1", "x: no such file"),
      ("watch 1:60 --slack slide=1 --play low-hammer=5 --play slide=-1", "--play slide has to be"),
      ("watch 1:60 --slack slide=1 --play low-hammer=5", "--play is too much"),
      ("watch 1:60 --slack slide=1", "--slack slide has to be"),
      ("watch 1:60", "1:60 isn't a time"),
    ] {
      expect run_command("chime {rest}").stderr.starts_with("repeater: {message}")
    }
  })
}

test "a value that isn't of its form is named in place of a bad file, but of no other option"
    with scenarios {
  with_watch([], () => {
    expect run_command("sweep missing.txt --play minute-rack=x")
      == refusal("--play takes PART=DEGREES, as in minute-rack=0.02 (see --help)")
    expect run_command("chime watch 1:00 --slack slide=x --play slide=0 --play slide=0")
      == refusal("--play slide is given twice")

    // A value that a later one replaces only matters then.
    expect run_command("sweep missing.txt --grace x --grace 5")
      == refusal("--grace has to be an integer (see --help)")
    expect run_command("sweep watch --grace x --grace 5") == run_command("sweep watch --grace 5")
  })
}

test "a slip in --play isn't blamed on the operands" with scenarios {
  line =
    each("sweep watch --play minute-rack 0.02", "chime watch --play 2:37", "sweep --play watch")
  with_watch([], () => {
    expect run_command(line) == refusal("--play takes NAME=VALUE (see --help)")
  })
}

test "a value that isn't of its option's form is named, whatever the operands are" with scenarios {
  pairs = ["slide", "=0.1", "slide=", "slide=0,1", "watch", "2:37", "''"]
  numbers = ["x", "0.5", "1s", "-1", "watch", "2:37", "''"]
  (command, option, values) = each(
    ("sweep", "--play", pairs),
    ("sweep", "--grace", numbers),
    ("sweep", "--tolerance", numbers),
    ("chime", "--play", pairs),
    ("chime", "--slack", pairs),
    ("chime", "--grace", numbers),
    ("chime", "--pull", numbers),
  )

  with_watch([], () => {
    for operands in [
      "", "watch", "watch 2:37", "watch 2:37 0.1", "watch 0.1", "-0.1 watch", "0.1",
    ] {
      for value in values {
        for line in [
          "{command} {option} {value} {operands}",
          "{command} {operands} --play hour-cam=0 {option}={value}",
        ] {
          refused = run_command(line)
          expect refused.exit_code == 2 and refused.stdout == ""
          expect refused.stderr.starts_with("repeater: {option} ")
        }
      }
    }
  })
}

test "the operands are still blamed if every option's value is of its form" with scenarios {
  options = each("", "--grace 5", "--play=slide=1 --grace=0", "--play slide=1 --")
  with_watch([], () => {
    expect run_command("sweep --all {options} watch 1")
      == refusal("too many arguments for MOVEMENT: expected 1 (see --help)")
    expect run_command("chime --slack slide=-1 {options} watch")
      == refusal("too few arguments for MOVEMENT TIME: expected 2 (see --help)")
    expect run_command("sweep {options} x") == refusal("x: no such file or folder")
    expect run_command("sweep watch -- --play slide").stderr.contains("too many arguments")
  })
}
