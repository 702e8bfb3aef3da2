// Movements with surprise pieces.
import server/scenarios { run_command }
import ./harness { minute_cam_with, whole_report, with_file, with_shallow_hour, with_watch }

const sound_bytes: [u8] = embed "../../movements/sound.txt"

test "a rack that lands on its surprise piece says so" with scenarios {
  with_watch(
    [
      ("edges  0   0    0    0    0 ", "edges 0 0 0 0 -0.06"),
      ("[quarter-cam]", "[quarter-cam]\nedges 0.1 0 0 0\nsurprise 0.2"),
      ("[minute-cam]", minute_cam_with([(0, "0.15")]) + "\nsurprise 0.2"),
    ],
    () => {
      chimed = run_command("chime watch 4:59:59.460 --grace 1000")
      expect chimed.stdout.contains("minute rack falls 2° onto step 0, on its surprise piece")
      expect chimed == whole_report("on_the_pieces", exit_code: 0)
    },
  )
}

test "a step that a piece takes the rack from hasn't gone by" with scenarios {
  with_file(sound_bytes, () => {
    chimed = run_command("chime watch 8:59:59.7 --slack hour-cam=-0.05")
    expect chimed.stdout.contains("It should be on step 3, but lands on its surprise piece.")
    expect chimed == whole_report("taken_by_the_pieces", exit_code: 1)
  })
}

test "late zero steps and surprise pieces let a movement with play pass" with scenarios {
  with_watch(
    [
      ("offset 0\nplay 0", "play 0.05"),
      ("[quarter-cam]", "[quarter-cam]\nedges 0.2 0 0 0\nplay 0.05\nsurprise 0.5"),
      (
        "[minute-cam]",
        minute_cam_with([(0, "0.2"), (15, "0.2"), (30, "0.2"), (45, "0.2")])
          + "\nplay 0.05\nsurprise 0.5",
      ),
    ],
    () => {
      swept = run_command("sweep watch --grace 500")
      expect swept.stdout.contains("WRONG STRIKES\nNone.")
      expect swept == whole_report("sound_with_pieces", exit_code: 0)
    },
  )
}

test "a piece that comes too late leaves a quarter that's early to blame" with scenarios {
  with_watch(
    [
      ("[quarter-cam]", "[quarter-cam]\nedges 0 -0.05 0 0"),
      ("[minute-cam]", minute_cam_with([(15, "0.1")]) + "\nsurprise 0.12"),
    ],
    () => {
      swept = run_command("sweep watch --grace 1000")
      expect swept.stdout.contains("""
        The quarter rack, on step 1 of the quarter cam, strikes 1 quarter for 0 quarters.
          It should be on step 0, which has gone by.
          From 12:14:59.500, for 3.600 s in all.
        """)
      expect swept == whole_report("late_piece", exit_code: 1)
    },
  )
}

test "a sweep gives a piece as the reason, if its replay does" with scenarios {
  with_shallow_hour("0.02", () => {
    swept = run_command("sweep watch")
    expect swept.stdout.contains("It should be on step 3, but lands on its surprise piece.")
    expect swept == whole_report("piece_as_the_reason", exit_code: 1)
  })
}
