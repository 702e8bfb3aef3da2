// Where the lines of a movement's file end.
import server/scenarios { run_command }
import ./harness { refusal, with_watch }

// The worn step only miscounts by its rack's play, which comes after a comment and this character.
fn with_play_after_a_comment(ending: Str, scene: fn()) {
  with_watch(
    [("26 30", "26 31.95"), ("[minute-rack]", "[minute-rack]\n# note{ending}play 0.1")],
    scene,
  )
}

test "a lone CR ends a comment" with scenarios {
  with_play_after_a_comment("\r", () => {
    chimed = run_command("chime watch 12:07:30 --slack minute-rack=0.1")
    expect chimed.exit_code == 1 and chimed.stdout.contains("passes its pallet, by 0.05°.")
    expect run_command("sweep watch").stdout.contains("strikes 8 minutes for 7 minutes.")
  })
}

test "a file that an editor may break somewhere else is refused" with scenarios {
  with_play_after_a_comment("\u{2028}", () => {
    expect run_command(each("sweep watch", "chime watch 1:00"))
      == refusal("watch:46: U+2028 isn't allowed, since an editor may show it as a line's end")
  })
}
