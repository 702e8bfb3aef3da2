# Notes

## Open questions about the spec
None.

## Rules that must always hold
1. A perfect movement strikes exactly the time shown when its racks landed, even if the minute
   changes during the chime. Surprise pieces never change what it strikes.
2. An incomplete pull strikes nothing.
3. Every wrong chime that's reported names the cam step and the rack responsible, and a rack that
   struck rightly, for the minute that the chime is judged against, is never blamed.
4. The sweep misses no moment at which the parts, anywhere within their play, can chime wrongly, and
   no fault that they can have.
5. Whatever the sweep reports really happens: the pull that it gives shows the same fault.
6. A movement is simulated as it was entered, but for the plays that `--play` gives. A mistake in its
   file is refused, whatever `--play` says, and never rounded or skipped.
7. If any full pull within the play has an uneven gap, `sweep --all` lists that place, at least that
   far out.
8. Every gap that's listed is heard, at that place and length, in its replay.
9. Of a kind of gap with just two places, one is never listed without the other.
10. A full pull with no rack to blame sounds one whole time that's within the grace of the time shown.
11. A wider grace never makes a right chime wrong, and no grace changes a blow or a gap.
12. A sweep with `--play` finds the same wrong strikes and uneven gaps as a sweep of the file with
    those plays written in. The file is never changed.
13. A sweep of any accepted movement finishes its report, with every replay.
14. A step that's said to have gone by, or to have yet to arrive, isn't under its feeler.

Rules 4 to 8 and 13 hold with any grace, any surprise pieces and any `--play`.

## Other rules
- The time shown is that of the last landing, if the racks don't land together.
- A pull is complete when the hour rack presses its cam. That takes more travel at twelve than at
  one, so a pull is given as a share of the way to where the slide stops.
- A chime whose counts are all right for the time shown is right. Any other is judged against the
  minute that its three steps read, if the hammers are let go and any millisecond of that minute is
  within the grace of the time shown, even across twelve o'clock. Otherwise it's judged against the
  time shown.
- The step that's due is the one for the minute that's judged against. Four steps of the minute cam
  stand for its count, and the one that's due is the nearest, round the cam, to the one that the rack
  lands on. A rack that miscounts on the step that's due has passed too few teeth or too many.
- Faults that differ only in their times are one.
- A surprise piece is out if the rack above lands on the step for the nearest hour or quarter (the
  later of two), even by way of its own piece, and whichever rack lands first.
- A piece that's out takes a rack from the step just before a zero step, at most `surprise` before
  the zero step arrives. If that step is narrower, the piece hides just that step.
- If a piece takes a rack from the step that's due, the reason says so. That isn't a fault of its
  own kind, so a sweep gives whichever reason the fault's replay has.
- A minute cam that's pinned a whole arm out isn't itself a fault. Its steps keep the numbers that
  the file gives them.
- The going train turns steadily, and the governor holds one speed for the whole chime.
- A rack is held from the moment that it lands, so a cam that turns on can't move it.
- The racks are gathered one after another, each all the way to rest, once the last has landed. A
  blow sounds as its tooth passes the pallet, at the next whole millisecond.
- A tooth that exactly reaches its pallet strikes, and a rack that lands just as a step arrives lands
  on that step.
- A part keeps one position within its play for the whole of a chime.
- Each rack is judged by its own count, so two faults that happen to sound right together are still
  reported, and a rack that counts rightly from the wrong step isn't.
- A full pull that strikes nothing is blamed on the hour rack alone. So the sweep lists the other
  racks' faults at just those times when some slack lets the hammers go.
- The minute cam's step that's due has yet to arrive if it's one to seven steps ahead of the rack's,
  and otherwise has gone by. On the other cams, a step that's more than half a turn of its cam late
  is called early, and the other way round.
- Where play lets a step strike several wrong counts, the sweep lists each as a fault of its own.
- The sweep gives the time shown when the racks land, and a replay gives the time of the pull, which
  is earlier by the longest fall.
- With a grace or a piece, a wrong strike's replay moves as few cams as any can at that moment.
- Without `--all`, the sweep lists each rack's three longest-lasting faults, and the three worst gaps
  of each kind.
- Every full pull counts for gaps, whether it strikes rightly or not. A place is the step that the
  next rack starts from for a pause, and the two teeth for any other gap. Only places that some pull
  can sound are counted.
- The usual gap is the median of its kind (the lower of two middles), with each place counted once,
  at its own length. That's the shortest that it has with the quarter rack, the minute rack and the
  hammers in their places, or if it has none so, its shortest of all.
- A gap is given at its furthest from the usual, or in a pair from the other's own length, and the
  longer wins a tie.
- That distance ranks the gaps. Ties go by kind, and then to the place that's heard first: with the
  parts in their places, then with the racks and hammers at the ends of their play, and last with any
  other slack. A place that those can sound in the middle of a minute counts from there.
- A gap's replay moves as few parts as any can. Of those that do, it lands in the first middle of a
  minute, or failing that, at the first moment, counting from twelve o'clock.
- A gap is rounded up by itself, so it can be 1 ms from the difference of its two blows' times.
- A file is refused if an angle is over a turn, a fall is over an hour, a step's edge is half a step
  out or more, or the hammers' play could put a rack's teeth out of turn. So is one whose `surprise`
  is negative, half a step or more, or on the hour cam, even if it's 0.
- A line break that isn't allowed is reported before any other mistake in the file's text.
- `--play` is refused for a part that's unknown or given twice, or a play that the file couldn't
  have. The hammers' plays are judged together, once every `--play` is in. A mistake in the file is
  reported before one in a `--play`'s part or amount, if that amount is an angle.
- An option whose value isn't of its form is named before any mistake in the operands or the file.
  The form of `--play` and `--slack` is a name, `=` and an angle of at most a turn either way, with
  up to four places. A `--grace`, `--pull` or `--tolerance` has to be within its range. If one of
  those three is given twice, the last counts, and a bad first one doesn't stop the run.
- A replay with a slack that's beyond the file's play ends with every `--play` of its sweep, in the
  order given. No other replay has any.
- If the output's reader goes away while a report is being printed, the tool ends quietly with 141.
