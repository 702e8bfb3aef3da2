# Notes

## Open questions about the spec
None.

## Rules that must always hold
1. A perfect movement strikes exactly the time shown when its racks landed, even if the minute
   changes during the chime.
2. An incomplete pull strikes nothing.
3. Every wrong chime that's reported names the cam step and the rack responsible, and a rack that
   struck rightly is never blamed.
4. The sweep misses no moment at which the parts, anywhere within their play, can chime wrongly, and
   no fault that they can have.
5. Whatever the sweep reports really happens: the pull that it gives shows the same fault.
6. A movement is simulated as it was entered. A mistake in its file is refused, and never rounded
   or skipped.
7. If any full pull within the play has an uneven gap, `sweep --all` lists that place, at least that
   far out.
8. Every gap that's listed is heard, at that place and length, in its replay.
9. Of a kind of gap with just two places, one is never listed without the other.

## Other rules
- The time shown is that of the last landing, if the racks don't land together.
- A pull is complete when the hour rack presses its cam. That takes more travel at twelve than at
  one, so a pull is given as a share of the way to where the slide stops.
- No surprise piece is simulated, so any play in a cam gives a short wrong window at each of its edges.
- A minute cam that's pinned a whole arm out isn't itself a fault. Its steps keep the numbers that
  the file gives them.
- The going train turns steadily, and the governor holds one speed for the whole chime.
- A rack is held from the moment that it lands, so a cam that turns on can't move it.
- The racks are gathered one after another, each all the way to rest, once the last has landed. A
  blow sounds as its tooth passes the pallet, at the next whole millisecond.
- A tooth that exactly reaches its pallet strikes, and a rack that lands just as a step arrives lands
  on that step.
- A part keeps one position within its play for the whole of a chime.
- Each rack is judged by its own count, so two faults that happen to sound right together are still
  reported, and a rack that counts rightly from the wrong step isn't.
- A full pull that strikes nothing is blamed on the hour rack alone. So the sweep lists the other
  racks' faults at just those times when some slack lets the hammers go.
- A step that's more than half a turn of its cam late is called early, and the other way round.
- Where play lets a step strike several wrong counts, the sweep lists each as a fault of its own.
- The sweep gives the time shown when the racks land, and a replay gives the time of the pull, which
  is earlier by the longest fall.
- Without `--all`, the sweep lists each rack's three longest-lasting faults, and the three worst gaps
  of each kind.
- Every full pull counts for gaps, whether it strikes rightly or not. A place is the step that the
  next rack starts from for a pause, and the two teeth for any other gap. Only places that some pull
  can sound are counted.
- The usual gap is the median of its kind (the lower of two middles), with each place counted once,
  at its own length. That's the shortest that it has with the quarter rack, the minute rack and the
  hammers in their places, or if it has none so, its shortest of all.
- A gap is given at its furthest from the usual, or in a pair from the other's own length, and the
  longer wins a tie.
- That distance ranks the gaps. Ties go by kind, and then to the place that's heard first: with the
  parts in their places, then with the racks and hammers at the ends of their play, and last with any
  other slack. A place that those can sound in the middle of a minute counts from there.
- A gap's replay moves as few parts as any can. Of those that do, it lands in the first middle of a
  minute, or failing that, at the first moment, counting from twelve o'clock.
- A gap is rounded up by itself, so it can be 1 ms from the difference of its two blows' times.
- A file is refused if an angle is over a turn, a fall is over an hour, a step's edge is half a step
  out or more, or the hammers' play could put a rack's teeth out of turn.
- If the output's reader goes away while a report is being printed, the tool ends quietly with 141.
