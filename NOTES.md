# Notes

## Open questions about the spec
None.

## Rules that must always hold
1. A perfect movement, with or without surprise pieces, strikes exactly the time shown when its racks
   landed, even if the minute changes during the chime.
2. An incomplete pull strikes nothing.
3. Every wrong chime that's reported names the cam step and the rack responsible, and a rack that
   struck rightly, for the minute that the chime is judged against, is never blamed.
4. A full pull with no rack to blame sounds one whole time that's within the grace of the time shown.
5. A wider grace never makes a right chime wrong, and no grace changes a blow or a gap.
6. A step that's said to have gone by, or to have yet to arrive, isn't under its feeler.
7. The sweep misses nothing that the parts can do, anywhere within their play. It finds every moment
   at which they can chime wrongly, and `--all` lists every fault, and every place with an uneven
   gap, at least as far out as any full pull has it.
8. A sweep of any accepted movement finishes its report, and whatever it lists really happens. Each
   has a replay, which shows the same fault, or a gap of that length at that place.
9. Of a kind of gap with just two places, one is never listed without the other.
10. A movement is simulated as it was entered, and `--play` finds the same wrong strikes and uneven
    gaps as writing those plays in would. The file is never changed. A mistake in it is refused,
    whatever `--play` says, and never rounded or skipped.

## Other rules
### A pull
- The going train turns steadily, and the governor holds one speed for the whole chime.
- A part keeps one position within its play for the whole of a chime.
- A pull is complete when the hour rack presses its cam. That takes more travel at twelve than at
  one, so a pull is given as a share of the way to where the slide stops.
- The time shown is that of the last landing, if the racks don't land together.
- A rack is held from the moment that it lands, so a cam that turns on can't move it.
- The racks are gathered one after another, each all the way to rest, once the last has landed. A
  blow sounds as its tooth passes the pallet, at the next whole millisecond.
- A tooth that exactly reaches its pallet strikes, and a rack that lands just as a step arrives lands
  on that step.

### Blame
- Each rack is judged by its own count, so two faults that happen to sound right together are still
  reported, and a rack that counts rightly from the wrong step isn't.
- If the slide falls short of the hour cam, the hammers stay locked, and a full pull is blamed on the
  hour rack alone. If they're let go, every rack that miscounts is blamed, even if nothing strikes.
- The step that's due is the one for the minute that's judged against. Four steps of the minute cam
  stand for its count, and the one that's due is the nearest, round the cam, to the one that the rack
  lands on. So a cam that's pinned a whole arm out isn't at fault, and its steps are named by the
  numbers that the file gives them.
- A rack that miscounts on the step that's due has passed too few teeth or too many.
- The minute cam's step that's due has yet to arrive if it's one to seven steps ahead of the rack's,
  and otherwise has gone by. On the other cams, a step that's more than half a turn of its cam late
  is called early, and the other way round.

### A sweep's wrong strikes
- Faults that differ only in their times are one. So are those that differ only in whether a piece
  is the reason, and the sweep gives the reason that the replay has.
- Where play lets a step strike several wrong counts, the sweep lists each as a fault of its own.
- The quarter and minute racks' faults are listed at just those times when some slack lets the
  hammers go.
- The sweep gives the time shown when the racks land, and a replay gives the time of the pull, which
  is earlier by the longest fall.
- With a grace or a piece, a wrong strike's replay moves as few cams as any can at that moment.
- Without `--all`, the sweep lists each rack's three longest-lasting faults, and the three worst gaps
  of each kind.

### A sweep's gaps
- Every full pull counts for gaps, whether it strikes rightly or not. A place is the step that the
  next rack starts from for a pause, and the two teeth for any other gap. Only places that some pull
  can sound are counted.
- The usual gap is the median of its kind (the lower of two middles), with each place counted once,
  at its own length. That's the shortest that it has with the quarter rack, the minute rack and the
  hammers in their places, or if it has none so, its shortest of all.
- A gap is given at its furthest from the usual, or in a pair from the other's own length, and the
  longer wins a tie.
- That distance ranks the gaps. Ties go by kind, and then to the place that's heard first: with the
  parts in their places, then with the racks and hammers at the ends of their play, and last with any
  other slack. A place that those can sound in the middle of a minute counts from there.
- A gap's replay moves as few parts as any can. Of those that do, it lands in the first middle of a
  minute, or failing that, at the first moment, counting from twelve o'clock.
- A gap is rounded up by itself, so it can be 1 ms from the difference of its two blows' times.

### Refusals
- A file is refused if an angle is over a turn, a fall is over an hour, a step's edge is half a step
  out or more, or the hammers' play could put a rack's teeth out of turn. So is one whose `surprise`
  is negative, half a step or more, or on the hour cam, even if it's 0.
- The form of `--play` and `--slack` is a name, `=` and an angle of at most a turn either way, with
  up to four places. A `--grace`, `--pull` or `--tolerance` has to be within its range. If one of
  those three is given twice, the last counts, and a bad first one doesn't stop the run.
- `--play` is refused for a part that's unknown or given twice. The hammers' plays are judged
  together, once every `--play` is in.
- Only one mistake is reported. The order is the shape of the command line, the file, each `--play`,
  the plays together, each `--slack`, and last the time. But an option whose value isn't of its form
  is named in place of a mistake in the number of operands, the file's name or the file.
- In the file, a line break that isn't allowed is reported before any other mistake.
