# Notes

## Open questions about the spec
- **Which moment is "when its racks landed", if they don't land together?** We take the moment when
  the last one lands. A perfect movement's racks all land at once.
- **When is a pull complete?** As in a real repeater, when the slide has pressed the hour rack
  against its cam. That takes more travel at twelve than at one, so a pull is given as a share of
  the way to where the slide stops.
- **What makes a gap uneven?** We compare it with the median gap of its kind in the same movement,
  and let the watchmaker choose how far from that it may be.
- **Is there a surprise piece?** The spec names none, so none is simulated. Any play in a cam
  therefore gives a short wrong window at each of its edges, and the sweep reports it.
- **Should gaps be searched as fully as strikes?** They're sampled, as "Other rules" says. That's
  exact for a watch that always strikes rightly. Where play changes a count or a step, a pause can
  be worse than the one that's listed, or not be listed. The wrong strike is always listed.
- **Is a minute cam that's pinned a whole arm out a mistake?** It strikes rightly, so it isn't
  reported. But a worn step on it is then blamed as the wrong step, and not for its depth.

## Rules that must always hold
1. A perfect movement strikes exactly the time shown when its racks landed, even if the minute
   changes during the chime.
2. An incomplete pull strikes nothing.
3. Every wrong chime that's reported names the cam step and the rack responsible, and a rack that
   struck rightly is never blamed.
4. The sweep misses no moment at which the parts, anywhere within their play, can chime wrongly, and
   no fault that they can have.
5. Whatever the sweep reports really happens: the pull that it gives shows the same fault.
6. A movement is simulated as it was entered. A mistake in its file is refused, and never rounded
   or skipped.
7. Of a kind of gap with just two places, one is never listed without the other.

## Other rules
- The going train turns steadily, and the governor holds one speed for the whole chime.
- A rack is held from the moment that it lands, so a cam that turns on can't move it.
- The racks are gathered one after another, each all the way to rest, once the last has landed. A
  blow sounds as its tooth passes the pallet, at the next whole millisecond.
- A tooth that exactly reaches its pallet strikes, and a rack that lands just as a step arrives lands
  on that step.
- A part keeps one position within its play for the whole of a chime.
- Each rack is judged by its own count, so two faults that happen to sound right together are still
  reported, and a rack that counts rightly from the wrong step isn't.
- A full pull that strikes nothing is blamed on the hour rack alone. So the sweep lists the other
  racks' faults at just those times when some slack lets the hammers go.
- A step that's more than half a turn of its cam late is called early, and the other way round.
- Where play lets a step strike several wrong counts, the sweep lists each as a fault of its own.
- The sweep gives the time shown when the racks land, and a replay gives the time of the pull, which
  is earlier by the longest fall.
- Without `--all`, the sweep lists each rack's three longest-lasting faults, and the three worst gaps
  of each kind.
- Gaps are measured in the middle of each minute, with the cams in their places, and the quarter
  rack, the minute rack and the hammers at the ends and the middle of their play. The slide and the
  hour rack are only moved where that's needed to let the hammers go.
- A gap is rounded up by itself, so it can be 1 ms from the difference of its two blows' times.
- A file is refused if an angle is over a turn, a fall is over an hour, a step's edge is half a step
  out or more, or the hammers' play could put a rack's teeth out of turn.
- If the output's reader goes away while a report is being printed, the tool ends quietly with 141.
