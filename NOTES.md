# Notes

## Open questions about the spec
- **Which moment is "when its racks landed", if they don't land together?** We take the moment when
  the last one lands. A perfect movement's racks all land at once.
- **When is a pull complete?** As in a real repeater, when the slide has pressed the hour rack
  against its cam. That takes more travel at twelve than at one, so a pull is given as a share of
  the way to where the slide stops.
- **What makes a gap uneven?** We compare it with the median gap of its kind in the same movement,
  and let the watchmaker choose how far from that it may be.
- **Is there a surprise piece?** The spec names none, so none is simulated. Any play in a cam
  therefore gives a short wrong window at each of its edges, and the sweep reports it.

## Rules that must always hold
1. A perfect movement strikes exactly the time shown when its racks landed, even if the minute
   changes during the chime.
2. An incomplete pull strikes nothing.
3. Every wrong chime that's reported names the cam step and the rack responsible, and a rack that
   struck rightly is never blamed.
4. The sweep misses no moment at which the parts, anywhere within their play, can chime wrongly.
5. Whatever the sweep reports really happens: the pull that it gives shows the same fault.
6. A movement is simulated as it was entered. A mistake in its file is refused, and never rounded
   or skipped.
