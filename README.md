# Chiming Watch Bench

`repeater` simulates a minute repeater's cams, racks and hammers, and shows a watchmaker where
tolerances make it chime wrongly. Describe your movement in a copy of
[movements/perfect.txt](movements/perfect.txt), whose comments explain each measurement.

    stet build -o tmp/repeater
    tmp/repeater sweep movements/worn.txt
    tmp/repeater chime movements/perfect.txt 3:14:58
    tmp/repeater chime movements/perfect.txt 3:14:58 --pull 90
    tmp/repeater chime movements/worn.txt 2:14:59.8 --slack quarter-cam=-0.02

**`sweep`** covers every millisecond of twelve hours, with each part anywhere within its play. It
usually takes under a millisecond. It prints a map of the wrong minutes, the wrong strikes, the
uneven gaps, and the hammer timelines of the worst. Here is some of what it says of the worn watch:

           :00            :15            :30            :45
    12:00  +.............++.............++......#......++.............+

    The minute rack, on step 37 of the minute cam, strikes 8 minutes for 7 minutes.
      The rack falls so far that tooth 8 passes its pallet, by 0.07°.
      From 12:37:00.000, for 720.000 s in all.
      Replay: 12:36:59.960 --slack minute-rack=0.1 --slack high-hammer=-0.02

    The usual gap between hours is 500 ms.
      It can be 440 ms from tooth 10 to tooth 9 of the hour rack.

`--tolerance MS` sets how far a gap may be from the usual one (25 by default), and `--all` lists
every fault. To see a fault happen, give its "Replay" arguments to `chime`, after the movement.

**`chime`** pulls the slide once. It draws the hammers' timeline, and lists every contact of the
timekeeping and striking parts. `--pull` stops the slide short, and `--slack` moves a part within its
play. A positive slack makes a cam later, a rack deeper, the slide longer, and a hammer's pallet
further for the teeth to reach.

    high  ..............................|................|.......|.......|
    low   .....|.........|...................|............................
          0 s                 1 s                 2 s                 3 s

Both exit with 0 if all is well, 1 for a wrong strike (or in a sweep, an uneven gap), 2 for a mistake
in the arguments or the file, and 3 if the output couldn't be written. [NOTES.md](NOTES.md) has the
model's finer rules.

## Speed
[bench/study.py](bench/study.py) writes a tolerance study of 200 sweeps and 600 chimes, each a run of
its own. It takes about a quarter of a second, and no run needs a megabyte. Nine tenths of that time
goes on starting a process, reading a file and printing, so a page of memory that's touched for the
first time costs more than most of the arithmetic. That's why a usual run keeps every list within
2 KB, above which the runtime maps a second heap.

## What's proved
These hold of every simulated pull that finishes, such as the one that `chime` makes
(src/promises.stet).
- A perfect movement sounds the right gongs, in the right order, for the time shown when its racks
  landed. Perfect means that every step arrives on time and passes just its own teeth, the racks land
  together, the slide reaches every hour, and no part is out of its place.
- A pull that stops short strikes nothing, and nor does a slide that can't reach the hour cam.
- If a full pull has no rack to blame, it sounded the right time.
- A rack that's blamed really struck the wrong number of blows, and the step that's named is the one
  that the simulation dropped it towards.

## What's only tested
- That the sweep misses no wrong moment. It's compared with a plain version at each of the 43,200
  seconds, and to the millisecond at both ends of each wrong span, on randomly worn movements.
- That the sweep blames the right rack and step. It works from each cam step and not from whole
  pulls, so its findings are compared with those of a plain sweep that makes the proved pulls.
- When each contact happens, and which step a mistimed cam presents. They're compared with a plain
  version that turns both trains a millisecond at a time.
- That each "Replay" shows its fault, the cause that's given for a fault, and the uneven gaps. The
  gaps are compared with a plain version that simulates every chime.
- Reading the file and the arguments, and the wording and drawing of the reports. Each is compared
  with a plain version too.
