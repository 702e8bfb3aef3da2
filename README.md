# Chiming Watch Bench

`repeater` simulates a minute repeater's cams, racks and hammers, and shows a watchmaker where
tolerances make it chime wrongly. Describe your movement in a copy of
[movements/perfect.txt](movements/perfect.txt), whose comments explain each measurement.

    stet build -o tmp/repeater
    tmp/repeater sweep movements/worn.txt
    tmp/repeater chime movements/perfect.txt 3:14:58
    tmp/repeater chime movements/perfect.txt 3:14:58 --pull 90
    tmp/repeater chime movements/worn.txt 2:14:59.8 --slack quarter-cam=-0.02
    tmp/repeater sweep movements/sound.txt --grace 500

A line of the file ends at LF, CR LF or a lone CR, in any mixture. Editors don't agree on whether
U+000B, U+000C, U+0085, U+2028 or U+2029 ends one. So a file that has any of those, even in a
comment, is refused with exit code 2 and that line's number.

**`sweep`** looks for wrong strikes and uneven gaps in every millisecond of twelve hours, with each
part anywhere within its play. It usually takes under a millisecond, or about six with a grace or a
surprise piece. It prints a map of the wrong minutes, the wrong strikes, the uneven gaps, and the
hammer timelines of the worst. Here is some of what it says of the worn watch:

           :00            :15            :30            :45
    12:00  +.............++.............++......#......++.............+

    The minute rack, on step 37 of the minute cam, strikes 8 minutes for 7 minutes.
      The rack falls so far that tooth 8 passes its pallet, by 0.07°.
      From 12:37:00.000, for 720.000 s in all.
      Replay: 12:36:59.960 --slack minute-rack=0.1 --slack high-hammer=-0.02

    The usual gap between hours is 500 ms.
      It can be 440 ms from tooth 10 to tooth 9 of the hour rack.

`--tolerance MS` sets how far a gap may be from the usual one (25 by default), and `--all` lists
every fault. To see a fault happen, give its "Replay" arguments to `chime`, after the movement.

Two lengths can't say which is right, so a kind of gap with just two places, such as those between
quarters, has no usual gap. Each is compared with the other's own length. If either can be more than
the tolerance from that, both are listed, and the sweep can't tell you which is at fault.

**`chime`** pulls the slide once. It draws the hammers' timeline, and lists every contact of the
timekeeping and striking parts. `--pull` stops the slide short, and `--slack` moves a part within its
play. A positive slack makes a cam later, a rack deeper, the slide longer, and a hammer's pallet
further for the teeth to reach.

    high  ..............................|................|.......|.......|
    low   .....|.........|...................|............................
          0 s                 1 s                 2 s                 3 s

Both exit with 0 if all is well, 1 for a wrong strike (or in a sweep, an uneven gap), 2 for a mistake
in the arguments or the file, and 3 if the report couldn't be written. If `--help` can't be written,
the code is 101. If the output's reader goes away, the tool ends quietly with 141.
[NOTES.md](NOTES.md) has the model's finer rules.

## Trying another play
**`--play PART=DEGREES`** goes with either command. For that run, the part has that play in place of
the file's, whether it's less or more, and the file isn't changed. Give it once for each part, by the
name that `--slack` uses. A play that the file couldn't have is refused. Would rebushing the worn
watch's minute rack cure its wrong strike at 37 minutes past?

    tmp/repeater sweep movements/worn.txt --play minute-rack=0.02

    Swept all 43,200 seconds, with each part anywhere within its play.
    The play of minute-rack is taken as 0.02°. The file has 0.1°.

    WRONG STRIKES
    In 104 of those seconds, for 27.500 s in all.

           :00            :15            :30            :45
    12:00  +.............++.............++.............++.............+

It would: the `#` has gone from the map, though the cams' faults remain.

A chime's `--slack` has to be within the play for that run. So if a replay needs more play than the
file has, it ends with every `--play` of its sweep, in the order given, and can still be given to
`chime` as it stands. No other replay has any.

## Letting a sound watch pass
Any play in a cam makes the minute turn a little early or late. That's harmless, but if one cam turns
before another, the chime is a quarter or an hour out. A grace excuses the first, and surprise pieces
prevent the second.

**`--grace MS`,** from 0 (the default) to 30000, goes with either command. The three steps that the
racks land on read as a minute: hour step 2, quarter step 1 and minute step 37 read 2:22. If the
counts aren't all right for the time shown, and any millisecond of that minute is within the grace,
even across twelve o'clock, the chime is judged and blamed against that minute. Any other chime is
judged against the hands, as locked hammers always are. The sweep's times are still those of the
hands.

**`surprise DEGREES`,** under `[quarter-cam]` or `[minute-cam]`, gives that cam a surprise piece of
less than half a step. The zero steps are step 0 of the quarter cam, and steps 0, 15, 30 and 45 of
the minute cam. If the piece is out, a rack that would land on the step just before one of those, at
most `surprise` before it arrives, lands on the zero step. A piece hides no more than that one step.
- The quarter cam's piece is out if the hour rack lands on the step for the nearest whole hour.
- The minute cam's is out if the quarter rack lands on the step for the nearest quarter, even by way
  of its own piece.
- Of two that are equally near, the later counts. It doesn't matter which rack lands first.

A piece never holds a step back. So set the zero steps late by more than the play, and make the piece
long enough to cover both. [movements/sound.txt](movements/sound.txt) has half a second of play in
each cam, and passes with `--grace 500`. Its zero steps are 2 s late, and its pieces cover 5 s:

    [quarter-cam]
    depths 2 9 16.5 24
    edges 0.2 0 0 0
    play 0.05
    surprise 0.5

Its minute cam is set the same way. When its hour turns early, the quarters and minutes go with it:

    tmp/repeater chime movements/sound.txt 4:59:59.7 --slack hour-cam=-0.05 --grace 500

    It strikes 5 hours, 0 quarters and 0 minutes, which is right for 5:00.
    The hands show 4:59, but 5:00 is within the grace.

    0.040 s  4:59:59.740          hour rack falls 27.5° onto step 5
    0.040 s  4:59:59.740          quarter rack falls 2° onto step 0, on its surprise piece
    0.040 s  4:59:59.740          minute rack falls 2° onto step 0, on its surprise piece

If a piece takes a rack from the step that's due, as it does there without the grace, the reason says
so: "It should be on step 3, but lands on its surprise piece." That cam may well be set rightly, so
look at the one above it too.

## Speed
[bench/study.py](bench/study.py) writes a tolerance study of 200 sweeps and 600 chimes, each a run of
its own. It takes about a quarter of a second, and no run needs a megabyte. Nine tenths of that time
goes on starting a process, reading a file and printing, so a page of memory that's touched for the
first time costs more than most of the arithmetic. That's why a usual run keeps every list within
2 KB, above which the runtime maps a second heap.

That study has no grace and no pieces, so each rack is swept alone. With either, the racks depend on
each other, and the sweep walks through all twelve hours. The largest movement then takes a quarter
of a second.

## What's proved
These hold for every movement that a file can give, with any surprise pieces and any grace, in every
run that finishes. They're proved of the simulation and the sweep's search. That the commands give
those your measurements and options, and print the answers rightly, is only tested, except where a
rule below says more. The promises are in src/promises.stet, or on the functions that print.

**Of a pull,** such as the one that `chime` makes:
- A perfect movement sounds the right gongs, in the right order, for the time shown when its racks
  landed. Perfect means that every step arrives on time and passes just its own teeth, the racks land
  together, the slide reaches every hour, and no part is out of its place. Its pieces may be any size.
- A pull that stops short strikes nothing, and nor does a slide that can't reach the hour cam.
- Each rack lands on the step, and the chime is judged against the minute, that the rules in "Letting
  a sound watch pass" give.
- If a full pull has no rack to blame, it sounded just the right gongs for that minute, which is
  within the grace of the time shown. With any wider grace, it still has no rack to blame.
- A rack that's blamed really struck the wrong number of blows for that minute. The step that's named
  is the one, and the only one, that it landed on, perhaps by way of its piece.
- The kind of fault is right: the slide fell short, the rack landed on the wrong step, or it landed
  on the right one and passed too few teeth or too many. The right one may be on any arm of the
  minute cam.
- A step that's said to have gone by, or to have yet to arrive, isn't under its feeler as the rack
  lands. If the piece is given as the reason, the step is, and the rack lands on that piece.
- The step that a rack "should be on" is cut for the count that's due. On the minute cam it's the
  nearest such step, and has yet to arrive just if it's one to seven steps ahead of the rack's.
- The blows sound in their order, and none before the last rack has landed, for any file that's
  accepted and any slack within the play. A fast governor can put two in the same millisecond.
- The table that `chime` prints has a row for each of those blows and for no other, in that order and
  each with its own time. Its lanes are marked in just the columns where those blows fall. This proof
  stops at the rows and the marks, and doesn't cover their text.

**Of a sweep,** for every millisecond, and every slack within the play:
- It misses no wrong moment. At any time that it doesn't call wrong, a full pull sounds a time
  within the grace. If it has no wrong strike to report, that's so at all times.
- At each time that it calls wrong, some pull has a rack to blame.
- Each wrong strike that it finds or lists really happens. Its replay is within the play, lands at
  the "From" time, and has the same rack, step, counts and kind of fault. With a grace or a piece,
  the search for that replay never comes back empty.
- It finds every fault that a pull can have, with a "From" time no later than that pull lands.
- It misses no uneven gap. If any full pull has a gap that's more than the tolerance from the usual
  one (or from the other of a pair), the sweep finds that place, at least that far out. Working out
  the length to compare it with is only tested.
- The search for a replay never comes back empty for a gap that it finds. That replay is a full pull
  within the play, which has a gap of that length at that place.
- If it finds gaps at just two places of a kind, it finds both uneven or neither.

**Of a run with `--play`,** if it's accepted:
- Trying those plays changes them and nothing else in the movement, so all of the above still holds.
- A replay is given the `--play` options that its slack needs, and `chime` allows those plays. That
  relies on the sweep noting the file's own plays rightly, which is only tested.
- A replay has the same wrong strikes with or without those options.

## What's only tested
- That no run panics or goes on for ever.
- The sweep's map and totals, which are added up from its wrong times. Also how long each fault
  lasts, which faults are listed as the worst, and that `--all` prints each one that was found.
  They're compared with a plain sweep that makes whole pulls. With a grace or pieces, those are at
  every slack of tiny movements.
- That a wrong strike's replay is always found if there's no grace and no piece, and with either,
  that it moves the fewest cams.
- Whether a wrong step of the hour or quarter cam is called early or late, and by how many degrees a
  rack or the slide missed.
- At which millisecond each contact happens, and the table's other rows. They're compared with a
  plain version that turns both trains a millisecond at a time. Which rows name a surprise piece is
  compared with a plain report.
- Which length a gap is judged by (the usual gap, or the other of a pair), and that no even place is
  listed, except as one of a pair. Also how the gaps rank, that each is printed, and that a replay
  moves the fewest parts and lands at the best moment. They're compared with a plain search, which is
  compared with whole pulls at every slack of tiny movements.
- That the file's lines and numbers and the arguments are read as they were written, and the wording,
  figures and drawing of the reports. Each is compared with a plain version too. Random movements are
  also written to a file and swept, and each printed replay is given to `chime`.
- That an option whose value isn't of its form is named, whatever the operands are.
- Which `--play` options are refused, that both commands use the rest, the sweep's heading, and that
  a replay without `--play` has the same gaps. Random trials are compared with a sweep of the file
  with those plays written in, and each printed replay is given to `chime`.
- The exit codes.
