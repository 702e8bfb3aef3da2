# Chiming Watch Bench

`repeater` simulates a minute repeater, which is a watch that chimes the hours, quarters and minutes
when its slide is pulled. A watchmaker gives it the measurements of a watch's movement, and it shows
where wear and loose parts can make that watch chime wrongly.

## The parts of a repeater
- Three **cams** turn with the hands, one each for the hours, the quarters and the minutes. A cam's
  rim is cut into **steps**, whose depths encode the time.
- Pulling the **slide** drops a toothed **rack** onto each cam. The rack lands on the step that's
  under its feeler, and the deeper that step is, the more of its teeth pass a hammer's pallet.
- The racks are then gathered back in turn, and each of those teeth makes a **hammer** strike. An
  hour is a low blow, a quarter is a high one and a low one, and a minute is a high one.
- A part's **play** is how far it can sit to either side of its place. Its **slack** is where it
  does sit, within that play, in one pull. Both are in degrees.

## Finding a fault
Build the program first. In the examples, `[...]` marks where lines are left out.

    $ stet build -o tmp/repeater

### 1. Describe the movement
Copy [movements/perfect.txt](movements/perfect.txt), whose comments explain each measurement, and
put in your own. The examples use [movements/worn.txt](movements/worn.txt), where step 37 of the
minute cam is worn to a depth of 31.95°. That's just short of the rack's eighth tooth, at 32°, and
the rack has some play:

    [minute-rack]
    teeth 4 8 12 16 20 24 28 32 36 40 44 48 52 56
    fall 40
    play 0.1

### 2. Sweep it
A **sweep** covers a full pull at every millisecond of twelve hours, with each part anywhere within
its play. It prints a map of the wrong minutes, the wrong strikes, the uneven gaps between blows,
and the hammer timelines of the worst.

    $ tmp/repeater sweep movements/worn.txt
    Swept all 43,200 seconds, with each part anywhere within its play.

    WRONG STRIKES
    In 824 of those seconds, for 747.500 s in all.

           :00            :15            :30            :45
    12:00  +.............++.............++......#......++.............+
    [...]
           . always right   + can be wrong for part of the minute   # for all of it
    [...]
    The minute rack, on step 37 of the minute cam, strikes 8 minutes for 7 minutes.
      The rack falls so far that tooth 8 passes its pallet, by 0.07°.
      From 12:37:00.000, for 720.000 s in all.
      Replay: 12:36:59.960 --slack minute-rack=0.1 --slack high-hammer=-0.02

    UNEVEN GAPS
    The usual gap between hours is 500 ms.
      It can be 440 ms from tooth 10 to tooth 9 of the hour rack.
        Replay: 12:00:29.960
    [...]

### 3. Replay a fault
`chime` pulls the slide once. To see a fault happen, give it the movement and then the fault's
"Replay" arguments. It draws the hammers' timeline, and lists every contact of the timekeeping and
striking parts.

    $ tmp/repeater chime movements/worn.txt 12:36:59.960 --slack minute-rack=0.1 --slack high-hammer=-0.02
    Pulled at 12:36:59.960. The racks have landed at 12:37:00.000.
    It strikes 12 hours, 2 quarters and 8 minutes, which is WRONG for 12:37.

    The minute rack, on step 37 of the minute cam, strikes 8 minutes for 7 minutes.
    The rack falls so far that tooth 8 passes its pallet, by 0.07°.

    high  ................................................................................
    low   .....|.........|.........|........|..........|.........|.........|.........|....
          0 s                 1 s                 2 s                 3 s
    [...]
     0.040 s  12:37:00.000          minute rack falls 32.05° onto step 37
    [...]
     7.947 s  12:37:07.907  407 ms  high hammer strikes, off minute tooth 8
    [...]

## The commands' options
`sweep` lists the worst few faults, and **`--all`** lists every one. **`--tolerance MS`** sets how
far a gap may be from the usual one of its kind, which is 25 by default.

Two lengths can't say which is right, so a kind of gap with just two places, such as those between
quarters, has no usual gap. Each is compared with the other's own length. If either can be more than
the tolerance from that, both are listed, and the sweep can't tell you which is at fault.

`chime` takes a time such as 3:07 or 3:07:59.25. **`--pull PERCENT`** stops the slide short, and
**`--slack PART=DEGREES`** moves a part within its play. A positive slack makes a cam later, a rack
deeper, the slide longer, and a hammer's pallet further for the teeth to reach. The parts are
`slide`, `hour-cam`, `hour-rack`, `quarter-cam`, `quarter-rack`, `minute-cam`, `minute-rack`,
`low-hammer` and `high-hammer`.

`--play` and `--grace` go with either command, and the next two sections explain them.
[NOTES.md](NOTES.md) has the model's finer rules.

## Trying another play
With **`--play PART=DEGREES`,** the part has that play for one run in place of the file's, whether
it's less or more. Give it once for each part. A play that the file couldn't have is refused. Would
rebushing the worn watch's minute rack cure its wrong strike at 37 minutes past?

    $ tmp/repeater sweep movements/worn.txt --play minute-rack=0.02
    Swept all 43,200 seconds, with each part anywhere within its play.
    The play of minute-rack is taken as 0.02°. The file has 0.1°.

    WRONG STRIKES
    In 104 of those seconds, for 27.500 s in all.

           :00            :15            :30            :45
    12:00  +.............++.............++.............++.............+
    [...]

It would: the `#` has gone from the map, though the cams' faults remain.

A chime's `--slack` has to be within the play for that run. So if a replay needs more play than the
file has, it ends with every `--play` of its sweep, in the order given, and can still be given to
`chime` as it stands. No other replay has any.

## Letting a sound watch pass
Any play in a cam makes the minute turn a little early or late. That's harmless, but if one cam turns
before another, the chime is a quarter or an hour out. A *grace*, which is how early or late the
minute may turn, excuses the first. A *surprise piece* prevents the second. It's a loose plate that
brings in a cam's step for zero as soon as the cam above has turned.

**`--grace MS`,** from 0 (the default) to 30000, sets the grace. The three steps that the racks land
on read as a minute: hour step 2, quarter step 1 and minute step 37 read 2:22. If the counts aren't
all right for the time shown, and any millisecond of that minute is within the grace, even across
twelve o'clock, the chime is judged and blamed against that minute. Any other chime is judged against
the hands, as it always is if the hammers stay locked. The sweep's times are still those of the hands.

**`surprise DEGREES`,** under `[quarter-cam]` or `[minute-cam]`, gives that cam a surprise piece of
less than half a step. The zero steps are step 0 of the quarter cam, and steps 0, 15, 30 and 45 of
the minute cam. If the piece is out, a rack that would land on the step just before one of those, at
most `surprise` before it arrives, lands on the zero step. A piece hides no more than that one step.
- The quarter cam's piece is out if the hour rack lands on the step for the nearest whole hour.
- The minute cam's is out if the quarter rack lands on the step for the nearest quarter, even by way
  of its own piece.
- Of two that are equally near, the later counts. It doesn't matter which rack lands first.

A piece never holds a step back. So set the zero steps late by more than the play, and make the piece
long enough to cover both. [movements/sound.txt](movements/sound.txt) has half a second of play in
each cam, and passes with `--grace 500`. Its zero steps are 2 s late, and its pieces cover 5 s:

    [quarter-cam]
    depths 2 9 16.5 24
    edges 0.2 0 0 0
    play 0.05
    surprise 0.5

Its minute cam is set the same way. When its hour turns early, the quarters and minutes go with it:

    $ tmp/repeater chime movements/sound.txt 4:59:59.7 --slack hour-cam=-0.05 --grace 500
    Pulled at 4:59:59.700. The racks have landed at 4:59:59.740.
    It strikes 5 hours, 0 quarters and 0 minutes, which is right for 5:00.
    The hands show 4:59, but 5:00 is within the grace.
    [...]
    0.040 s  4:59:59.740          hour rack falls 27.5° onto step 5
    0.040 s  4:59:59.740          quarter rack falls 2° onto step 0, on its surprise piece
    0.040 s  4:59:59.740          minute rack falls 2° onto step 0, on its surprise piece
    [...]

If a piece takes a rack from the step that's due, as it does there without the grace, the reason says
so: "It should be on step 3, but lands on its surprise piece." That cam may well be set rightly, so
look at the one above it too.

## Exit codes
| Code | What happened |
|-|-|
| 0 | All is well. |
| 1 | There's a wrong strike, or a sweep found an uneven gap. |
| 2 | There's a mistake in the arguments or the file. |
| 3 | The report couldn't be written, as on a full disk. |
| 101 | The text of `--help` couldn't be written, or the program met a bug of its own. |
| 141 | The output's reader went away, as `head` does, so the program ended quietly. |

## Line ends in the file
A line of the file ends at LF, CR LF or a lone CR, in any mixture. Editors don't agree on whether
U+000B, U+000C, U+0085, U+2028 or U+2029 ends one. So a file that has any of those, even in a
comment, is refused with that line's number.

## Speed
A sweep usually takes under a millisecond, or about six with a grace or a surprise piece.

[bench/study.py](bench/study.py) writes a tolerance study of 200 sweeps and 600 chimes, each a run of
its own. It takes about a quarter of a second, and no run needs a megabyte. Nine tenths of that time
goes on starting a process, reading a file and printing, so a page of memory that's touched for the
first time costs more than most of the arithmetic. That's why a usual run keeps every list within
2 KB, above which the runtime maps a second heap.

That study has no grace and no pieces, so each rack is swept alone. With either, the racks depend on
each other, and the sweep walks through all twelve hours. The largest movement then takes a quarter
of a second.

## What's proved
These rules hold for every movement that a file can give, with any surprise pieces and any grace, in
every run that finishes. They're proved of the simulation and the sweep's search. That the commands
pass on your measurements and options, and print the answers rightly, is only tested, except where a
rule says more. Under each rule is the name of its promise, in the file that its heading links to.

### [Of one pull](src/promises/pulls.stet)
- A perfect movement sounds the right gongs, in order, for the time shown when its racks landed.
  Perfect means that every step arrives on time and passes just its own teeth, the racks land
  together, the slide reaches every hour, and no part is out of its place.\
  `a_perfect_movement_strikes_the_time_shown`
- A pull that stops short strikes nothing, and nor does a slide that can't reach the hour cam.\
  `an_incomplete_pull_strikes_nothing`
- With any slack within the play, the blows sound in their order, and none before the last rack has
  landed. A fast governor can put two in the same millisecond.\
  `blows_sound_in_order`
- The pieces and the grace follow the rules in "Letting a sound watch pass".\
  `the_pieces_pick_the_step`, `the_grace_picks_the_minute`
- A full pull with no rack to blame sounded just the right gongs for the minute that it's judged
  against, which is within the grace of the time shown.\
  `no_wrong_chime_goes_unblamed`
- With any wider grace, it still has no rack to blame.\
  `a_wider_grace_keeps_a_right_chime_right`
- A rack that's blamed really struck the wrong number of blows for that minute.\
  `a_blamed_rack_struck_wrongly`
- The step that's named is the one that it landed on, perhaps by way of its piece.\
  `the_blamed_step_was_under_the_feeler`
- The kind of fault is right: a short slide, a wrong step, or too few or too many teeth on the right
  step, which may be on any arm of the minute cam.\
  `the_cause_is_true`
- A step that's called early or late isn't under its feeler as the rack lands. If the piece is given
  as the reason, the step is, and the rack lands on that piece.\
  `a_step_called_early_or_late_is_away`
- The step that a rack "should be on" is cut for the count that's due. On the minute cam it's the
  nearest such step, and has yet to arrive just if it's one to seven steps ahead of the rack's.\
  `the_step_called_due_is_the_nearest`
- `chime`'s table has one row for each blow, in order and at its own time, and its lanes are marked
  just where the blows fall. This doesn't cover their text.\
  The claims in [src/chime_report.stet](src/chime_report.stet) and [src/lanes.stet](src/lanes.stet)

### [Of a sweep's wrong strikes](src/promises/wrong_strikes.stet)
These rules and the next cover every millisecond, and every slack within the play.
- At any time that the sweep doesn't call wrong, a full pull sounds a time within the grace.\
  `the_sweep_misses_no_wrong_chime`
- If it has no wrong strike to report, that's so at all times.\
  `a_clean_sweep_means_no_wrong_chime`
- At each time that it calls wrong, some pull has a rack to blame.\
  `a_time_called_wrong_can_be_wrong`
- It finds every fault that a pull can have, with a "From" time no later than that pull lands.\
  `the_sweep_lists_every_fault`
- Each wrong strike that it finds or lists really happens. Its replay is within the play, lands at
  the "From" time, and has the same rack, step, counts and kind of fault.\
  `each_replay_shows_its_fault`
- With a grace or a piece, the search for that replay never comes back empty.\
  The claim on `find_example` in [src/scene_replay.stet](src/scene_replay.stet)

### [Of a sweep's uneven gaps](src/promises/uneven_gaps.stet)
- If any full pull has a gap that's more than the tolerance from the length that it's compared with,
  the sweep finds that place, at least that far out. Working out that length is only tested.\
  `the_sweep_lists_every_uneven_gap`
- If it finds gaps at just two places of a kind, it finds both uneven or neither.\
  `two_places_are_listed_together`
- The search for a replay never comes back empty for a gap that it finds.\
  `each_listed_gap_has_a_replay`
- That replay is a full pull within the play, which has a gap of that length at that place.\
  `each_replay_has_its_gap`

### [Of a run whose `--play` is accepted](src/promises/plays.stet)
- It changes those plays and nothing else in the movement, so all of the above still holds.\
  `a_trial_changes_just_its_plays`
- A replay is given the `--play` options that its slack needs, and `chime` allows those plays. That
  relies on the sweep noting the file's own plays rightly, which is only tested.\
  `a_replay_has_the_play_that_it_needs`
- A replay has the same wrong strikes with or without those options.\
  `only_the_slack_moves_a_part`

## What's only tested
Nothing in this table is proved. Most of it is compared with a plain model, which is a slow and
simple version of the same job, kept in src/plain*.tests.

| Subject | What's only tested |
|-|-|
| Any run | No run panics or goes on for ever, and the exit codes are right. |
| Input | The file and the arguments are read as they were written. |
| Refusals | The right `--play` options are refused, and the right one of several mistakes is named. |
| Reports | The wording, figures and drawings are right, and `--all` prints all that was found. |
| A chime's table | Each contact is at the right millisecond, and the rows that aren't blows are right. |
| Reasons | A step of the hour or quarter cam is rightly called early or late, and a rack or the slide missed by the degrees that are given. |
| Wrong strikes | The map, the totals, each fault's duration and the ranking are right. |
| The strikes' replays | With no grace and no piece, one is always found. With either, it moves the fewest cams. |
| Gaps | Each is compared with the right length and ranked rightly, and no even place is listed, except as one of a pair. |
| The gaps' replays | Each moves the fewest parts and lands at the best moment. |
| `--play` | Both commands use the plays, the sweep's heading gives them, and a replay without them has the same gaps. |

For gaps, and with a grace or pieces, the tests also make whole pulls at every slack of tiny
movements. Random movements are written to a file and swept, and each printed replay is given to
`chime`. A sweep with random `--play` options is compared with one of the file with those plays
written in.
