# Reviews

## 2027-01-07, at 3fcd028
Two small bugs, both in what a message says. I found no wrong verdict, count, blamed step, gap or
replay, and no panic.

### What I tried
- 5,900 random movements, from sound to wild, with graces, pieces and unequal falls, against a model
  of my own. Every replay showed its fault or gap, and 500 pulls of each, most at an edge, found
  nothing that `sweep --all` had left out. `chime` agreed on blame and on the time of each blow.
- Each of those again with its plays given by `--play`. The reports matched, and `chime` took the
  replays that I sampled.
- The map, the totals and each fault's duration, worked out exactly for 120 movements whose only
  play is in the cams.
- 15,000 damaged files, the worn watch cut at every byte, and 20,000 jumbled command lines. Also CR
  LF, a file twice over, a link, a pipe, odd file names and a full disk.
- The largest movement, which sweeps in 0.2 s with a grace and pieces.

### Bugs
**1. If a surprise piece takes a rack, the report says that a step has gone by when it hasn't.**

    repeater chime movements/sound.txt 8:59:59.7 --slack hour-cam=-0.05

- It says of the quarter rack "It should be on step 3, which has gone by", and the same of the minute
  rack and step 59.
- Both steps are still under their feelers. Those cams are 2 s *late*, and the same report's table
  shows them bringing up step 0 at 9:00:02, 2.26 s after the racks land. The racks missed their steps
  because the early hour cam put the pieces out.
- The reason should be true: that the rack landed on its piece, or at least not that the step has
  gone. These are the words for a cam that's early, so they send the watchmaker to retard two cams
  that are set rightly.
- `sweep` says the same, and there nothing mentions the piece. See the quarter rack on step 0 in
  `repeater sweep movements/sound.txt --grace 500 --play hour-cam=0.1 --all`.

**2. Some ways of leaving out `--play`'s amount are refused without naming `--play`.**

| Arguments | Message |
|-|-|
| `sweep movements/worn.txt --play minute-rack 0.02` | too many arguments for MOVEMENT: expected 1 |
| `sweep --play movements/worn.txt` | too few arguments for MOVEMENT: expected 1 |
| `chime movements/worn.txt --play 2:37` | too few arguments for MOVEMENT TIME: expected 2 |

The ticket lets `--play` go in any position, and asks for a message that names it if the amount is
missing. These point at operands that were given rightly. The exit code, 2, and the empty standard
output are right.

### For the owner to decide
These follow the rules as written, but could mislead a watchmaker. I saw each of them.
- **A worn step is called a timing fault if the minute cam is pinned an arm out.** Give worn.txt's
  minute cam `offset 90`. Step 37's reason changes from the tooth that passes its pallet to "It should
  be on step 52, which has yet to arrive". Pinning the cam again wouldn't cure it.
- **A short slide hides the other racks' faults.** With `travel 6.5` in worn.txt, `sweep --all` lists
  no quarter or minute fault, and says "None." of uneven gaps. It doesn't say that none was heard.
- **Gaps are only compared with others of their kind.** Move perfect.txt's quarter teeth 2 and 4 to 7
  and 14.5, and the gap that's listed within a quarter is that of the good teeth, 6 and 5. Deepen its
  quarter step 0 to 3.9, and each pause from the hours to the minutes goes from 900 to 1090 ms, with
  a clean report.
- **A file that's cut short can pass for a better watch,** since a play that's left out is 0. End
  worn.txt after the minute rack's `fall 40`, and step 37's wrong strike goes, with no warning.
- **A cam that's over half a turn late is called early.** A quarter cam with `offset 200` gives "has
  gone by" at 1:05.
- **Only some replays repeat `--play`** (the open question in NOTES.md). So a watchmaker who adds the
  sweep's `--play` to each replay has just those refused, as "given twice".

### Also noticed
- NOTES.md says that a full pull that strikes nothing is blamed on the hour rack alone. That's only so
  if the hammers stay locked. With perfect.txt's hour step 1 at 4 and its minute step 1 at 3,
  `chime 1:01:30` strikes nothing and rightly blames both racks.
- `--help` exits with 101, and not README.md's 3, if it can't be written. The reports exit with 3.

## 2027-01-07, a second review, at 46a214f
One bug, which is a panic in `sweep`. I found no wrong answer in a run that finished. The code is as
it was, so the two bugs above still stand.

### What I tried
I looked at the parts that README.md calls only tested, and that the review above doesn't mention.
- 4,200 movements with a few ticks of play, against a model of my own that tries every slack of the
  slide, racks and hammers, at every time. It checked the map, the totals, each fault's "From" and
  duration, the usual gaps, the pairs, that just the uneven places are listed, and that replays move
  the fewest parts and land at the best moment.
- Those and 20,000 with more play, for the degrees in each reason, the order of the faults, the
  short report against `--all`, and the drawings. I didn't check the order of ties.
- Every row of the table, and the lanes, in about 50,000 chimes.
- The worn watch laid out in 3,000 ways, which all gave the same report. With one number spoiled in
  each, the message named the right line. Also units, other encodings and other line ends.
- A search for a slow movement. The slowest of 3,000 sweeps in 0.3 s.

### Bug
**3. `sweep` panics partway through the report of a watch that has a quarter piece and a shallow hour
step.** Make these five changes to movements/perfect.txt, and sweep it with no options:

| Under | Change | The fault |
|-|-|-|
| `[hour-cam]` | the first of `depths` to `5.01` | step 1 barely passes its tooth |
| `[hour-cam]` | the first of `edges` to `-0.1` | one o'clock comes a second early |
| `[quarter-cam]` | add `surprise 0.5` | |
| `[minute-cam]` | the last of `depths` to `58.5` | step 59 is worn |
| `[low-hammer]` | `play 0.02` | |

- It prints the wrong strikes, and then exits with 101 and
  `stopped: Panic at src/rhythm.stet:187 "some pull has that gap"`. There are no uneven gaps and no
  timelines. `--all` and `--grace 1000` end the same way.
- It should finish the report and exit with 1. The file is accepted, and by NOTES.md's rules 7 and 8
  it has to list, with a replay, the pause from the hours to the minutes on minute step 59. That can
  be 951 ms, where 900 is usual. `chime FILE 12:59:58.960 --slack low-hammer=0.01` sounds it.
- With any one of the five changes left out, the sweep finishes. It also does with
  `--play low-hammer=0.01`, and lists that 951 ms, but it panics with `--play low-hammer=0.0101`.
- So asking whether a watch will stand more wear can set it off. With a depth of 5.1 and a play of
  0.05 in that table, the file sweeps, but `--play low-hammer=0.15` panics.
- It's rare: I met it once in 13,000 random movements, and 30 times in 11,000 that I aimed at it. All
  31 had a piece on the quarter cam.

### For the owner to decide
- **A lone CR doesn't end a comment,** so the measurement after it is skipped with no warning. In
  worn.txt, put `# note` and a CR, with no LF, before the minute rack's `play 0.1`. Step 37's wrong
  strike goes. The same happens with U+2028, though an editor may show either as a new line. If all
  of worn.txt's lines end in CR, it's refused, but with "[governor] speed is missing".
- **A file is read whole, with no limit on its size.** `sweep /dev/zero` ran until it was killed
  (exit code 137). A file of 20 MB is read rightly.
