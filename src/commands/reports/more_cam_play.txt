Swept all 43,200 seconds, with each part anywhere within its play.
The play of quarter-cam is taken as 0.05°. The file has 0.02°.
The play of slide is taken as 0°. The file has 0°.

WRONG STRIKES
In 96 of those seconds, for 48.000 s in all.

       :00            :15            :30            :45
12:00  +.............++.............++.............++.............+
 1:00  +.............++.............++.............++.............+
 2:00  +.............++.............++.............++.............+
 3:00  +.............++.............++.............++.............+
 4:00  +.............++.............++.............++.............+
 5:00  +.............++.............++.............++.............+
 6:00  +.............++.............++.............++.............+
 7:00  +.............++.............++.............++.............+
 8:00  +.............++.............++.............++.............+
 9:00  +.............++.............++.............++.............+
10:00  +.............++.............++.............++.............+
11:00  +.............++.............++.............++.............+
       . always right   + can be wrong for part of the minute   # for all of it

The quarter rack, on step 3 of the quarter cam, strikes 3 quarters for 0 quarters.
  It should be on step 0, which has yet to arrive.
  From 12:00:00.000, for 6.000 s in all.
  Replay: 11:59:59.960 --slack quarter-cam=0.05 --play quarter-cam=0.05 --play slide=0

The quarter rack, on step 0 of the quarter cam, strikes 0 quarters for 3 quarters.
  It should be on step 3, which has gone by.
  From 12:59:59.500, for 6.000 s in all.
  Replay: 12:59:59.460 --slack quarter-cam=-0.05 --play quarter-cam=0.05 --play slide=0

The quarter rack, on step 1 of the quarter cam, strikes 1 quarter for 0 quarters.
  It should be on step 0, which has gone by.
  From 12:14:59.500, for 6.000 s in all.
  Replay: 12:14:59.460 --slack quarter-cam=-0.05 --play quarter-cam=0.05 --play slide=0

The quarter rack has 5 more faults, which --all lists.

UNEVEN GAPS
None.

HAMMER TIMELINES
The chime for 12:59 is 12 hours, 3 quarters and 14 minutes.
  Replay: 12:59:29.960
<perfect_12_59>

The commonest wrong strike is 12 hours, 3 quarters and 0 minutes.
  Replay: 11:59:59.960 --slack quarter-cam=0.05 --play quarter-cam=0.05 --play slide=0
high  ................................................................................
low   .....|.........|.........|.........|.........|.........|.........|.........|....
      0 s                 1 s                 2 s                 3 s
high  ..................................................|..............|..............
low   .....|.........|.........|.........|...................|..............|.........
      4 s                 5 s                 6 s                 7 s
high  |.....
low   .....|
      8 s
