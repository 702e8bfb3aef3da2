Swept all 43,200 seconds, with each part anywhere within its play.

WRONG STRIKES
In 824 of those seconds, for 747.500 s in all.

       :00            :15            :30            :45
12:00  +.............++.............++.............++......#......+
 1:00  +.............++.............++.............++......#......+
 2:00  +.............++.............++.............++......#......+
 3:00  +.............++.............++.............++......#......+
 4:00  +.............++.............++.............++......#......+
 5:00  +.............++.............++.............++......#......+
 6:00  +.............++.............++.............++......#......+
 7:00  +.............++.............++.............++......#......+
 8:00  +.............++.............++.............++......#......+
 9:00  +.............++.............++.............++......#......+
10:00  +.............++.............++.............++......#......+
11:00  +.............++.............++.............++......#......+
       . always right   + can be wrong for part of the minute   # for all of it

The hour rack, on step 6 of the hour cam, strikes 6 hours for 7 hours.
  It should be on step 7, which has yet to arrive.
  From 7:00:00.000, for 8.500 s in all.
  Replay: 6:59:59.960

The quarter rack, on step 3 of the quarter cam, strikes 3 quarters for 0 quarters.
  It should be on step 0, which has yet to arrive.
  From 12:00:00.000, for 2.400 s in all.
  Replay: 11:59:59.960 --slack quarter-cam=0.02

The quarter rack, on step 0 of the quarter cam, strikes 0 quarters for 3 quarters.
  It should be on step 3, which has gone by.
  From 12:59:59.800, for 2.400 s in all.
  Replay: 12:59:59.760 --slack quarter-cam=-0.02

The quarter rack, on step 1 of the quarter cam, strikes 1 quarter for 0 quarters.
  It should be on step 0, which has gone by.
  From 12:14:59.800, for 2.400 s in all.
  Replay: 12:14:59.760 --slack quarter-cam=-0.02

The quarter rack has 5 more faults, which --all lists.

The minute rack, on step 37 of the minute cam, strikes 8 minutes for 7 minutes.
  The rack falls so far that tooth 8 passes its pallet, by 0.07°.
  From 12:52:00.000, for 720.000 s in all.
  Replay: 12:51:59.960 --slack minute-rack=0.1 --slack high-hammer=-0.02

UNEVEN GAPS
The usual gap between hours is 500 ms.
  It can be 440 ms from tooth 10 to tooth 9 of the hour rack.
    Replay: 12:00:29.960
  It can be 560 ms from tooth 9 to tooth 8 of the hour rack.
    Replay: 12:00:29.960

The usual gap from the quarters to the minutes is 600 ms.
  It can be 802 ms with the minute rack on step 37 of its cam.
    Replay: 12:52:29.960 --slack minute-rack=0.0499 --slack low-hammer=0.02

HAMMER TIMELINES
The chime for 12:59 is 12 hours, 3 quarters and 14 minutes.
  Replay: 12:59:29.960
high  ................................................................................
low   .....|.........|.........|........|..........|.........|.........|.........|....
      0 s                 1 s                 2 s                 3 s
high  ..................................................|..............|..............
low   .....|.........|.........|.........|...................|..............|.........
      4 s                 5 s                 6 s                 7 s
high  |................|.......|.......|.......|.......|.......|.......|.......|......
low   .....|..........................................................................
      8 s                 9 s                 10 s                11 s
high  .|.......|.......|.......|.......|.......|
low   ..........................................
      12 s                13 s                14 s

The commonest wrong strike is 12 hours, 3 quarters and 8 minutes.
  Replay: 12:51:59.960 --slack minute-rack=0.1 --slack high-hammer=-0.02
high  ................................................................................
low   .....|.........|.........|........|..........|.........|.........|.........|....
      0 s                 1 s                 2 s                 3 s
high  ..................................................|..............|..............
low   .....|.........|.........|.........|...................|..............|.........
      4 s                 5 s                 6 s                 7 s
high  |............|.......|.......|.......|.......|.......|.......|.......|
low   .....|................................................................
      8 s                 9 s                 10 s                11 s

The chime with the most uneven gap is 12 hours, 3 quarters and 7 minutes.
  Replay: 12:52:29.960 --slack minute-rack=0.0499 --slack low-hammer=0.02
high  ................................................................................
low   .....|.........|.........|........|..........|.........|.........|.........|....
      0 s                 1 s                 2 s                 3 s
high  ..................................................|..............|..............
low   .....|.........|.........|.........|...................|..............|.........
      4 s                 5 s                 6 s                 7 s
high  |....................|.......|.......|.......|.......|.......|.......|
low   .....|................................................................
      8 s                 9 s                 10 s                11 s
