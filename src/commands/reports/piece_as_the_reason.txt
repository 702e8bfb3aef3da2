Swept all 43,200 seconds, with each part anywhere within its play.

WRONG STRIKES
In 3,601 of those seconds, for 3,601.000 s in all.

       :00            :15            :30            :45
12:00  ...........................................................+
 1:00  ############################################################
 2:00  ............................................................
 3:00  ............................................................
 4:00  ............................................................
 5:00  ............................................................
 6:00  ............................................................
 7:00  ............................................................
 8:00  ............................................................
 9:00  ............................................................
10:00  ............................................................
11:00  ............................................................
       . always right   + can be wrong for part of the minute   # for all of it

The hour rack, on step 1 of the hour cam, strikes 0 hours for 1 hour.
  The rack stops 0.01° too soon for tooth 1 to pass its pallet.
  From 1:00:00.000, for 3,600.000 s in all.
  Replay: 12:59:59.960 --slack low-hammer=0.02

The hour rack, on step 1 of the hour cam, strikes 0 hours for 12 hours.
  It should be on step 12, which has gone by.
  From 12:59:59.000, for 1.000 s in all.
  Replay: 12:59:58.960 --slack low-hammer=0.02

The hour rack, on step 1 of the hour cam, strikes 1 hour for 12 hours.
  It should be on step 12, which has gone by.
  From 12:59:59.000, for 1.000 s in all.
  Replay: 12:59:58.960

The quarter rack, on step 0 of the quarter cam, strikes 0 quarters for 3 quarters.
  It should be on step 3, but lands on its surprise piece.
  From 12:59:59.000, for 1.000 s in all.
  Replay: 12:59:58.960

UNEVEN GAPS
The usual gap from the quarters to the minutes is 600 ms.
  It can be 652 ms with the minute rack on step 59 of its cam.
    Replay: 12:59:29.960 --slack low-hammer=0.02

The usual gap from the hours to the minutes is 900 ms.
  It can be 951 ms with the minute rack on step 59 of its cam.
    Replay: 12:59:58.960 --slack low-hammer=0.01

HAMMER TIMELINES
The chime for 12:59 is 12 hours, 3 quarters and 14 minutes.
  Replay: 12:59:29.960
high  ................................................................................
low   .....|.........|.........|.........|.........|.........|.........|.........|....
      0 s                 1 s                 2 s                 3 s
high  ..................................................|..............|..............
low   .....|.........|.........|.........|...................|..............|.........
      4 s                 5 s                 6 s                 7 s
high  |.................|.......|.......|.......|.......|.......|.......|.......|.....
low   .....|..........................................................................
      8 s                 9 s                 10 s                11 s
high  ..|.......|.......|.......|.......|.......|
low   ...........................................
      12 s                13 s                14 s

The commonest wrong strike is 0 hours, 0 quarters and 0 minutes.
  Replay: 12:59:59.960 --slack low-hammer=0.02

The chime with the most uneven gap is 12 hours, 3 quarters and 14 minutes.
  Replay: 12:59:29.960 --slack low-hammer=0.02
high  ................................................................................
low   .....|.........|.........|.........|.........|.........|.........|.........|....
      0 s                 1 s                 2 s                 3 s
high  ..................................................|..............|..............
low   .....|.........|.........|.........|...................|..............|.........
      4 s                 5 s                 6 s                 7 s
high  |.................|.......|.......|.......|.......|.......|.......|.......|.....
low   .....|..........................................................................
      8 s                 9 s                 10 s                11 s
high  ..|.......|.......|.......|.......|.......|
low   ...........................................
      12 s                13 s                14 s
