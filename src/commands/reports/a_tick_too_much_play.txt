Swept all 43,200 seconds, with each part anywhere within its play.
The play of minute-rack is taken as 0.03°. The file has 0.1°.

WRONG STRIKES
In 720 of those seconds, for 720.000 s in all.

       :00            :15            :30            :45
12:00  .....................................#......................
 1:00  .....................................#......................
 2:00  .....................................#......................
 3:00  .....................................#......................
 4:00  .....................................#......................
 5:00  .....................................#......................
 6:00  .....................................#......................
 7:00  .....................................#......................
 8:00  .....................................#......................
 9:00  .....................................#......................
10:00  .....................................#......................
11:00  .....................................#......................
       . always right   + can be wrong for part of the minute   # for all of it

The minute rack, on step 37 of the minute cam, strikes 8 minutes for 7 minutes.
  The rack falls so far that tooth 8 passes its pallet, by 0°.
  From 12:37:00.000, for 720.000 s in all.
  Replay: 12:36:59.960 --slack minute-rack=0.03 --slack high-hammer=-0.02

UNEVEN GAPS
The usual gap from the quarters to the minutes is 600 ms.
  It can be 800 ms with the minute rack on step 37 of its cam.
    Replay: 12:37:29.960 --slack minute-rack=0.03 --slack high-hammer=-0.0199

HAMMER TIMELINES
The chime for 12:59 is 12 hours, 3 quarters and 14 minutes.
  Replay: 12:59:29.960
<perfect_12_59>

The commonest wrong strike is 12 hours, 2 quarters and 8 minutes.
  Replay: 12:36:59.960 --slack minute-rack=0.03 --slack high-hammer=-0.02
high  ................................................................................
low   .....|.........|.........|.........|.........|.........|.........|.........|....
      0 s                 1 s                 2 s                 3 s
high  ..................................................|..............|............|.
low   .....|.........|.........|.........|...................|..............|.........
      4 s                 5 s                 6 s                 7 s
high  ......|.......|.......|.......|.......|.......|.......|
low   .......................................................
      8 s                 9 s                 10 s

The chime with the most uneven gap is 12 hours, 2 quarters and 7 minutes.
  Replay: 12:37:29.960 --slack minute-rack=0.03 --slack high-hammer=-0.0199
high  ................................................................................
low   .....|.........|.........|.........|.........|.........|.........|.........|....
      0 s                 1 s                 2 s                 3 s
high  ..................................................|..............|..............
low   .....|.........|.........|.........|...................|..............|.........
      4 s                 5 s                 6 s                 7 s
high  ......|.......|.......|.......|.......|.......|.......|
low   .......................................................
      8 s                 9 s                 10 s
