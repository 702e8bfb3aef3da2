Swept all 43,200 seconds, with each part anywhere within its play.
The play of minute-rack is taken as 0.02°. The file has 0.1°.

WRONG STRIKES
None.

UNEVEN GAPS
The usual gap from the quarters to the minutes is 600 ms.
  It can be 799 ms with the minute rack on step 37 of its cam.
    Replay: 12:37:29.960 --slack minute-rack=0.02 --slack high-hammer=-0.02

HAMMER TIMELINES
The chime for 12:59 is 12 hours, 3 quarters and 14 minutes.
  Replay: 12:59:29.960
<perfect_12_59>

The chime with the most uneven gap is 12 hours, 2 quarters and 7 minutes.
  Replay: 12:37:29.960 --slack minute-rack=0.02 --slack high-hammer=-0.02
high  ................................................................................
low   .....|.........|.........|.........|.........|.........|.........|.........|....
      0 s                 1 s                 2 s                 3 s
high  ..................................................|..............|..............
low   .....|.........|.........|.........|...................|..............|.........
      4 s                 5 s                 6 s                 7 s
high  ......|.......|.......|.......|.......|.......|.......|
low   .......................................................
      8 s                 9 s                 10 s
