Swept all 43,200 seconds, with each part anywhere within its play.
The minute may turn up to 500 ms early or late.

WRONG STRIKES
In 12 of those seconds, for 3.600 s in all.

       :00            :15            :30            :45
12:00  ....................+.......................................
 1:00  ....................+.......................................
 2:00  ....................+.......................................
 3:00  ....................+.......................................
 4:00  ....................+.......................................
 5:00  ....................+.......................................
 6:00  ....................+.......................................
 7:00  ....................+.......................................
 8:00  ....................+.......................................
 9:00  ....................+.......................................
10:00  ....................+.......................................
11:00  ....................+.......................................
       . always right   + can be wrong for part of the minute   # for all of it

The minute rack, on step 19 of the minute cam, strikes 4 minutes for 5 minutes.
  It should be on step 20, which has yet to arrive.
  From 12:20:00.500, for 3.600 s in all.
  Replay: 12:20:00.460 --grace 500

UNEVEN GAPS
None.

HAMMER TIMELINES
The chime for 12:59 is 12 hours, 3 quarters and 14 minutes.
  Replay: 12:59:29.960 --grace 500
<perfect_12_59>

The commonest wrong strike is 12 hours, 1 quarter and 4 minutes.
  Replay: 12:20:00.460 --grace 500
high  ................................................................................
low   .....|.........|.........|.........|.........|.........|.........|.........|....
      0 s                 1 s                 2 s                 3 s
high  ..................................................|................|.......|....
low   .....|.........|.........|.........|...................|........................
      4 s                 5 s                 6 s                 7 s
high  ...|.......|
low   ............
      8 s
