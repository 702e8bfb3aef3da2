Swept all 43,200 seconds, with each part anywhere within its play.
The minute may turn up to 500 ms early or late.

WRONG STRIKES
None.

UNEVEN GAPS
None.

HAMMER TIMELINES
The chime for 12:59 is 12 hours, 3 quarters and 14 minutes.
  Replay: 12:59:29.960 --grace 500
<perfect_12_59>
