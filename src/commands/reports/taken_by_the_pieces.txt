Pulled at 8:59:59.700. The racks have landed at 8:59:59.740.
It strikes 9 hours, 0 quarters and 0 minutes, which is WRONG for 8:59.

The hour rack, on step 9 of the hour cam, strikes 9 hours for 8 hours.
It should be on step 8, which has gone by.

The quarter rack, on step 0 of the quarter cam, strikes 0 quarters for 3 quarters.
It should be on step 3, but lands on its surprise piece.

The minute rack, on step 0 of the minute cam, strikes 0 minutes for 14 minutes.
It should be on step 59, but lands on its surprise piece.

high  ................................................................................
low   .....|.........|.........|.........|.........|.........|.........|.........|....
      0 s                 1 s                 2 s                 3 s
high  ......
low   .....|
      4 s

  after        hands     gap  contact
0.040 s  8:59:59.740          hour rack falls 47.5° onto step 9
0.040 s  8:59:59.740          quarter rack falls 2° onto step 0, on its surprise piece
0.040 s  8:59:59.740          minute rack falls 2° onto step 0, on its surprise piece
0.290 s  8:59:59.990          low hammer strikes, off hour tooth 9
0.300 s  9:00:00.000          the minute turns
0.790 s  9:00:00.490  500 ms  low hammer strikes, off hour tooth 8
1.290 s  9:00:00.990  500 ms  low hammer strikes, off hour tooth 7
1.790 s  9:00:01.490  500 ms  low hammer strikes, off hour tooth 6
2.290 s  9:00:01.990  500 ms  low hammer strikes, off hour tooth 5
2.300 s  9:00:02.000          quarter cam brings up step 0
2.300 s  9:00:02.000          minute cam brings up step 0
2.790 s  9:00:02.490  500 ms  low hammer strikes, off hour tooth 4
3.290 s  9:00:02.990  500 ms  low hammer strikes, off hour tooth 3
3.790 s  9:00:03.490  500 ms  low hammer strikes, off hour tooth 2
4.290 s  9:00:03.990  500 ms  low hammer strikes, off hour tooth 1
