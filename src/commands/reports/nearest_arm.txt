Pulled at 1:05:01.000. The racks have landed at 1:05:01.040.
It strikes 1 hour, 0 quarters and 4 minutes, which is WRONG for 1:05.

The minute rack, on step 19 of the minute cam, strikes 4 minutes for 5 minutes.
It should be on step 20, which has yet to arrive.

high  .......................|.......|.......|.......|
low   .....|..........................................
      0 s                 1 s                 2 s

  after        hands     gap  contact
0.040 s  1:05:01.040          hour rack falls 7.5° onto step 1
0.040 s  1:05:01.040          quarter rack falls 2° onto step 0
0.040 s  1:05:01.040          minute rack falls 18° onto step 19
0.290 s  1:05:01.290          low hammer strikes, off hour tooth 1
1.000 s  1:05:02.000          minute cam brings up step 20
1.190 s  1:05:02.190  900 ms  high hammer strikes, off minute tooth 4
1.590 s  1:05:02.590  400 ms  high hammer strikes, off minute tooth 3
1.990 s  1:05:02.990  400 ms  high hammer strikes, off minute tooth 2
2.390 s  1:05:03.390  400 ms  high hammer strikes, off minute tooth 1
