Pulled at 1:14:59.700. The racks have landed at 1:15:00.040.
It strikes 1 hour, 0 quarters and 0 minutes, which is WRONG for 1:15.

The quarter rack, on step 0 of the quarter cam, strikes 0 quarters for 1 quarter.
It should be on step 1, which has yet to arrive. It lands 300 ms before the last rack.

high  ............
low   ...........|
      0 s

  after        hands  gap  contact
0.040 s  1:14:59.740       hour rack falls 7.5° onto step 1
0.040 s  1:14:59.740       quarter rack falls 2° onto step 0
0.300 s  1:15:00.000       the minute turns
0.300 s  1:15:00.000       quarter cam brings up step 1
0.300 s  1:15:00.000       minute cam brings up step 15
0.340 s  1:15:00.040       minute rack falls 2° onto step 15
0.590 s  1:15:00.290       low hammer strikes, off hour tooth 1
