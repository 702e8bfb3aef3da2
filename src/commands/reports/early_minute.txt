Pulled at 1:01:59.460. The racks have landed at 1:01:59.500.
It strikes 1 hour, 0 quarters and 2 minutes, which is right for 1:02.
The hands show 1:01, but 1:02 is within the grace.

high  .......................|.......|
low   .....|..........................
      0 s                 1 s

  after        hands     gap  contact
0.040 s  1:01:59.500          minute cam brings up step 2
0.040 s  1:01:59.500          hour rack falls 7.5° onto step 1
0.040 s  1:01:59.500          quarter rack falls 2° onto step 0
0.040 s  1:01:59.500          minute rack falls 10° onto step 2
0.290 s  1:01:59.750          low hammer strikes, off hour tooth 1
0.540 s  1:02:00.000          the minute turns
1.190 s  1:02:00.650  900 ms  high hammer strikes, off minute tooth 2
1.590 s  1:02:01.050  400 ms  high hammer strikes, off minute tooth 1
