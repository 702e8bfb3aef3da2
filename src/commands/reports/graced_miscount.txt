Pulled at 1:01:59.700. The racks have landed at 1:01:59.740.
It strikes 1 hour, 0 quarters and 3 minutes, which is WRONG for 1:02.
The hands show 1:01, but 1:02 is within the grace.

The minute rack, on step 2 of the minute cam, strikes 3 minutes for 2 minutes.
The rack falls so far that tooth 3 passes its pallet, by 0.05°.

high  ...................|.......|.......|
low   .....|..............................
      0 s                 1 s

  after        hands     gap  contact
0.040 s  1:01:59.740          hour rack falls 7.5° onto step 1
0.040 s  1:01:59.740          quarter rack falls 2° onto step 0
0.040 s  1:01:59.740          minute rack falls 12.05° onto step 2
0.290 s  1:01:59.990          low hammer strikes, off hour tooth 1
0.300 s  1:02:00.000          the minute turns
0.995 s  1:02:00.695  705 ms  high hammer strikes, off minute tooth 3
1.395 s  1:02:01.095  400 ms  high hammer strikes, off minute tooth 2
1.795 s  1:02:01.495  400 ms  high hammer strikes, off minute tooth 1
