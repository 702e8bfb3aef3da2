Pulled at 1:14:59.800. The racks have landed at 1:14:59.840.
It strikes 1 hour, 1 quarter and 14 minutes, which is WRONG for 1:14.

The quarter rack, on step 1 of the quarter cam, strikes 1 quarter for 0 quarters.
It should be on step 0, which has gone by.

high  ....................|................|.......|.......|.......|.......|.......|..
low   .....|...................|......................................................
      0 s                 1 s                 2 s                 3 s
high  .....|.......|.......|.......|.......|.......|.......|.......|
low   ..............................................................
      4 s                 5 s                 6 s                 7 s

  after        hands     gap  contact
0.040 s  1:14:59.840          hour rack falls 7.5° onto step 1
0.040 s  1:14:59.840          quarter rack falls 9° onto step 1
0.040 s  1:14:59.840          minute rack falls 58° onto step 14
0.200 s  1:15:00.000          the minute turns
0.200 s  1:15:00.000          minute cam brings up step 15
0.290 s  1:15:00.090          low hammer strikes, off hour tooth 1
1.040 s  1:15:00.840  750 ms  high hammer strikes, off quarter tooth 2
1.290 s  1:15:01.090  250 ms  low hammer strikes, off quarter tooth 1
1.890 s  1:15:01.690  600 ms  high hammer strikes, off minute tooth 14
2.290 s  1:15:02.090  400 ms  high hammer strikes, off minute tooth 13
2.690 s  1:15:02.490  400 ms  high hammer strikes, off minute tooth 12
3.090 s  1:15:02.890  400 ms  high hammer strikes, off minute tooth 11
3.490 s  1:15:03.290  400 ms  high hammer strikes, off minute tooth 10
3.890 s  1:15:03.690  400 ms  high hammer strikes, off minute tooth 9
4.290 s  1:15:04.090  400 ms  high hammer strikes, off minute tooth 8
4.690 s  1:15:04.490  400 ms  high hammer strikes, off minute tooth 7
5.090 s  1:15:04.890  400 ms  high hammer strikes, off minute tooth 6
5.490 s  1:15:05.290  400 ms  high hammer strikes, off minute tooth 5
5.890 s  1:15:05.690  400 ms  high hammer strikes, off minute tooth 4
6.290 s  1:15:06.090  400 ms  high hammer strikes, off minute tooth 3
6.690 s  1:15:06.490  400 ms  high hammer strikes, off minute tooth 2
7.090 s  1:15:06.890  400 ms  high hammer strikes, off minute tooth 1
