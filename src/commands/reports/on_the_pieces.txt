Pulled at 4:59:59.460. The racks have landed at 4:59:59.500.
It strikes 5 hours, 0 quarters and 0 minutes, which is right for 5:00.
The hands show 4:59, but 5:00 is within the grace.

high  ..............................................
low   .....|.........|.........|.........|.........|
      0 s                 1 s                 2 s

  after        hands     gap  contact
0.040 s  4:59:59.500          hour rack falls 27.5° onto step 5
0.040 s  4:59:59.500          quarter rack falls 2° onto step 0, on its surprise piece
0.040 s  4:59:59.500          minute rack falls 2° onto step 0, on its surprise piece
0.290 s  4:59:59.750          low hammer strikes, off hour tooth 5
0.540 s  5:00:00.000          the minute turns
0.790 s  5:00:00.250  500 ms  low hammer strikes, off hour tooth 4
1.290 s  5:00:00.750  500 ms  low hammer strikes, off hour tooth 3
1.540 s  5:00:01.000          quarter cam brings up step 0
1.790 s  5:00:01.250  500 ms  low hammer strikes, off hour tooth 2
2.040 s  5:00:01.500          minute cam brings up step 0
2.290 s  5:00:01.750  500 ms  low hammer strikes, off hour tooth 1
