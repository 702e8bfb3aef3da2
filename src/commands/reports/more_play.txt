Pulled at 2:37:30.000. The racks have landed at 2:37:30.040.
It strikes 2 hours, 2 quarters and 8 minutes, which is WRONG for 2:37.

The minute rack, on step 37 of the minute cam, strikes 8 minutes for 7 minutes.
The rack falls so far that tooth 8 passes its pallet, by 0°.

high  ..............................|..............|............|.......|.......|.....
low   .....|.........|...................|..............|.............................
      0 s                 1 s                 2 s                 3 s
high  ..|.......|.......|.......|.......|
low   ...................................
      4 s                 5 s

  after        hands     gap  contact
0.040 s  2:37:30.040          hour rack falls 12.5° onto step 2
0.040 s  2:37:30.040          quarter rack falls 16.5° onto step 2
0.040 s  2:37:30.040          minute rack falls 32° onto step 37
0.290 s  2:37:30.290          low hammer strikes, off hour tooth 2
0.790 s  2:37:30.790  500 ms  low hammer strikes, off hour tooth 1
1.540 s  2:37:31.540  750 ms  high hammer strikes, off quarter tooth 4
1.790 s  2:37:31.790  250 ms  low hammer strikes, off quarter tooth 3
2.290 s  2:37:32.290  500 ms  high hammer strikes, off quarter tooth 2
2.540 s  2:37:32.540  250 ms  low hammer strikes, off quarter tooth 1
2.940 s  2:37:32.940  400 ms  high hammer strikes, off minute tooth 8
3.340 s  2:37:33.340  400 ms  high hammer strikes, off minute tooth 7
3.740 s  2:37:33.740  400 ms  high hammer strikes, off minute tooth 6
4.140 s  2:37:34.140  400 ms  high hammer strikes, off minute tooth 5
4.540 s  2:37:34.540  400 ms  high hammer strikes, off minute tooth 4
4.940 s  2:37:34.940  400 ms  high hammer strikes, off minute tooth 3
5.340 s  2:37:35.340  400 ms  high hammer strikes, off minute tooth 2
5.740 s  2:37:35.740  400 ms  high hammer strikes, off minute tooth 1
