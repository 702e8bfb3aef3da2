Pulled at 1:15:30.000. The racks have landed at 1:15:30.040.
It strikes 1 hour, 0.5 quarters and 0 minutes, which is WRONG for 1:15.

The quarter rack, on step 1 of the quarter cam, strikes 0.5 quarters for 1 quarter.
The rack stops 0.0001° too soon for tooth 2 to pass its pallet.

high  .....................
low   .....|..............|
      0 s                 1 s

  after        hands     gap  contact
0.040 s  1:15:30.040          hour rack falls 7.5° onto step 1
0.040 s  1:15:30.040          quarter rack falls 6.4999° onto step 1
0.040 s  1:15:30.040          minute rack falls 2° onto step 15
0.290 s  1:15:30.290          low hammer strikes, off hour tooth 1
1.040 s  1:15:31.040  750 ms  low hammer strikes, off quarter tooth 1
