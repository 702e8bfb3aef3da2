Pulled at 1:01:30.000. The racks have landed at 1:01:30.040.
It strikes 0 hours, 0 quarters and 0 minutes, which is WRONG for 1:01.

The hour rack, on step 1 of the hour cam, strikes 0 hours for 1 hour.
The rack stops 1° too soon for tooth 1 to pass its pallet.

The minute rack, on step 1 of the minute cam, strikes 0 minutes for 1 minute.
The rack stops 1° too soon for tooth 1 to pass its pallet.


  after        hands  gap  contact
0.040 s  1:01:30.040       hour rack falls 4° onto step 1
0.040 s  1:01:30.040       quarter rack falls 2° onto step 0
0.040 s  1:01:30.040       minute rack falls 3° onto step 1
