high  ................................................................................
low   .....|.........|.........|.........|.........|.........|.........|.........|....
      0 s                 1 s                 2 s                 3 s
high  ..................................................|..............|..............
low   .....|.........|.........|.........|...................|..............|.........
      4 s                 5 s                 6 s                 7 s
high  |................|.......|.......|.......|.......|.......|.......|.......|......
low   .....|..........................................................................
      8 s                 9 s                 10 s                11 s
high  .|.......|.......|.......|.......|.......|
low   ..........................................
      12 s                13 s                14 s
