# The movement of perfect.txt, as it came back for service.

[slide]
travel 65
play 0.5

[governor]
speed 10

[hour-cam]    # The star wheel is slow to jump at seven.
depths 7.5 12.5 17.5 22.5 27.5 32.5 37.5 42.5 47.5 52.5 57.5 62.5
edges  0   0    0    0    0    0    0.85 0    0    0    0    0

[hour-rack]   # The ninth tooth is bent.
teeth 5 10 15 20 25 30 35 40 45.6 50 55 60
fall 40
play 0.05

[quarter-cam] # It's a little loose on the cannon pinion.
depths 2 9 16.5 24
play 0.02

[quarter-rack]
teeth 4 6.5  11.5 14  19 21.5
fall 40
play 0.05

[minute-cam]  # Step 37 is worn almost to the next tooth.
depths 2 6 10 14 18 22 26 30    34 38 42 46 50 54 58
       2 6 10 14 18 22 26 30    34 38 42 46 50 54 58
       2 6 10 14 18 22 26 31.95 34 38 42 46 50 54 58
       2 6 10 14 18 22 26 30    34 38 42 46 50 54 58

[minute-rack]
teeth 4 8 12 16 20 24 28 32 36 40 44 48 52 56
fall 40
play 0.1

[low-hammer]
play 0.02

[high-hammer]
play 0.02
