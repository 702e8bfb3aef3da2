# The movement of perfect.txt, with play in every part, and surprise pieces to make up for it. It
# passes a sweep with --grace 500.

[slide]
travel 65
play 0.5

[governor]
speed 10

[hour-cam]
depths 7.5 12.5 17.5 22.5 27.5 32.5 37.5 42.5 47.5 52.5 57.5 62.5
play 0.05

[hour-rack]
teeth 5 10 15 20 25 30 35 40 45 50 55 60
fall 40
play 0.05

[quarter-cam] # The zero step is 2 s late, so it never comes before the hour. Its piece covers 5 s.
depths 2 9 16.5 24
edges 0.2 0 0 0
play 0.05
surprise 0.5

[quarter-rack]
teeth 4 6.5  11.5 14  19 21.5
fall 40
play 0.05

[minute-cam]  # So is the zero step of each arm.
depths 2 6 10 14 18 22 26 30 34 38 42 46 50 54 58
       2 6 10 14 18 22 26 30 34 38 42 46 50 54 58
       2 6 10 14 18 22 26 30 34 38 42 46 50 54 58
       2 6 10 14 18 22 26 30 34 38 42 46 50 54 58
edges  0.2 0 0 0 0 0 0 0 0 0 0 0 0 0 0
       0.2 0 0 0 0 0 0 0 0 0 0 0 0 0 0
       0.2 0 0 0 0 0 0 0 0 0 0 0 0 0 0
       0.2 0 0 0 0 0 0 0 0 0 0 0 0 0 0
play 0.05
surprise 0.5

[minute-rack]
teeth 4 8 12 16 20 24 28 32 36 40 44 48 52 56
fall 40
play 0.1

[low-hammer]
play 0.02

[high-hammer]
play 0.02
