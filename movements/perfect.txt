# A minute repeater as it was drawn, with no errors and no play. Copy it to start your own.
#
# Angles are in degrees, to four places, and times are in milliseconds. A list of numbers may run
# on over several lines. `play`, `offset`, `edges` and `fall` are 0 if they're left out.
# `play` is how far a part can sit to either side of its place.

[slide]
travel 65     # How far it can drive the hour rack.
play 0

[governor]
speed 10      # Degrees a second at which the racks are gathered.

# A cam's `depths` say how far its rack falls onto each step. Its `edges` say how late (+) or early
# (-) each step arrives, and its `offset` moves them all. Those two and its play are degrees of the
# cannon pinion, where 0.1 is a second. For the hour cam, they say when its star wheel jumps.
[hour-cam]    # Steps 1 to 12.
depths 7.5 12.5 17.5 22.5 27.5 32.5 37.5 42.5 47.5 52.5 57.5 62.5
edges  0   0    0    0    0    0    0    0    0    0    0    0
offset 0
play 0

# A rack's `teeth` say how far it has to fall for each tooth to pass its hammer's pallet.
[hour-rack]
teeth 5 10 15 20 25 30 35 40 45 50 55 60
fall 40       # How long after the pull it lands.
play 0

[quarter-cam] # Steps 0 to 3.
depths 2 9 16.5 24

[quarter-rack]
teeth 4 6.5  11.5 14  19 21.5   # For the low hammer and the high one, in turn.
fall 40

[minute-cam]  # Steps 0 to 59, on four arms.
depths 2 6 10 14 18 22 26 30 34 38 42 46 50 54 58
       2 6 10 14 18 22 26 30 34 38 42 46 50 54 58
       2 6 10 14 18 22 26 30 34 38 42 46 50 54 58
       2 6 10 14 18 22 26 30 34 38 42 46 50 54 58

# The quarter and minute cams may have a `surprise`, which is 0 if it's left out. It's how many
# degrees sooner a piece brings in a zero step, once the cam above has turned. See sound.txt.

[minute-rack]
teeth 4 8 12 16 20 24 28 32 36 40 44 48 52 56
fall 40

# A hammer's play moves its pallet along the racks' teeth.
[low-hammer]
play 0

[high-hammer]
play 0
