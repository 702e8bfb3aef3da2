#!/bin/sh
# Runs the movement that makes the most work through both commands: every cam can be on any step,
# every edge is somewhere else, every part has play, and the governor is as slow as can be.
set -eu

repeated() { for _ in $(seq "$1"); do printf '%s ' "$2"; done; }

cat > watch <<END
[slide]
travel 360
play 360
[governor]
speed 0.0001
[hour-cam]
depths $(repeated 12 360)
play 360
offset -360
[quarter-cam]
depths $(repeated 4 360)
play 359.5
[minute-cam]
depths $(repeated 60 360)
edges $(seq -f '0.%04g' 1000 137 9083 | tr '\n' ' ')
play 359.1234
[hour-rack]
teeth $(seq 30 30 360 | tr '\n' ' ')
play 360
fall 3600000
[quarter-rack]
teeth $(seq 60 60 360 | tr '\n' ' ')
play 360
[minute-rack]
teeth $(seq 25 25 350 | tr '\n' ' ')
play 360
fall 1
[low-hammer]
play 20
[high-hammer]
play 20
END

code=0
"$PROGRAM" sweep watch --all > out || code=$?
[ "$code" = 1 ]
grep -qF 'In 43,200 of those seconds, for 43,200.000 s in all.' out
[ "$(grep -c ' rack, on step ' out)" = 13164 ]

# Every pause and every gap of the quarters can be uneven.
[ "$(grep -c 'It can be' out)" = 129 ]

# This chime takes 247 days, and every turn of the minute is listed.
code=0
"$PROGRAM" chime watch 1:00 --slack slide=360 --slack hour-rack=360 --slack quarter-rack=360 \
  --slack minute-rack=360 > out || code=$?
[ "$code" = 1 ]
[ "$(grep -c 'hammer strikes' out)" = 32 ]
[ "$(grep -c 'the minute turns' out)" = 355893 ]

# With a grace and the largest pieces, the sweep walks through every scene, and each has every fault.
printf '[quarter-cam]\nsurprise 44.9999\n[minute-cam]\nsurprise 2.9999\n' >> watch
code=0
"$PROGRAM" sweep watch --all --grace 29999 > out || code=$?
[ "$code" = 1 ]
grep -qF 'In 43,200 of those seconds, for 43,200.000 s in all.' out
[ "$(grep -c ' rack, on step ' out)" = 13164 ]
[ "$(grep -c 'It can be' out)" = 129 ]

# The same plays, tried on a file that has none, give the same report.
mv out written
plays=$(awk '/^\[/ { part = substr($1, 2, length($1) - 2) } /^play/ { print "--play", part "=" $2 }' watch)
grep -v '^play' watch > tight
code=0
"$PROGRAM" sweep tight --all --grace 29999 $plays > out || code=$?
[ "$code" = 1 ]
[ "$(grep -c '^The play of' out)" = 9 ]
sed '/^The play of/d; s/ --play .*//' out | cmp - written

code=0
"$PROGRAM" chime tight 1:00 --slack slide=360 --slack hour-rack=360 --slack quarter-rack=360 \
  --slack minute-rack=360 $plays > out || code=$?
[ "$code" = 1 ]
[ "$(grep -c 'hammer strikes' out)" = 32 ]
