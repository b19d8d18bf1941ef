#!/bin/sh
# Draws a city of 2,500 blocks and 500 people from the air, and counts the ticks in what's printed.
set -eu

awk 'BEGIN {
  print "camera at 0 -300 400 turn 12 tilt -35 lens 24"
  for (i = 0; i < 2500; i++)
    print "block at", i % 50 * 20 - 496, int(i / 50) * 20, "size 12 12", 4 + i * 7 % 37, "turn", i % 3 * 5
  for (i = 0; i < 500; i++) print "figure at", i % 5 - 2, i * 2
}' > city.scene
"$PROGRAM" city.scene --out city.svg 2> notes

sed -n 's/^<g class="tick">.*>\([0-9]*\)<\/text>.*/\1/p' city.svg | sort | uniq -c > counts
[ -s counts ]
awk '$1 != 2 { print "tick " $2 " appears " $1 " times"; exit 1 }' counts
