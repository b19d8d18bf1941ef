#!/bin/sh
# Draws 400 houses from the air, each with crossing roofs and stairs, and people on top of both.
set -eu

awk 'BEGIN {
  print "camera at 0 -150 300 turn 5 tilt -45 lens 18"
  for (i = 0; i < 400; i++) {
    x = i % 20 * 20 - 196; y = int(i / 20) * 20
    print "figure at", x + 2, y + 3, "top"
    print "figure at", x + 10, y - 2, "top"
    print "block at", x, y, "size 12 8 6"
    print "roof at", x, y, "6 size 12 8 3"
    print "roof at", x + 4, y + 4, "6 size 7 4 2 turn 90"
    print "stairs at", x + 9, y - 4, "size 2 4 3 steps", i % 20 == 0 ? 200 : 15
  }
}' > town.scene

# It takes a second or so. The limit leaves room for a slow machine.
timeout 30 "$PROGRAM" town.scene --out town.svg 2> notes
[ ! -s notes ]
grep -q 'stroke="#000000"' town.svg
tail -n 1 town.svg | grep -qx '</svg>'
