#!/bin/sh
# Draws 10,000 blocks from the air, in clusters of four that are flush or cut into each other.
set -eu

awk 'BEGIN {
  print "camera at 0 -300 400 turn 12 tilt -35 lens 24"
  for (i = 0; i < 2500; i++) {
    x = i % 50 * 20 - 496; y = int(i / 50) * 20; height = 4 + i * 7 % 17
    print "block at", x, y, "size 8 6", height
    print "block at", x + 5.3, y, "0.4 size 7 4", height + 2
    print "block at", x + 2, y + 3, "size 4 9", height
    print "block at", x - 2, y - 2, "size 6 3 3 turn -25"
  }
}' > clusters.scene

# It takes a second or two. The limit leaves room for a slow machine.
timeout 30 "$PROGRAM" clusters.scene --out clusters.svg 2> notes
[ ! -s notes ]
tail -n 1 clusters.svg | grep -qx '</svg>'
