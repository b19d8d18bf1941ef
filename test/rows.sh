#!/bin/sh
# Draws walls behind long rows of blocks or steps, which once cut them into millions of slivers.
set -eu

# Each takes a fraction of a second. The limit leaves room for a slow machine.
draws_in_bytes() {
  timeout 5 "$PROGRAM" - --out row.svg
  [ "$(wc -c < row.svg)" -lt "$1" ]
}

awk 'BEGIN {
  print "camera at -3 -15 1.7 turn 50 lens 18"
  print "block at 0 0 size 32 10 7"
  for (i = 0; i < 120; i++) print "block at", 1 + i / 4, "-2 size 0.05 0.05 2"
}' | draws_in_bytes 1000000

# Two rows of 1,000 windows. Their own faces and edges take some 500 bytes each.
awk 'BEGIN {
  print "camera at -3 -15 1.7 turn 50 lens 18"
  print "block at 0 0 size 2002 10 7"
  for (i = 0; i < 2000; i++) print "block at", 1 + i % 1000 * 2, -0.1, 1 + int(i / 1000) * 3, "size 1 0.1 1.5"
}' | draws_in_bytes 2000000

for camera in '-9 -12 1.7 turn 25 tilt 10' '-30 30 12 turn 90' '-20 -20 60 turn 30 tilt -40' \
  '1 -3 1.7 tilt 20' '-15 75 40 turn 150 tilt -30'; do
  printf '%s\n' "camera at $camera lens 18" 'block at 3 -5 size 5 70 40' \
    'stairs at 0 0 size 3 60 30 steps 200' | draws_in_bytes 1000000
done
