#!/bin/sh
# Draws 1,000 people behind thirty flights of stairs, whose pitch lines cross nearly all of them.
set -eu

awk 'BEGIN {
  print "camera at -12 6 1.5 turn 90 lens 24"
  for (i = 0; i < 30; i++) print "stairs at", i, "0 size 0.5 24 2 steps 2"
  for (i = 0; i < 1000; i++) print "figure at", 31 + i % 20, int(i / 20) * 0.24
}' > crowd.scene

# It takes a second or two. The limit leaves room for a slow machine.
timeout 30 "$PROGRAM" crowd.scene --out crowd.svg 2> notes
[ "$(sed -n '/^<g id="figures">/,/^<\/g>/p' crowd.svg | grep -c stroke-dasharray)" -gt 10000 ]
tail -n 1 crowd.svg | grep -qx '</svg>'
