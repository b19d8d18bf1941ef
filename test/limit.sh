#!/bin/sh
# Thins a full margin on the largest paper, which has the ticks of sixty turned roofs.
set -eu

awk 'BEGIN {
  print "paper a2"
  print "camera at 0 -30 40 tilt -35 lens 24"
  for (i = 0; i < 60; i++) print "roof at", i % 10 * 5 - 25, int(i / 10) * 5, "size 2 2 1 turn", i % 30 * 3
}' > roofs.scene
"$PROGRAM" roofs.scene --out whole.svg 2> notes
had=$(($(grep -c '^<g class="tick">' whole.svg) / 2))
grep -v '^<g class="tick">' whole.svg > picture

# The scene is refused, and the message gives the least limit that works.
code=0
{ cat roofs.scene; echo 'ticks 2'; } | "$PROGRAM" - --out few.svg 2> err || code=$?
[ "$code" = 1 ]
[ ! -e few.svg ]
least=$(sed -n 's/.*has to be at least \([0-9]*\) here.*/\1/p' err)
[ "$least" -lt "$had" ]

{ cat roofs.scene; echo "ticks $least"; } | "$PROGRAM" - --out few.svg 2> notes
[ "$(grep -c '^<g class="tick">' few.svg)" = $((2 * least)) ]
grep -v '^<g class="tick">' few.svg | cmp - picture
