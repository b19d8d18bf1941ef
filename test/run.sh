#!/bin/sh
# Runs the built program, $PROGRAM, in an empty folder.
set -eu

echo 'camera at 0 0 1.6' > street.scene
"$PROGRAM" street.scene --out street.svg
"$PROGRAM" - < street.scene | cmp - street.svg
tail -n 1 street.svg | grep -qx '</svg>'

code=0
"$PROGRAM" street.scene -o street.scene 2> err || code=$?
[ "$code" = 2 ]
grep -qx 'camera at 0 0 1.6' street.scene
