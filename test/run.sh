#!/bin/sh
# Runs the built program, $PROGRAM, in an empty folder.
set -eu

echo 'camera at 0 0 1.6' > street.scene
"$PROGRAM" street.scene --out street.svg
"$PROGRAM" - < street.scene | cmp - street.svg
tail -n 1 street.svg | grep -qx '</svg>'

# However the scene gets in, --out can't replace it.
ln -s street.scene link.scene
for scene in street.scene link.scene -; do
  code=0
  "$PROGRAM" "$scene" -o street.scene < street.scene 2> err || code=$?
  [ "$code" = 2 ]
  grep -qx 'underlay: --out is a scene file' err
  grep -qx 'camera at 0 0 1.6' street.scene
done

code=0
sed 's/1.6/2/' street.scene | "$PROGRAM" - -o link.scene 2> err || code=$?
[ "$code" = 2 ]
grep -qx 'camera at 0 0 1.6' street.scene

# Any other file can be replaced from standard input.
echo old > other.svg
"$PROGRAM" - -o other.svg < street.scene
cmp other.svg street.svg

# Looking for a scene in --out doesn't get in the way of a stream.
"$PROGRAM" street.scene -o /dev/stdout > redirected.svg
cmp redirected.svg street.svg
"$PROGRAM" street.scene -o /dev/stdout | cmp - street.svg
