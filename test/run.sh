#!/bin/sh
# Runs the built program, $PROGRAM, in an empty folder.
set -eu

echo 'camera at 0 0 1.6' > street.scene
"$PROGRAM" street.scene --out street.svg
"$PROGRAM" - < street.scene | cmp - street.svg
tail -n 1 street.svg | grep -qx '</svg>'

# However the scene gets in, --out can't replace it.
ln -s street.scene link.scene
for scene in street.scene link.scene -; do
  code=0
  "$PROGRAM" "$scene" -o street.scene < street.scene 2> err || code=$?
  [ "$code" = 2 ]
  if [ "$scene" = - ]; then
    grep -qx "underlay: --out isn't a sheet, and may be a scene" err
  else
    grep -qx 'underlay: --out is a scene file' err
  fi
  grep -qx 'camera at 0 0 1.6' street.scene
done

code=0
sed 's/1.6/2/' street.scene | "$PROGRAM" - -o link.scene 2> err || code=$?
[ "$code" = 2 ]
grep -qx 'camera at 0 0 1.6' street.scene

# Nor is any other file that isn't a sheet replaced, even through a link.
echo old > other.svg
ln -s other.svg soft.svg
ln other.svg hard.svg
for out in other.svg soft.svg hard.svg; do
  code=0
  "$PROGRAM" street.scene -o "$out" 2> err || code=$?
  [ "$code" = 2 ]
  [ "$(cat "$out")" = old ]
done

# A sheet or an empty file can be replaced from standard input.
for had in '<svg>old</svg>' ''; do
  printf %s "$had" > other.svg
  "$PROGRAM" - -o soft.svg < street.scene
  cmp other.svg street.svg
done

# Looking at --out doesn't get in the way of a device or a stream.
"$PROGRAM" street.scene -o /dev/null
"$PROGRAM" street.scene -o /dev/stdout > redirected.svg
cmp redirected.svg street.svg
"$PROGRAM" street.scene -o /dev/stdout | cmp - street.svg
