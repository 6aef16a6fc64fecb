#!/bin/sh
# Tries the built program, $PROGRAM, where links and pipes are real. It runs in an empty folder.
set -eu

printf '850STL25.01100%241s110000000%760s' '' '' > in.stl
printf '\0\1\0\377\0\12\0\1\0\12\0\2\14\0\2\0caf\302e%107s' '' >> in.stl
printf 'WEBVTT\n\n00:00:01.000 --> 00:00:02.480\ncafé\n' > expected

"$PROGRAM" in.stl -o out.vtt
diff expected out.vtt
cat in.stl | "$PROGRAM" /dev/stdin > piped.vtt
diff expected piped.vtt

cp in.stl original.stl
ln -s in.stl link.vtt
ln in.stl hard.vtt
for out in link.vtt hard.vtt; do
  code=0
  "$PROGRAM" in.stl -o "$out" 2> err || code=$?
  test "$code" = 2
  grep -q 'would overwrite' err
  cmp in.stl original.stl
done

# If the report of a dropped subtitle is lost, the exit code says so.
if [ -c /dev/full ]; then
  cp in.stl early.stl
  printf '\0\2\0\377\0\0\0\1\0\0\0\2\0\0\2\0Line-up%105s' '' >> early.stl
  "$PROGRAM" early.stl > /dev/null 2> err
  code=0
  "$PROGRAM" early.stl > early.vtt 2> /dev/full || code=$?
  test "$code" = 3
  diff expected early.vtt
fi

"$PROGRAM" --help | grep -q -- --start
