#!/bin/sh
# Output that can't be written is reported, unless its reader has just stopped reading.
set -e

almanac='almanac 2082 --starts 2025-04-14 --lengths 31,31,32,31,31,31,30,29,30,29,30,30'
for command in 'table 2028' "$almanac"; do
  code=0
  "$PROGRAM" $command > /dev/full 2> errors || code=$?
  test "$code" = 3
  grep -q 'output was lost' errors
done

# Forty years of differences are written after the reader has gone.
{ "$PROGRAM" compare --from 2000 --to 2039 2> errors || echo $? > code; } | true
test "$(cat code)" = 141
test ! -s errors
