#!/bin/sh
# Output that can't be written is reported, unless its reader has just stopped reading.
set -e

code=0
"$PROGRAM" table 2028 > /dev/full 2> errors || code=$?
test "$code" = 3
grep -q 'output was lost' errors

# Forty years of differences are written after the reader has gone.
{ "$PROGRAM" compare --from 2000 --to 2039 2> errors || echo $? > code; } | true
test "$(cat code)" = 141
test ! -s errors
