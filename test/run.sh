#!/bin/sh
# Runs the built program, $PROGRAM, with its Python, on real files.
set -e
printf 'station,seconds\nA,\nB,100\nC,100\n' > stations.csv
printf 'from,to,trips\nA,C,900\n' > trips.csv
"$PROGRAM" stations.csv trips.csv --fleet 9 --express 2:4 --limit 0 > out
grep -q '^Stopping patterns$' out

code=0
"$PROGRAM" stations.csv lost.csv --fleet 9 --express 2:4 --limit 0 2> err || code=$?
test "$code" = 2
grep -q 'lost.csv: no such file or folder' err
