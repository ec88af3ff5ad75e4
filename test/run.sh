#!/bin/sh
# Runs the built program, $PROGRAM, on the README's example.
set -e
example="$(dirname "$0")/../example"
plan() { "$PROGRAM" "$example/stations.csv" "$@"; }

plan "$example/trips.csv" --fleet 90 --express 6:30 --express 9:25 --limit 60 > first
grep -q "^A new plan is adopted. It saves an hour's riders 32.0 hours (2.0%).$" first
plan "$example/trips.csv" --fleet 90 --express 6:30 --express 9:25 --limit 60 > second
cmp first second

# A plan that fits is found within half a minute.
started=$(date +%s)
plan "$example/trips.csv" --fleet 90 --express 6:30 --express 9:25 --limit 60 --capacity 48 > out
test $(($(date +%s) - started)) -le 30
grep -q "^A new plan is adopted. It saves an hour's riders 30.5 hours (1.9%).$" out
grep -q '^This plan fits: its fullest bus carries 48, and the capacity is 48.$' out

# The largest numbers that the input allows overflow nothing.
most=4294967295
sed "2,\$s/[0-9]*\$/$most/" "$example/trips.csv" > most.csv
plan most.csv --fleet $most --express 6:2000000000 --restarts 1 \
  --limit $most --dwell $most --layover $most > out
grep -q '^Stopping patterns$' out

# Nor do they with a single bus, whose riders need more than 64 bits.
sed "3,\$s/[0-9]*\$/$most/" "$example/stations.csv" > far.csv
for capacity in 1 9223372036854775807; do
  "$PROGRAM" far.csv most.csv --fleet 1 --express 2:0 --restarts 1 \
    --limit $most --dwell $most --layover $most --capacity $capacity > out
  grep -Eq '^This plan is overfull: its fullest bus carries [0-9]{20}' out
done

# Nor when such loads are weighed against time, which takes too many plans to try them all.
"$PROGRAM" far.csv most.csv --fleet 3 --express 2:1 --express 6:1 --restarts 5 \
  --limit 0 --dwell $most --layover $most --capacity 1 > out
grep -q '^This plan is overfull' out

code=0
plan lost.csv --fleet 9 --express 2:4 --limit 0 2> err || code=$?
test "$code" = 2
grep -q 'lost.csv: no such file or folder' err

# A report that couldn't be written doesn't pass for a finished one.
if [ -w /dev/full ]; then
  code=0
  plan "$example/trips.csv" --fleet 9 --express 2:4 --limit 0 --restarts 0 > /dev/full 2> err || code=$?
  test "$code" = 3
  grep -q 'the output is incomplete' err
fi
