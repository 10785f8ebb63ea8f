#!/bin/sh
# Runs the built program, $PROGRAM, on a day of noise at 100 Hz, on the hour that it repeats, and
# on a vibration that dies away so slowly that every point stays on the stack.
set -eu

awk 'BEGIN { srand(1); for (i = 0; i < 360000; i++) printf "%.3f\n", 120 * rand() * rand() }' > noise

# Usage: record SAMPLE_COUNT < SAMPLES
record() { printf 'curve: stiffener\nhertz: 100\n'; cat; echo "end: $1"; }

record 360000 < noise > hour
for _ in $(seq 24); do cat noise; done | record 8640000 > day
awk 'BEGIN { for (i = 400000; i > 0; i--) printf "%.3f\n", (i % 2 ? i : -i) / 2000 }' | record 400000 > dying

"$PROGRAM" --bin-width 0.1 day hour dying > out
test "$(grep -c 'The counters agree in every bin' out)" = 3

# The day and the hour share a rank.
test "$(tail -n 3 out | awk '{ printf "%s %s %s, ", $1, $2, $4 }')" = '1 dying 1.111, 2 day 24, 2 hour 1, '

# Five days of hourly files share a rank with the hour too. Their samples would take 170 MB together.
printf 'location: once\nrecord: hour\nlocation: hourly\n' > survey
for i in $(seq 120); do
  ln -s hour "hour$i"
  echo "record: hour$i" >> survey
done

STET_MEMORY=50M "$PROGRAM" --bin-width 0.1 --survey survey > out
test "$(tail -n 2 out | awk '{ printf "%s %s %s, ", $1, $2, $4 }')" = '1 once 1, 1 hourly 120, '

# This gauge dies after an hour of eight.
{ cat noise; yes 200 | head -n 2520000; } | record 2880000 > frozen

# This one drifts just too fast to be still, so that a search that went back over each 30 minutes
# would take many minutes.
awk 'BEGIN { for (i = 0; i < 8640000; i++) printf "%.3f\n", int(i / 3500) / 1000 }' | record 8640000 > drift

code=0
timeout 60 "$PROGRAM" frozen drift > out || code=$?
test "$code" = 1
grep -qx '  frozen: samples 360001 to 2880000 stay within 0.05 MPa, so the gauge may be dead' out
test "$(tail -n 1 out | awk '{ print $1, $2, $4 }')" = '1 drift 24'

# A year of hourly records from 24 gauges, with a mistake on the survey's last line.
awk 'BEGIN {
  for (g = 0; g < 24; g++) { print "location: " g; for (h = 0; h < 8760; h++) print "record: " g "/" h }
  print "oops"
}' > year

code=0
timeout 20 "$PROGRAM" --survey year 2> err || code=$?
test "$code" = 2 || { echo "a year's survey: expected exit code 2, but got $code"; exit 1; }
grep -q 'line 210265' err
