#!/bin/sh
# Runs the built program, $PROGRAM, on a day of noise at 100 Hz, on the hour that it repeats, and
# on a vibration that dies away so slowly that every point stays on the stack.
set -eu

awk 'BEGIN { srand(1); for (i = 0; i < 360000; i++) printf "%.3f\n", 120 * rand() * rand() }' > noise

# Usage: record SAMPLE_COUNT < SAMPLES
record() { printf 'curve: stiffener\nhertz: 100\n'; cat; echo "end: $1"; }

record 360000 < noise > hour
for _ in $(seq 24); do cat noise; done | record 8640000 > day
awk 'BEGIN { for (i = 400000; i > 0; i--) printf "%.3f\n", (i % 2 ? i : -i) / 2000 }' | record 400000 > dying

"$PROGRAM" --bin-width 0.1 day hour dying > out
test "$(grep -c 'The counters agree in every bin' out)" = 3

# The day and the hour share a rank.
test "$(tail -n 3 out | awk '{ printf "%s %s %s, ", $1, $2, $4 }')" = '1 dying 1.111, 2 day 24, 2 hour 1, '
