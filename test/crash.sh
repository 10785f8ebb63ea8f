#!/bin/sh
# Builds a copy of the program whose C module crashes, since only a real crash shows that the module
# is started again for the next location.
set -eu

project=$(cd "$(dirname "$0")/.." && pwd)
mkdir copy
cp -R "$project/package.stet" "$project/src" "$project/legacy" copy
cp "$project"/records/* .

# Each of its functions crashes in another way. The hanger has 20 samples.
sed '/^int fatigue_rainflow(/,/{$/s/{$/{ if (n == 20) abort(); if (n == 3) exit(0);/
     /^const struct fatigue_curve \*fatigue_find_curve(/s/{$/{ if (strcmp(name, "x") == 0) raise(SIGKILL);/
     /^double fatigue_damage(/s/{$/{ if (range_mpa == 123) raise(SIGSEGV);/
     s/^#include <math.h>$/&\n#include <signal.h>/
' "$project/legacy/fatigue.c" > copy/legacy/fatigue.c
(cd copy && stet build --dev -o crashing > ../built 2>&1) || { cat built; exit 1; }

printf 'curve: bolted\nhertz: 1\n0\n100\n0\nend: 3\n' > exits
printf 'curve: x\nhertz: 1\n0\n100\nend: 2\n' > killed
printf 'curve: bolted\nhertz: 1\n0\n123\nend: 2\n' > faults
"$PROGRAM" girder.txt deck.txt > expected

# The arguments are girder.txt, deck.txt and records that crash.
expect_only_crashes_lost() {
  code=0
  copy/crashing "$@" > out 2> err || code=$?
  test "$code" = 1 || { echo "$*: expected exit code 1, but got $code: $(cat err)"; exit 1; }

  sed '/^UNASSESSED, and/,/^$/d' out > rest
  for name in "$@"; do
    case $name in girder.txt | deck.txt) continue ;; esac
    grep -qx "  $name: the old module crashed" out || { echo "$name: $(cat out)"; exit 1; }
    sed "/^Gauge $name\$/,/^\$/d" rest > shorter
    mv shorter rest
  done

  diff expected rest
}

for crashing in hanger.txt exits killed faults; do
  expect_only_crashes_lost girder.txt "$crashing" deck.txt
done

expect_only_crashes_lost faults hanger.txt girder.txt deck.txt killed exits

# The module is started again however often it crashes.
for i in $(seq 100); do cp hanger.txt "again$i"; done
expect_only_crashes_lost girder.txt again* deck.txt
