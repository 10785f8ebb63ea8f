#!/bin/sh
# Builds a copy of the program whose C module crashes, since only a real crash shows that the module
# is started again for the next location.
set -eu

project=$(cd "$(dirname "$0")/.." && pwd)
mkdir copy
cp -R "$project/package.stet" "$project/src" "$project/legacy" copy
cp "$project"/records/* .

# The hanger has 20 samples.
sed '/^  if (n == 0) return FATIGUE_OK;$/a\
  if (n == 20) abort();
' "$project/legacy/fatigue.c" > copy/legacy/fatigue.c
(cd copy && stet build --dev -o crashing > ../built 2>&1) || { cat built; exit 1; }

code=0
copy/crashing girder.txt hanger.txt deck.txt > out || code=$?
test "$code" = 1 || { echo "expected exit code 1, but got $code"; exit 1; }
grep -qx '  hanger.txt: the old module crashed' out

# Apart from the hanger, it's the report of the other two.
"$PROGRAM" girder.txt deck.txt > expected
sed -e '/^Gauge hanger.txt$/,/^$/d' -e '/^UNASSESSED, and/,/^$/d' out | diff expected -
