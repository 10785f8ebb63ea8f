#!/bin/sh
# Tests that the built program, $PROGRAM, takes time about in proportion to a survey, however the
# survey grows. It goes by processor time, since other scripts run beside it.
set -eu

small=5000
large=80000

# Each of these folders is a link to this one, so one file has 90,000 paths.
printf 'curve: bolted\nhertz: 1\n0\n100\nend: 2\n' > swing
for i in $(seq 0 299); do ln -s . "$i"; done

# Usage: write_survey SHAPE SIZE
write_survey() {
  awk -v shape="$1" -v size="$2" -v here="$PWD" 'BEGIN {
    print "location: first\nrecord: " (shape == "skips" ? "long" : "swing")
    print "curve: bolted\nhertz: 1" > "long"
    for (i = 1; i <= size; i++) {
      path = int(i / 300) "/" i % 300 "/swing"
      if (shape == "records" || shape == "mistake") print "record: " path
      if (shape == "locations") print "location: " i "\nrecord: " here "/" path
      if (shape == "missing") print "record: gone" i "/swing"
      if (shape == "empty") print "location: " i
      if (shape == "skips") print "skip: " 3 * i " to " 3 * i
      print "0\n100\nNaN" > "long"
    }

    print "end: " 3 * size > "long"
    if (shape == "mistake") print "record: swing"
  }' > survey
}

# Usage: seconds SHAPE SIZE EXIT_CODE
seconds() {
  write_survey "$1" "$2"
  (
    code=0
    timeout 60 "$PROGRAM" --survey survey > out 2>&1 || code=$?
    test "$code" = "$3" || { echo "$2 $1: expected exit code $3, but got $code" >&2; exit 1; }
    times > used
  )
  awk -F '[ms ]+' 'NR == 2 { print ($1 + $3) * 60 + $2 + $4 }' used
}

# Each line may cost three times as much in the large survey. In a square law, it would be 16 times.
expect_in_proportion() {
  few=$(seconds "$1" $small "$2")
  many=$(seconds "$1" $large "$2")
  echo "$1: $few s for $small, and $many s for $large"
  awk "BEGIN { exit !($many <= 3 * $large / $small * $few + 1) }"
}

expect_in_proportion records 0
expect_in_proportion locations 0
expect_in_proportion skips 0
expect_in_proportion missing 1
expect_in_proportion empty 1
expect_in_proportion mistake 2
