#!/bin/sh
# Tests the output and exit codes of the built program, $PROGRAM. It runs in an empty folder.
set -eu

# Runs a command, saves what it prints in the files out and err, and checks its exit code.
expect_exit() {
  expected_code=$1
  shift
  code=0
  "$@" > out 2> err || code=$?
  if [ "$code" != "$expected_code" ]; then
    echo "$*: expected exit code $expected_code, but got $code: $(cat err)"
    exit 1
  fi
}

expect_text() {
  grep -qF -- "$2" "$1" || { echo "expected '$2' in $1, but got: $(cat "$1")"; exit 1; }
}

printf 'curve: bolted\nhertz: 1\n0\n100\nend: 2\n' > swing
expect_exit 0 "$PROGRAM" swing
expect_text out 'The counters agree in every bin.'
expect_text out 'Damage: 5.000e-07 in 0.0005556 h'

mkdir folder
: > empty
for unreadable in missing folder empty "$PROGRAM"; do
  expect_exit 1 "$PROGRAM" "$unreadable" swing
  expect_text out 'UNASSESSED'
  expect_text out 'Damage: 5.000e-07'
done

expect_exit 3 sh -c '"$PROGRAM" swing > /dev/full'
expect_text err 'the report is incomplete'
expect_exit 3 sh -c '"$PROGRAM" --worst 1 swing > /dev/full'
expect_text err 'the report is incomplete'

expect_exit 0 "$PROGRAM" --help
expect_text out usage

# Names are compared byte for byte. The last is the character that stands in for an invalid byte.
set -- swing ./swing "$(printf 'pier-\326')" "$(printf 'pier-\334')" "$(printf 'pier-\357\277\275')"
for name in "$3" "$4" "$5"; do cp swing "$name"; done
expect_exit 0 "$PROGRAM" "$@"
test "$(grep -c '^   1  ' out)" = 5
mv out once
expect_exit 0 "$PROGRAM" "$@" "$@"
diff once out

# The program's limits let it read whatever a survey names, even outside the survey's folder.
ln -s ../swing folder/link
printf 'location: deck\n' > folder/survey
printf 'record: %s\n' ../swing ./../swing "$PWD/swing" link "../$3" >> folder/survey
expect_exit 0 "$PROGRAM" --survey folder/survey
expect_text out 'Damage: 2.500e-06 in 0.002778 h'

expect_exit 2 "$PROGRAM" --survey folder
expect_exit 3 sh -c '"$PROGRAM" --survey folder/survey > /dev/full'
