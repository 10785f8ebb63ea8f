#!/bin/sh
# Runs each command that README.md shows after a `$`, and compares what it prints with the indented
# lines below it.
set -eu

project=$(cd "$(dirname "$0")/.." && pwd)
cp -R "$project/records" "$project/bridge" .
mkdir tmp
ln -s "$PROGRAM" tmp/main

# A blank line is only part of an example's output if more of that output follows.
awk '
  /^    \$ / { name = "example" ++count; blanks = ""; print substr($0, 7) > (name ".sh"); next }
  /^$/ { blanks = blanks "\n"; next }
  /^    / && name { print blanks substr($0, 5) > (name ".shown"); blanks = ""; next }
  { name = "" }
' "$project/README.md"

for example in example*.sh; do
  cat "$example"
  sh "$example" 2>&1 | diff "${example%.sh}.shown" -
done
