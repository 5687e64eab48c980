#!/bin/sh
# Runs each example in README.md on the built program, $PROGRAM, and checks that it prints just what's
# shown there.
set -eu

project=$(dirname "$0")/..
mkdir examples tmp
cp "$project"/examples/* examples
cp "$PROGRAM" tmp/main

# An example is an indented line that begins with $, and its output is the indented lines after that.
awk '
  /^    \$ / { count++; print substr($0, 7) > (count ".command"); is_inside = 1; blanks = ""; next }
  is_inside && /^$/ { blanks = blanks "\n"; next }
  is_inside && /^    / { print blanks substr($0, 5) > (count ".expected"); blanks = ""; next }
  { is_inside = 0 }
' "$project/README.md"

for example in *.command; do
  # README.md doesn't show exit codes, and most of its examples have an answer that isn't 0.
  sh "$example" > out 2>&1 || true
  diff "${example%.command}.expected" out || { echo "that was from: $(cat "$example")"; exit 1; }
done
