#!/bin/sh
# A report that can't be written mustn't look like a finished one.
set -eu
example=$(dirname "$0")/../example

if [ ! -c /dev/full ]; then
  echo "there is no /dev/full" > "$SKIP_FILE"
  exit 0
fi

code=0
"$PROGRAM" placings "$example/rules.json" "$example/pupils.csv" "$example/results.csv" \
  > /dev/full 2> errors.txt || code=$?
test "$code" = 3
grep -q '^stepdance: the output is incomplete' errors.txt

# Nor may a form's line of counts say that its entries were written.
code=0
"$PROGRAM" form "$example/rules.json" "$example/pupils.csv" "$example/results.csv" \
  "$example/syllabus.csv" "$example/wishes.csv" --on 2027-03-17 --csv \
  > /dev/full 2> errors.txt || code=$?
test "$code" = 3
test "$(grep -c 'entered' errors.txt)" = 0
