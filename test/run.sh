#!/bin/sh
# Runs the built program, $PROGRAM, on the example.
set -eu
example=$(dirname "$0")/../example

"$PROGRAM" entries "$example/rules.json" "$example/pupils.csv" "$example/results.csv" \
  --on 2027-03-17 > entries.txt
diff "$example/entries.txt" entries.txt

"$PROGRAM" form "$example/rules.json" "$example/pupils.csv" "$example/results.csv" \
  "$example/syllabus.csv" "$example/wishes.csv" --on 2027-03-17 > form.txt
diff "$example/form.txt" form.txt
