#!/bin/sh
# A report that can't be written mustn't look like a finished one.
set -eu
example=$(dirname "$0")/../example

if [ ! -c /dev/full ]; then
  echo "there is no /dev/full" > "$SKIP_FILE"
  exit 0
fi

code=0
"$PROGRAM" placings "$example/rules.json" "$example/pupils.csv" "$example/results.csv" \
  > /dev/full 2> errors.txt || code=$?
test "$code" = 3
grep -q '^stepdance: the output is incomplete' errors.txt
