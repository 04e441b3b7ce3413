#!/bin/sh
# Runs both commands on a school far larger than any real one: 500 pupils with 360 results each.
set -eu
rules=$(dirname "$0")/../example/rules.json

awk 'BEGIN {
  print "name,born"
  for (pupil = 0; pupil < 500; pupil++) print "Pupil " pupil ",2016-05-01"
}' > pupils.csv

# Everyone wins every beginner dance all through 2026, so all have to be novices in 2027.
awk 'BEGIN {
  split("reel,light jig,single jig,slip jig,treble jig,hornpipe", dances, ",")
  print "pupil,date,feis,dance,level,place,competed"
  for (month = 12; month >= 1; month--) for (day = 1; day <= 5; day++)
    for (pupil = 0; pupil < 500; pupil++) for (dance = 1; dance <= 6; dance++)
      printf "Pupil %d,2026-%02d-%02d,Feis,%s,beginner,1,9\n", pupil, month, day, dances[dance]
}' > results.csv

"$PROGRAM" entries "$rules" pupils.csv results.csv --on 2027-03-17 > entries.txt
test "$(grep -c ' novice  must move up to novice now (wins)$' entries.txt)" = 3000

"$PROGRAM" placings "$rules" pupils.csv results.csv > placings.txt
test "$(grep -c ' a win$' placings.txt)" = 180000
