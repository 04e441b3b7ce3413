#!/bin/sh
# Runs each command on a school far larger than any real one: 500 pupils with 360 results each.
set -eu
rules=$(dirname "$0")/../example/rules.json

awk 'BEGIN {
  print "name,born"
  for (pupil = 0; pupil < 500; pupil++) print "Pupil " pupil ",2016-05-01"
}' > pupils.csv

# Everyone wins every beginner dance all through 2026, so all have to be novices in 2027. Each
# month's wins are on five days running, so four in five of them are flagged.
awk 'BEGIN {
  split("reel,light jig,single jig,slip jig,treble jig,hornpipe", dances, ",")
  print "pupil,date,feis,dance,level,place,competed"
  for (month = 12; month >= 1; month--) for (day = 1; day <= 5; day++)
    for (pupil = 0; pupil < 500; pupil++) for (dance = 1; dance <= 6; dance++)
      printf "Pupil %d,2026-%02d-%02d,Feis,%s,beginner,1,9\n", pupil, month, day, dances[dance]
}' > results.csv

"$PROGRAM" entries "$rules" pupils.csv results.csv --on 2027-03-17 > entries.txt
test "$(grep -c ' novice  must move up to novice now (wins)$' entries.txt)" = 3000
test "$(grep -c ': also won on 2026-..-0[1-4]$' entries.txt)" = 144000

"$PROGRAM" placings "$rules" pupils.csv results.csv > placings.txt
test "$(grep -c ' a win$' placings.txt)" = 180000

# Each dance and level has a competition for each age up to 99, and everyone names her reel's.
awk 'BEGIN {
  split("reel,light jig,single jig,slip jig,treble jig,hornpipe", dances, ",")
  split("beginner,novice,prizewinner", levels, ",")
  print "number,dance,level,min_age,max_age"
  for (dance = 1; dance <= 6; dance++) for (level = 1; level <= 3; level++)
    for (age = 0; age < 100; age++)
      printf "%d%d%02d,%s,%s,%d,%d\n", dance, level, age, dances[dance], levels[level], age, age
}' > syllabus.csv

awk 'BEGIN {
  print "pupil,number"
  for (pupil = 0; pupil < 500; pupil++) print "Pupil " pupil ",1210\nPupil " pupil ","
}' > wishes.csv

"$PROGRAM" form "$rules" pupils.csv results.csv syllabus.csv wishes.csv --on 2027-03-17 > form.txt
test "$(grep -c ' [1-6]210  novice$' form.txt)" = 3000
test "$(tail -n 1 form.txt)" = "3000 entered, 0 not entered, 144000 to check"

"$PROGRAM" form "$rules" pupils.csv results.csv syllabus.csv wishes.csv --on 2027-03-17 --csv \
  > form.csv 2> counts.txt
test "$(grep -c ',2016-05-01,[1-6]210,.*,novice$' form.csv)" = 3000
test "$(cat counts.txt)" = "3000 entered, 0 not entered, 144000 to check"

# The same syllabus, with a day for each dance.
awk 'NR == 1 { print $0 ",date"; next } { print $0 ",2027-03-" 16 + substr($0, 1, 1) }' \
  syllabus.csv > dated.csv

"$PROGRAM" form "$rules" pupils.csv results.csv dated.csv wishes.csv --on 2027-03-17 > form.txt
test "$(grep -c ' 1210  novice$' form.txt)" = 500
test "$(grep -c ' [2-6]210  novice on 2027-03-..$' form.txt)" = 2500

"$PROGRAM" form "$rules" pupils.csv results.csv dated.csv wishes.csv --on 2027-03-17 --csv \
  > form.csv 2> counts.txt
test "$(grep -c ',6210,hornpipe,novice,2027-03-22$' form.csv)" = 500
test "$(cat counts.txt)" = "3000 entered, 0 not entered, 144000 to check"
