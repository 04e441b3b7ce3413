Form for 2027-03-17

Aoife Byrne, age 10
  reel       212  novice
  light jig  222  novice, which closes beginner
  slip jig   -    not entered, not yet qualified for the level
  Check 2027-02-06 St Brigid's Feis, novice slip jig: not counted, not yet qualified for the level

Niamh Kelly, age 13
  reel       313  prizewinner
  light jig  323  prizewinner
  slip jig   240  prizewinner

Seán O'Neill, age 15
  championship  900  preliminary

6 entered, 1 not entered, 1 to check
