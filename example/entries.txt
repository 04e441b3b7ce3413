Entries for 2027-03-17

Aoife Byrne, age 10: U12
  reel          novice              must move up to novice now (wins)
                                    needs 1 win in novice for prizewinner
  light jig     beginner or novice  must move up to novice from 2028-01-01 (wins)
                                    needs 1 win in novice for prizewinner
  single jig    beginner or novice  must move up to novice from 2028-01-01 (wins)
                                    needs 1 win in novice for prizewinner
  slip jig      beginner            must move up to novice from 2029-01-01 (age)
                                    needs 1 win in beginner for novice
  treble jig    beginner            must move up to novice from 2029-01-01 (age)
                                    needs 1 win in beginner for novice
  hornpipe      beginner            must move up to novice from 2029-01-01 (age)
                                    needs 1 win in beginner for novice
  championship  -                   needs to win prizewinner in 1 soft shoe dance (reel, slip jig)
                                    needs to win prizewinner in 1 hard shoe dance (treble jig, hornpipe)
  Check 2027-02-06 St Brigid's Feis, novice slip jig: not counted, not yet qualified for the level

Niamh Kelly, age 13: U15
  reel          prizewinner
  light jig     prizewinner
  single jig    prizewinner
  slip jig      prizewinner  must move up to prizewinner now (wins)
  treble jig    novice       needs 1 win in novice for prizewinner
  hornpipe      prizewinner  needs 1 win in prizewinner to count for the championship
  championship  -            needs to win prizewinner in 1 hard shoe dance (treble jig, hornpipe)

Seán O'Neill, age 15: 15 and over
  reel          -                    closed to a championship dancer
  light jig     -                    closed to a championship dancer
  single jig    -                    closed to a championship dancer
  slip jig      -                    closed to a championship dancer
  treble jig    -                    closed to a championship dancer
  hornpipe      -                    closed to a championship dancer
  championship  preliminary or open  must move up to open from 2028-01-01 (wins)
