Aoife Byrne
  2026-10-10 Harvest Feis, beginner reel           2 of 11          a win
  2026-10-10 Harvest Feis, beginner hornpipe       1 of 4           no win, 5 had to compete
  2027-02-06 St Brigid's Feis, beginner light jig  3 of 8 (2 tied)  a win
  2027-02-06 St Brigid's Feis, novice slip jig     1 of 6           not counted, not yet qualified for the level

Niamh Kelly
  2026-10-10 Harvest Feis, prizewinner reel          1 of 7, own group 1 of 3  a win
  2026-10-10 Harvest Feis, novice slip jig           2 of 21                   a win
  2027-02-06 St Brigid's Feis, prizewinner hornpipe  1 of 9, own group 1 of 4  no win, 5 had to compete
  2027-02-06 St Brigid's Feis, novice treble jig     unplaced of 12            no win

Seán O'Neill
  2027-01-16 Winter Feis, preliminary championship       1 of 14  a win
  2027-02-06 St Brigid's Feis, preliminary championship  1 of 9   a win
