name,born,reel,light jig,single jig,slip jig,treble jig,hornpipe,championship
Aoife Byrne,2016-05-14,,,,,,,
Niamh Kelly,2013-09-02,prizewinner,prizewinner,prizewinner,novice,novice,prizewinner,
Seán O'Neill,2011-01-20,,,,,,,preliminary
