pupil,date,feis,dance,level,place,competed,tied,merged,group_place,group_competed
Aoife Byrne,2026-10-10,Harvest Feis,reel,beginner,2,11,,,,
Aoife Byrne,2026-10-10,Harvest Feis,hornpipe,beginner,1,4,,,,
Aoife Byrne,2027-02-06,St Brigid's Feis,light jig,beginner,3,8,2,,,
Aoife Byrne,2027-02-06,St Brigid's Feis,slip jig,novice,1,6,,,,
Niamh Kelly,2026-10-10,Harvest Feis,reel,prizewinner,1,7,,ages,1,3
Niamh Kelly,2026-10-10,Harvest Feis,slip jig,novice,2,21,,,,
Niamh Kelly,2027-02-06,St Brigid's Feis,hornpipe,prizewinner,1,9,,levels,1,4
Niamh Kelly,2027-02-06,St Brigid's Feis,treble jig,novice,,12,,,,
Seán O'Neill,2027-01-16,Winter Feis,championship,preliminary,1,14,,,,
Seán O'Neill,2027-02-06,St Brigid's Feis,championship,preliminary,1,9,,,,
