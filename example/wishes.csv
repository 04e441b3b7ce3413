pupil,number,dance,level
Aoife Byrne,,reel,
Aoife Byrne,,light jig,novice
Aoife Byrne,240,,
Niamh Kelly,,,
Seán O'Neill,,,
