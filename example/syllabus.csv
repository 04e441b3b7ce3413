number,dance,level,min_age,max_age
211,reel,novice,,9
212,reel,novice,10,11
313,reel,prizewinner,12,
122,light jig,beginner,,11
222,light jig,novice,,11
323,light jig,prizewinner,12,
240,slip jig,novice; prizewinner,,
900,championship,preliminary,,
950,championship,open,,
