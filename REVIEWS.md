# Reviews

## 2027-01-07, at e8c4a8d
Two bugs, both in the form for a feis of several days. None was found in a one-day form, `entries`
or `placings`. Every case here uses example/rules.json.

**Tried,** through the built command:
- 1,500 random rulebooks, with 12,000 pupils, against a model written for this review. It covered
  ties, merges, links, dated moves, leap-day birthdays and three-day feiseanna over New Year. Every
  level offered and every entry, in both outputs, agreed, and each compulsory move held on its date.
- Bad and far-off dates, repeated columns, short rows, byte-order marks, other line ends and
  encodings, stray quotes, accents, control characters and the largest numbers. Nothing panicked.
- One pupil with 100,000 results (0.2 s), and 500 pupils with 3,000 dated competitions (0.8 s).
- The gaps that README.md and NOTES.md name. Those that could hurt are under "For the owner".

### Bug 1. A win from the first day counts twice for the second, with no warning
Run `form` with `--on 2027-03-13` and these pupils, results, syllabus and wishes:

    name,born,championship
    Sean,2011-01-20,preliminary

    pupil,date,feis,dance,level,place,competed
    Sean,2027-01-16,Winter,championship,preliminary,1,14
    Sean,2027-03-13,St Brigid's Feis,championship,preliminary,1,9
    Sean,2027-03-13,Brigid's Feis,championship,preliminary,1,9

    number,dance,level,date
    900,championship,preliminary,2027-03-14
    950,championship,open,2027-03-14

    pupil
    Sean

**Right:** he isn't moved up on the repeated win in silence. Rule 6 of NOTES.md says that a result is
counted twice only under other words for the feis, "and then I'm told if it's a win". Without the
repeated row he's entered in 900, and `entries --on 2027-03-14` prints `2 wins on one day`.

**It printed** `championship  950  open on 2027-03-14` and `1 entered, 0 not entered, 0 to check`,
with no Check line. `--csv` has the same entry and counts.

The ticket does say that Check lines go by `--on`. It doesn't say that a result which they leave out
may decide an entry. This needs a result from the feis's own days, as when the form is run again on
Saturday night.

### Bug 2. A grade that's lost to the championship is given another reason
Run `form` with `--on 2026-12-31`. She's 12 that day, and 13 on the next.

    name,born,reel,hornpipe
    Niamh,2013-09-02,prizewinner,prizewinner

    pupil,date,feis,dance,level,place,competed
    Niamh,2026-10-10,F,reel,prizewinner,1,7
    Niamh,2026-10-10,F,hornpipe,prizewinner,1,7

    number,dance,level,min_age,max_age,date
    900,championship,preliminary,,,
    310,reel,prizewinner,,9,
    313,reel,prizewinner,13,14,2027-01-01

    pupil,dance
    Niamh,championship
    Niamh,reel

**Right:** `reel  -  not entered, closed to a championship dancer`. Without the championship's row
she's entered in 313, so that's all that keeps her out. README.md ("If that leaves no competition")
and the first open question in NOTES.md both promise those words, and rule 11 says that the line says
why not.

**It printed** `not entered, no prizewinner competition for age 12`, so her teacher isn't told that
the championship costs her the reel. README.md's rule that the reason goes by the earliest day allows
this, so its two rules disagree here. The entries are right, and it needs her age to change during
the feis.

### For the owner
These are as README.md or NOTES.md describes, or follow from them, but could hurt. The feis starts on
2027-03-13.
1. **Should a Check line say "not counted" of a result that was counted?** A novice has a reel win
   dated 03-14, and the reels are on 03-15. It moves her entry from novice to prizewinner, and the
   next line is `Check 1 result dated after 2027-03-13: not counted`.
2. **Should there be a limit on how long a feis lasts?** With 2072 typed for 2027 on the beginner reel,
   a beginner of 10 gets `not entered, too old for the level`, with no date to show the slip. With
   2028 on the novice reel, one who may dance either level is entered in `novice on 2028-03-14`, with
   no `which closes`, though her beginner reel is on the syllabus. Only that date gives it away.
3. **Should a championship that's held on both days be chosen to save her grades?** With 900 on 03-13,
   901 on 03-14 and her named reel on 03-14, she gets 900 and loses the reel. Swap those two rows of the
   syllabus, and she gets 901 and the reel.
4. **Should the form warn where a first-day win would rule out a later entry?** She's entered in novice
   light jig on 03-13 and novice single jig on 03-14. If she wins the first, the link moves her up, and
   the second is `not counted, already moved up from the level`.
5. **Should one win under two dates be flagged?** A preliminary win at one feis, listed for both
   2027-02-06 and 02-07, counts twice and opens the open championship. There's no Check line.
6. **Should she be told that her grades are about to close?** With `preliminary from 2027-03-14`,
   `entries` for the day before lists no such move, and says that she still needs the prerequisites.
7. **Should a note that runs over other rows be refused?** A ditto mark (`"`) typed by hand as the
   `notes` of two rows makes one quoted cell, as CSV has it. The second row, a win, is lost in silence.

## 2027-01-07, at 0fd54d2
A second review of the same code, which looked where the one above didn't. It found one minor bug, a
needless Check line, and no wrong entry. The two bugs above are still open, and weren't tried again.
Every case here uses example/rules.json and `--on 2027-03-13`, unless it says otherwise.

**Tried:**
- The rest of what `entries` and `placings` print, on 800 random rulebooks with 8,000 pupils, against a
  new model. Ties and merges were worked out from whole fields of scores. It agreed on about 200,000
  verdicts, 10,800 needs for wins and the levels and dates of 9,200 moves, and none was missing. Nor
  was any Check line. It didn't compare the reason for a refusal or a move, or a need for age.
- About 1,300 rules files, each with one value removed, misnamed, of the wrong type or out of range,
  and each example sheet cut short at every character. Nothing panicked, and no misnamed rule passed.
- Links, a slow pipe, a folder, swapped files, a file twice over, the CSV piped back in as wishes, a
  closed output, and the line number of a mistake that follows blank rows and a cell of two lines.
- The library, with moves out of order, listings that no sheet could give, and the years 1 and 9999.
- One pupil with 20,000 wins that all count and are carried along a link (0.4 s).

### Bug 3 (minor). An old result from below her starting level is flagged
Run `entries` with these pupils and results. She was four at that feis, but three on January 1.

    name,born,reel
    Aoife,2016-05-14,novice

    pupil,date,feis,dance,level,place,competed
    Aoife,2020-10-10,Harvest Feis,reel,beginner,,8

**Right:** no Check line. NOTES.md says that results below her starting level are "flagged only if a
link would have carried one to another dance as a win". This is no win, and the reel has no link. The
same row dated 2021 gets no line.

**It printed** `Check 2020-10-10 Harvest Feis, beginner reel: not counted, in no age group`. Her form
has the line too, and counts `1 to check`. Her entries are right.

It's the same if she starts in `championship` at `preliminary`, though NOTES.md says that her old grade
results then aren't flagged. A result below her starting level is also flagged if it's from after she
danced a championship that closed her grades. That line is useful, so there the fault may be NOTES.md's.

### For the owner
None of these breaks a written rule, but each could hurt, and none gets a Check line.

8. **Should a result below her starting level be flagged, if it's from after she danced that level?** She
   starts in novice reel, and dances it on 2026-10-10. Her novice win of 2027-02-06 is typed as
   `beginner`. It's taken for an old result, so the form enters her in novice, which she has won out of.
9. **Should a blank `place` be refused when `group_place` settles it?** A beginner is 1st of 7 in her own
   group, in a merge of ages with 8 dancers, so she was 1st or 2nd overall. Either is a win, and `place`
   3 is refused as impossible. But a blank is accepted as unplaced, and she stays a beginner.
10. **Should a form that's run again during the feis leave out a dance that she has danced?** She's
    entered in novice reel on 03-13 (ages 10 to 11), and wins it. With that result added, the form
    enters her in prizewinner reel on 03-14 (age 10), her second reel of the feis.
11. **Should two pupils' names that differ only in the apostrophe be refused?** With `Seán O'Neill` and
    `Seán O’Neill`, born on one day, his win goes to one and his wishes to the other. He's entered in
    beginner when he has to dance novice. Two such names for a feis are taken as one.
12. **Should she be told when a raised starting level carries an old win?** README.md warns of it. With
    a novice light jig win on 2026-10-10, writing `novice` with no date for her single jig takes her
    from beginner to prizewinner there.
13. **Should a placing with more `places` than `competed` be refused?** With the novice rule's numbers
    swapped, as `{ "places": 20, "competed": 2 }`, coming last of three is a win.
