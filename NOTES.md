# Notes

## Rules that must always hold
1. A placing moves my pupil up only when the required number actually competed.
2. A result in one dance never changes her level in another, unless a rule links them.
3. Every entry that I'm offered, or that's on a form, meets both the age and the level rules on its
   competition's own day.
4. She's offered a championship only when she has the wins in both soft and hard shoe, or I've said
   that she's already there.
5. Winning never leaves her with nothing to enter.
6. No result is counted twice, unless I list it again under other words for the feis or another date.
   If it's a win, I'm told when it has the same date, or the same feis and a date within 14 days. The
   order in which I list results makes no difference.
7. A dated move changes no entry or verdict before it takes effect. Once it has, she's never offered a
   lower level in that event.
8. On a form, she has at most one entry in a dance, and its competition takes her dance, her level and
   her age on its day. No grade is entered for a day after a championship on her form that closes the
   grades.
9. Dancing an entry unplaced closes nothing to her, unless I named its level, its number or the
   championship, and its line says what closes.
10. What I name is entered exactly, or its line says why not.
11. The day shown for an entry is the one that the syllabus gives its competition, in both outputs. If
    the syllabus gives no dates, the feis has one day and no entry shows it.
12. A form checks every result that can decide its entries, and never calls one that it counted "not
    counted".

## Other rules
### Results and levels
- A pupil who has to move up, but is too young for the next level, stays until she's old enough.
- One rulebook judges a pupil's whole history. After a rule change, give her current levels as her
  starting levels.
- Only placings, age and her teacher move her up. A rule such as "one year as a beginner" is applied
  by a dated move.
- A linked win counts only if that level was open to her in the other dance that day. It isn't passed
  along a second link, and a top grade win is never carried. But a result at a level that it opened
  counts as usual, and may be carried itself.
- Qualifying for the championship never forces her to enter it.
- If she outgrows a championship that has closed her grades, they stay closed, and she has nothing to
  enter.
- In a merge of levels, a win belongs to the level that she entered. A merge of both ages and levels has
  to be called one or the other.
- Someone born on February 29 turns a year older on March 1 in other years.
- Results from one day are printed in the order that they're listed.

### Moves
- After a dated move her earlier wins stand, so it never moves her down, and she goes on by wins and age.
- The report lists a compulsory move until she dances the new level, and the next one to come. Of several
  moves to one level, it names the earliest. On one date, wins come before age, and age before the teacher.
- No move is listed into an event's lowest level, into a level that she has outgrown by then, or in an
  event that she can't enter on the `--on` date.
- A move in the grades is still listed while an earlier one, into a championship that closes them, has
  yet to take effect.

### Check lines
- They go by the feis's last day, which is the syllabus's latest date, or else `--on`. Results from that
  day itself aren't counted, and get no line.
- She gets them only if she fits an age group on `--on` or on some date in the syllabus.
- `not counted` and `also won on` come first, together by date. Then come the wins on one day, and last
  the count of later results.
- `also won on` names the latest such win. Neither it nor `wins on one day` includes a carried win, so
  that and a win of her own both count with no line.
- A result that's `below the starting level` is taken for an old one and gets no line, unless a link
  would have carried it as a win, or a result of her own from an earlier day counted in that event, win
  or no win. Nor do her grade results get one if she starts in a championship that closes them.
- But either is flagged if she fitted no age group then. So is a grade result from after she closed the
  grades by dancing a championship, or once a dated move has taken effect in one that closes them.
- Once a dated move has taken effect, a result at a lower level is "already moved up from the level"
  and is flagged, whatever else closes it to her.

### The form
- The closest in age is the competition with the lowest `max_age` (blank is highest), then the highest
  `min_age` (blank is 0), and then the first in the syllabus. No day is preferred, even if she has to
  move up during the feis, so that her lowest level differs between the days.
- After `not entered` comes the first of these that applies:
  1. `closed to a championship dancer`, if she'd be entered but for her championship entry.
  2. Why she isn't offered the level. For a number that's its lowest level, and for a dance it's the
     highest that she has reached.
  3. `it would close the grades`, for a championship that no row names, even if she has outgrown them all.
  4. `wrong age for 212`, for a number.
  5. `no novice competition for age 10`. A wish for a dance that the syllabus doesn't have is no mistake.
- Reasons 2 to 5, and any age in them, go by the earliest day that holds what was wished for, or else by
  `--on`. If a later competition would have taken her then, the reason is what keeps her out on its own
  day, which may be `wrong age for 212`.
- The title and the age in her heading go by `--on`.
- With an empty syllabus, a pupil whose only row names nothing has her heading and no dances.
- The form's last line has no commas within its numbers.
- With `--csv`, names and numbers are written unchanged, even if they have control characters or a
  spreadsheet would take them for formulas.

### Files and output
- Names in the sheets match whatever their case, and so does the word "from". Two pupils can't share a
  name.
- Two feis names are the same if they differ only in case, accents, punctuation or spaces.
- A level cell that's exactly a level's name means that level, even if the name has "from" or a
  semicolon in it. A level that's listed twice for one competition counts once.
- An unknown column is refused. Nothing is printed until the files are right.
- A merged result is refused if more dancers are ahead of her, level with her or behind her in her own
  group than in the whole field. So a tie within her group goes in both `tied` and `group_tied`.
- Rules are refused if their age limits go down or leave a gap from one level to the next.
- A reader that stops early, such as `head`, ends the command with the usual 141.
