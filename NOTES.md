# Notes

## Open questions
- **Should the form show Check lines for a pupil who fits no age group?** They're to be "exactly as
  `entries` prints them", and `entries` prints none for her. So the form prints and counts none.
- **Does a championship "close her grades" if she has outgrown them all?** It's taken to, whenever the
  rules have `closes_grades` and hers aren't closed yet. So she's entered only if a row names it.

## Rules that must always hold
1. A placing moves my pupil up only when the required number actually competed.
2. A result in one dance never changes her level in another, unless a rule links them.
3. Every entry that I'm offered meets both the age and the level rules on the competition date.
4. She's offered a championship only when she has the wins in both soft and hard shoe, or I've said
   that she's already there.
5. Winning never leaves her with nothing to enter.
6. No result is counted twice, unless I list it again under other words for the feis, and then I'm
   told if it's a win. The order in which I list results makes no difference.
7. A dated move changes no entry or verdict before it takes effect.
8. Once it has, she's never offered a lower level in that event.
9. On a form, she has at most one entry in a dance. It's at a level that she's offered that day, in a
   competition that takes her dance, level and age.
10. Dancing an entry unplaced closes nothing to her, unless I named its level, its number or the
    championship, and its line says what closes.
11. What I name is entered exactly, or its line says why not.

## Other rules
- Entries for a date use only the results from before it, so a win takes effect the day after.
- A result doesn't count if she wasn't allowed to enter that level.
- A pupil who has to move up, but is too young for the next level, stays until she's old enough.
- One rulebook judges a pupil's whole history. After a rule change, give her current levels as her
  starting levels.
- Once she has danced a level, the ones below it are closed, whatever `move_up` says.
- Only placings, age and her teacher move her up. A rule such as "one year as a beginner" is applied
  by a dated move.
- Once a dated move has taken effect, a result at a lower level is "already moved up from the level"
  and is flagged, even if she's also too old for it, or it's closed to her for another reason.
- Of several moves to one level, the report names the earliest. On one date, wins come before age,
  and age before the teacher.
- A dated move to a level that she has outgrown by then isn't listed. She goes on from it by age.
- Results below her starting level don't count. They're flagged only if a link would have carried
  one to another dance as a win. Her old grade results aren't flagged if she starts in a championship
  that closes the grades, unless they're from after a dated move in the championship took effect.
- A linked win counts only if that level was open to her in the other dance that day. It isn't passed
  along a second link, and a top grade win is never carried. But a result at a level that it opened
  counts as usual, so one dance can matter to another through a chain of links, or through a
  championship that closes the grades.
- Qualifying for the championship never forces her to enter it.
- If she outgrows a championship that has closed her grades, they stay closed, and she has nothing to
  enter.
- In a merge of levels, a win belongs to the level that she entered.
- A merge of both ages and levels has to be called one or the other.
- Someone born on February 29 turns a year older on March 1 in other years.
- The report lists a compulsory move until she dances the new level, and the next one to come.
- A move in the grades is still listed while an earlier one, into a championship that closes them, has
  yet to take effect.
- No win is listed as needed at a level where no placing counts, or that she's too old to dance.
- Results from one day are printed in the order that they're listed.
- Names in the sheets match whatever their case. So does the word "from". Two pupils can't share a
  name.
- A level cell that's exactly a level's name means that level, even if the name has "from" or a
  semicolon in it.
- A result that repeats a pupil, date, feis, dance and level is refused, and so is one from before her
  birth, an unknown column or an unknown rule. Nothing is printed until the files are right.
- Two feis names are the same if they differ only in case, accents, punctuation or spaces.
- A merged result is refused if more dancers are ahead of her, level with her or behind her in her own
  group than in the whole field. So a tie within her group goes in both `tied` and `group_tied`.
- Rules are refused if their age limits go down or leave a gap from one level to the next.
- A blank `min_age` in a syllabus ranks as 0 does, so of two such competitions the first is chosen.
- A level that's listed twice for one competition counts once.
- A wish for a dance that the rules have and the syllabus doesn't is no mistake. Its line says that
  there's no competition.
- With an empty syllabus, a pupil whose only row names nothing has her heading and no dances.
- The form's last line has no commas within its numbers.
- With `--csv`, names and numbers are written unchanged, even if they have control characters or a
  spreadsheet would take them for formulas.
