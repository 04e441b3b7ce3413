# Notes

## Open questions
None.

## Rules that must always hold
1. A placing moves my pupil up only when the required number actually competed.
2. A result in one dance never changes her level in another, unless a rule links them.
3. Every entry that I'm offered meets both the age and the level rules on the competition date.
4. She's offered a championship only when she has the wins in both soft and hard shoe, or I've said
   that she's already there.
5. Winning never leaves her with nothing to enter.
6. No result is counted twice, unless I list it again under other words for the feis or another date.
   If it's a win, I'm told when it has the same date, or the same feis and a date within 14 days. The
   order in which I list results makes no difference.
7. A dated move changes no entry or verdict before it takes effect.
8. Once it has, she's never offered a lower level in that event.
9. On a form, she has at most one entry in a dance. It's at a level that she's offered on its
   competition's own day, and that competition takes her dance, her level and her age on that day. No
   grade is entered for a day after a championship on her form that closes the grades.
10. Dancing an entry unplaced closes nothing to her, unless I named its level, its number or the
    championship, and its line says what closes.
11. What I name is entered exactly, or its line says why not.
12. The day shown for an entry is the one that the syllabus gives its competition, in both outputs.
13. A syllabus that gives no dates has exactly the form of a one-day feis, with no day on any entry.
14. A form checks every result that can decide its entries, and never calls one that it counted "not
    counted".

## Other rules
- Entries for a date use only the results from before it, so a win takes effect the day after.
- A result doesn't count if she wasn't allowed to enter that level.
- A pupil who has to move up, but is too young for the next level, stays until she's old enough.
- One rulebook judges a pupil's whole history. After a rule change, give her current levels as her
  starting levels.
- Once she has danced a level, the ones below it are closed, whatever `move_up` says.
- Only placings, age and her teacher move her up. A rule such as "one year as a beginner" is applied
  by a dated move.
- Once a dated move has taken effect, a result at a lower level is "already moved up from the level"
  and is flagged, even if she's also too old for it, or it's closed to her for another reason.
- Of several moves to one level, the report names the earliest. On one date, wins come before age,
  and age before the teacher.
- A dated move to a level that she has outgrown by then isn't listed. She goes on from it by age.
- Results below her starting level don't count. README.md says when "below the starting level" is
  flagged.
- A result from when she fitted no age group, or from after she danced a championship that closed her
  grades, is flagged even if it's below her starting level.
- If she starts in a championship that closes the grades, her grade results aren't flagged, unless she
  fitted no age group then or a dated move in the championship had taken effect.
- A linked win counts only if that level was open to her in the other dance that day. It isn't passed
  along a second link, and a top grade win is never carried. But a result at a level that it opened
  counts as usual, so one dance can matter to another through a chain of links, or through a
  championship that closes the grades.
- Qualifying for the championship never forces her to enter it.
- If she outgrows a championship that has closed her grades, they stay closed, and she has nothing to
  enter.
- In a merge of levels, a win belongs to the level that she entered.
- A merge of both ages and levels has to be called one or the other.
- Someone born on February 29 turns a year older on March 1 in other years.
- The report lists a compulsory move until she dances the new level, and the next one to come.
- A move in the grades is still listed while an earlier one, into a championship that closes them, has
  yet to take effect.
- No win is listed as needed at a level where no placing counts, or that she's too old to dance.
- Results from one day are printed in the order that they're listed.
- Names in the sheets match whatever their case. So does the word "from". Two pupils can't share a
  name, but names that differ only in the kind of apostrophe are different.
- A level cell that's exactly a level's name means that level, even if the name has "from" or a
  semicolon in it.
- A result that repeats a pupil, date, feis, dance and level is refused, and so is one from before her
  birth, an unknown column or an unknown rule. Nothing is printed until the files are right.
- Two feis names are the same if they differ only in case, accents, punctuation or spaces.
- A merged result is refused if more dancers are ahead of her, level with her or behind her in her own
  group than in the whole field. So a tie within her group goes in both `tied` and `group_tied`.
- A blank `place` means unplaced in the whole field, even if `group_place` shows that she was placed.
- A cell that begins with a quotation mark runs to the next one, even over other rows, so a ditto mark
  in `notes` can hide a result.
- Rules are refused if their age limits go down or leave a gap from one level to the next.
- A rule's placing may have more `places` than `competed`.
- A blank `min_age` in a syllabus ranks as 0 does, so of two such competitions the first is chosen.
- A level that's listed twice for one competition counts once.
- A wish for a dance that the rules have and the syllabus doesn't is no mistake. Its line says that
  there's no competition.
- With an empty syllabus, a pupil whose only row names nothing has her heading and no dances.
- A championship closes her grades even if she has outgrown them all, so it still has to be named.
- A named championship that closes her grades is entered even if that costs her a later day's grade
  that was named too. If it's held on several days, the day isn't chosen to save her grades.
- If she has to move up during the feis, each level may be the lowest that she's offered on its day.
  The age limits and then the syllabus's order decide, unless a row names the level or the number.
- A form that's run again during the feis may enter her on a later day in a dance that she has danced.
- A form doesn't foresee a win at the feis itself, though a link could carry it to a later day's dance
  and move her up there. Once the win is in the results, it counts for the later days.
- The form's last line has no commas within its numbers.
- With `--csv`, names and numbers are written unchanged, even if they have control characters or a
  spreadsheet would take them for formulas.
