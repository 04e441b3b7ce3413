# Notes

## Open questions
SPEC.md names no organization, so whatever organizations differ on goes in a rules file. These
points had to be decided for all of them:

- **Should a move that the teacher makes have a date?** Here a starting level applies to all of the
  pupil's listed results. So raising her single jig to novice also carries her earlier novice light
  jig wins into it, and can offer her prizewinner with no warning. A date would settle that, but the
  pupils file would need a place for it.
- **Does a result count if the pupil wasn't allowed to enter that level?** Here it doesn't, and the
  teacher is told. Otherwise one mistyped level would move a pupil up for good.
- **What if a pupil has to move up, but is too young for the next level?** Here she stays where she
  is until she's old enough, since she'd otherwise have nothing to enter.
- **When does a win take effect?** Here it's the day after, since the entries for its own day were
  already made.
- **What if she outgrows a championship that has closed her grades?** Here they stay closed, as
  `closes_grades` says, so she has nothing to enter. That goes against the aim of rule 5, but
  reopening them could offer entries that the organization forbids. It takes rules whose last
  championship level has a `max_age`.
- **Is a result a repeat if its feis is named in other words,** as "Brigid's Feis" and "St Brigid's
  Feis"? Here it counts twice, against rule 6, since she can dance two feiseanna in a day. Allowing
  one feis a day would stop that.
- **Is a tie in a merged field also one in her own group?** Here it's only so if `group_tied` says it
  is, since the other dancer may be from the other group. Under `lowest_place` and `own_group`, a
  forgotten `group_tied` can make a win. It could be required whenever `tied` is given.
- **Which rule judges a merge of both ages and levels?** Here the teacher has to call it one or the
  other.
- **May one dance matter to another with no link between the two?** Here it can, by making a later
  result count that's then carried along another link, or that closes the grades. The alternative
  is to count results that she wasn't allowed to enter.

## Rules that must always hold
1. A placing moves my pupil up only when the required number actually competed.
2. A result in one dance never changes her level in another, unless a rule links them.
3. Every entry that I'm offered meets both the age and the level rules on the competition date.
4. She's offered a championship only when she has the wins in both soft and hard shoe, or I've said
   that she's already there.
5. Winning never leaves her with nothing to enter.
6. No result is counted twice, and the order in which I list results makes no difference.

## Other rules
- Entries for a date use only the results from before it.
- One rulebook judges a pupil's whole history. After a rule change, give her current levels as her
  starting levels.
- Once she has danced a level, the ones below it are closed, whatever `move_up` says.
- Only placings and age move her up. A rule such as "one year as a beginner" is applied by raising her
  starting level.
- Results below her starting level don't count. They're flagged only if a link would have carried
  one to another dance as a win. Her old grade results aren't flagged if she starts in a championship
  that closes the grades.
- A linked win counts only if that level was open to her in the other dance that day. It isn't passed
  along a second link, and a top grade win is never carried. But a result at a level that it opened
  counts as usual, so one dance can matter to another through a chain of links.
- Qualifying for the championship never forces her to enter it.
- In a merge of levels, a win belongs to the level that she entered.
- Someone born on February 29 turns a year older on March 1 in other years.
- The report lists a compulsory move until she dances the new level, and the next one to come.
- No win is listed as needed at a level where no placing counts, or that she's too old to dance.
- Results from one day are printed in the order that they're listed.
- Names in the sheets match whatever their case. Two pupils can't share a name.
- A result that repeats a pupil, date, feis, dance and level is refused, and so is one from before her
  birth, an unknown column or an unknown rule. Nothing is printed until the files are right.
- Two feis names are the same if they differ only in case, accents, punctuation or spaces.
- A merged result is refused if more dancers are ahead of her, level with her or behind her in her own
  group than in the whole field. So a tie within her group goes in both `tied` and `group_tied`.
- Rules are refused if their age limits go down or leave a gap from one level to the next.
