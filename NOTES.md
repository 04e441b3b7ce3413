# Notes

## Open questions
SPEC.md names no organization, so whatever organizations differ on goes in a rules file. These
points had to be decided for all of them:

- **Does a result count if the pupil wasn't allowed to enter that level?** Here it doesn't, and the
  teacher is told. Otherwise one mistyped level would move a pupil up for good.
- **What if a pupil has to move up, but is too young for the next level?** Here she stays where she
  is until she's old enough, since she'd otherwise have nothing to enter.
- **When does a win take effect?** Here it's the day after, since the entries for its own day were
  already made.

## Rules that must always hold
1. A placing moves my pupil up only when the required number actually competed.
2. A result in one dance never changes her level in another, unless a rule links them.
3. Every entry that I'm offered meets both the age and the level rules on the competition date.
4. She's offered a championship only when she has the wins in both soft and hard shoe, or I've said
   that she's already there.
5. Winning never leaves her with nothing to enter.
6. No result is counted twice, and the order in which I list results makes no difference.
