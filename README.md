# Step Dance Entry Levels

Works out which level an Irish dancer may enter in each dance. Give it birth dates, results and your
organization's rules, and it lists allowed entries, compulsory moves and the wins still needed. It
also fills in an entry form from a feis's syllabus. It's a library in src/, with a small command.

    stet build -o tmp/stepdance
    tmp/stepdance entries example/rules.json example/pupils.csv example/results.csv --on 2027-03-17
    tmp/stepdance placings example/rules.json example/pupils.csv example/results.csv
    tmp/stepdance form example/rules.json example/pupils.csv example/results.csv \
      example/syllabus.csv example/wishes.csv --on 2027-03-17

`entries` prints this for each pupil ([all of it](example/entries.txt)):

    Niamh Kelly, age 13: U15
      reel          prizewinner
      light jig     prizewinner
      single jig    prizewinner
      slip jig      prizewinner  must move up to prizewinner now (wins)
      treble jig    novice       needs 1 win in novice for prizewinner
      hornpipe      prizewinner  needs 1 win in prizewinner to count for the championship
      championship  -            needs to win prizewinner in 1 hard shoe dance (treble jig, hornpipe)

Lines that begin with "Check" point to likely slips in the results, in this order:
- A result at a level that the pupil couldn't have entered, which usually means that a level is
  mistyped or an earlier win is missing. If it says that a win isn't carried to a linked dance, and
  the win was real, check her starting level in that dance too. One that's `below the starting level`
  is taken for an old result and gets no line, unless a link would have carried it as a win, or a
  result from an earlier day counted in the same dance, win or no win. The championship is a dance
  here, and a carried win isn't a result.
- Among those, by date, `also won on 2026-10-10` for a win that's 1 to 14 days after another of her
  own in that dance and level, at a feis of the same name. It names the latest. Both count, since it
  could have been a double feis, so remove one if it's the same result under two dates.
- `2 wins on one day` in one dance and level. Both count, since she can dance two feiseanna in a day,
  so remove one if it's the same result under another name for the feis. Carried wins aren't
  included: a win of her own and one that a link carries on the same day both count with no warning.
- `1 result dated after` the `--on` date, which may be a mistyped year. Results on the day itself
  aren't counted either, but get no line.

`placings` says [why each result did or didn't count](example/placings.txt).

It exits with 1 for a mistake in a file, 2 for a wrong command or a file that can't be read, and 3
if its output was lost. A reader that stops early, such as `head`, ends it with the usual 141.

## The entry form
`form` prints this for each pupil who has wishes ([all of it](example/form.txt)), and then her "Check"
lines. The last line counts the entries, the dances not entered and the "Check" lines.

    Aoife Byrne, age 10
      reel       212  novice
      light jig  222  novice, which closes beginner
      slip jig   -    not entered, not yet qualified for the level

With `--csv` it prints only the entries, as `pupil,born,number,dance,level`, and the counts go to
standard error. It doesn't say what an entry closes, so read the plain form first. If any row of the
syllabus gives a date, a last column, `date`, has the day of every entry.

It takes two more CSV files. Either may have a `notes` column, and "dance" includes the championship.

**The syllabus** has `number`, `dance` and `level`, and optionally `min_age`, `max_age` and `date`. A
number is text, such as `212A`, and can't be repeated. A merged competition has several levels between
semicolons. The ages are competition ages, both included, and blank means no limit. `--on` is the
feis's first day, so a blank date means that day. An earlier one is refused, and so is one that's more
than 14 days later.

**The wishes** have `pupil`, and optionally `number`, `dance` and `level`. A pupil has at most one row
for each dance, and one that names nothing.

| A row names | She's entered |
|-|-|
| A number | In that competition, at the lowest of its levels that she's offered |
| A dance and level | At that level |
| A dance | At the lowest level that she's offered, even if the feis only holds a higher one |
| Nothing | Likewise, in each of the syllabus's dances that her other rows don't name. Those where she's offered no level are skipped, unless that would leave her no line |

Without a number, her competition is one that takes her dance, level and age. It has the lowest
`max_age` (blank is highest), then the highest `min_age`, and then comes first.

`which closes` lists the lower levels that she's offered that day, which she gives up by dancing it.
For a championship it may say `the grades`, though her grade entries that day still stand. After
`not entered` comes the first of these that applies:
1. Why she isn't offered the level. For a number that's its lowest level, and for a dance it's the
   highest that she has reached.
2. `it would close the grades`, unless a row names the championship or its number.
3. `wrong age for 212`, for a number.
4. `no novice competition for age 10`.

**Over several days,** an entry after the first reads `novice on 2027-03-14`. The title and the age
in her heading go by `--on`.
- Her "Check" lines go by the feis's last day, which is the syllabus's latest date, or else `--on`. She
  gets them if she fits an age group on `--on` or on any date in the syllabus.
- Each competition is judged by her age and the levels that she's offered on its own day. A birthday,
  New Year, a dated move or a result from an earlier day can change those. Neither day is preferred.
- No grade is entered for a day after a championship on her form that closes the grades. Whenever a grade
  isn't entered, but would be without that entry, its line says `closed to a championship dancer`.
- A row that names nothing skips a dance if she's offered no level on any day that it's held.
- Any other reason after `not entered`, and any age in it, go by the earliest day that holds what was
  wished for, or else by `--on`. If a later competition would have taken her then, the reason is what
  keeps her out on its own day, which may be `wrong age for 212`.

## The files
**Pupils** is a CSV file in UTF-8, with the columns `name` and `born` (as 2016-05-14). A column that's
named after a dance, or `championship`, gives the level that she starts at. Use it when you don't
have all her old results. Blank means the lowest grade. A starting level applies to all of her listed
results, so raising it can carry old wins along a link, and move her further than you meant.

When you move her up yourself, give the move a date, as in `novice from 2027-01-01`. Put several
between semicolons, as in `novice; prizewinner from 2027-06-01`. Only the first may lack a date, and
that's her starting level. The levels and the dates both have to rise.
- A move takes effect on its date, or on the first later day that she's old enough for its level.
  Until then it's only listed, as `must move up to novice from 2027-01-01 (teacher)`.
- From that day the levels below it are closed, and she goes on by wins and age. Her earlier wins
  stand, so it never moves her down.
- In the championship she then needs no prerequisites, and `closes_grades` closes her grades.
- No move is listed into an event's lowest level, or in an event that she can't enter on the `--on`
  date.

**Results** is another, in any order. Either file may also have a `notes` column.

| Column | What it holds |
|-|-|
| `pupil`, `date`, `feis` | Who danced, when and where |
| `dance`, `level` | A dance or `championship`, and the level that she entered |
| `place` | Blank if she wasn't placed. List those too when they're her first at a new level |
| `competed` | How many danced, not how many entered |
| `tied` | Optional. How many share her place, including her |
| `merged` | Optional. `ages` or `levels`, if several groups danced as one |
| `group_place`, `group_competed`, `group_tied` | For a merged competition, the same within her own group |

If ties go by `lowest_place`, and that kind of merge by `own_group`, a merged result with `tied` above
1 is refused without `group_tied`. Write 1 if she tied with another group. Otherwise a blank means 1.

**Rules** is a JSON file. Start from [example/rules.json](example/rules.json), which is no real
organization's, and check it against your rulebook.

| Rule | What it says |
|-|-|
| `age_on` | When age is taken: `competition_day`, `january_1` or `last_december_31` (by year of birth) |
| `age_groups` | Each has a `name`, and maybe a `min_age` and a `max_age`, both included. Let them overlap to allow dancing up |
| `judging.ties` | Two who tie for 1st are both 1st (`highest_place`) or both 2nd (`lowest_place`) |
| `judging.merged_ages`, `judging.merged_levels` | Whether the place and the field are those of the `whole_field` or of her `own_group` |
| `dances` | Each has a `name` and a `shoe`, `soft` or `hard`. `"counts_for_championship": false` keeps it out of the prerequisites |
| `grades` | The levels of every dance, lowest first |
| `links` | Optional. A win in the dance `from` also counts in the dance `to` |
| `championship` | Optional. It has its own `levels`. A pupil first needs the top grade's wins in `soft_shoe` different soft shoe dances and `hard_shoe` hard shoe ones. With `closes_grades`, dancing it ends her grades |

| In a level | What it says |
|-|-|
| `name`, `min_age`, `max_age` | As for an age group. A pupil who outgrows a level moves up without a win |
| `placings` | What a win is. `{ "places": 2, "competed": 20 }` is a 1st or 2nd among at least 20. Any one in the list will do |
| `wins` | How many she needs, which is 1 if it's left out. From the next day she may dance the next level |
| `move_up` | When she has to: `at_once`, `next_year` (from January 1) or `optional`. The last level has none |
| `win_limit` | Optional. With this many wins she moves at once |

## The library
It reads no files and no clock. Build a `Career` from your own values, as here, or from CSV text with
`sheets.read_pupils` and `sheets.read_results`. One `Career` answers for any date.

```stet
import time { Date }
import /src/career { Career, Performance, Pupil }
import /src/placing { Outcome, Standing }
import /src/rulebook { Rulebook }

fn reel_levels(rules_json: [u8], on: Date) -> List<Text> {
  rules = Rulebook.parse(rules_json)
  pupil = Pupil { name: "Aoife", born: Date { year: 2016, month: 5, day: 14 } }
  second_of_eleven = Performance {
    date: Date { year: 2026, month: 10, day: 10 },
    feis: "Harvest Feis",
    competition: rules.competition("reel", "beginner"),
    outcome: Outcome { overall: Standing { place: 2, competed: 11 } },
  }

  aoife = Career.new(rules, pupil, [second_of_eleven])
  reel = rules.event("reel")
  aoife.allowed_levels(reel, on).map(level => rules.levels(reel)[level].name)
}
```

`Career` also has `age_groups`, `refusal` and `history`. `checks.for_feis`,
`moves.compulsory` and `needs.remaining` give the rest of the report. A `Pupil` may have `starts`, and
`moves` such as `DatedMove { to: rules.competition("reel", "novice"), from: date }`.

`form.choices(career, listings, wishes, first_day)` gives her form, as a `Choice` for each line: an
`Entry` with its listing, its level and what it closes, or the `Obstacle` that kept her out. Build the
`Listing`s and `Wishes` yourself, as in `Wishes { named: [:dance(reel)], wants_rest: true }`, or with
`sheets.read_syllabus` and `sheets.read_wishes`. `form.sections` does a whole school. A `Listing` may
have a `date`, and `entry.listing.held_on(first_day)` is an entry's day. Only `read_syllabus` refuses
a date before the first day, or more than 14 days after it.

## What's proved and what's tested
The proofs are about the library, for any rules and results. They start from the values that
`Career.new` is given, and end at its entries, age groups, verdicts, needs and choices for a form.
Most are stated in [src/promises.stet](src/promises.stet), or on `Career.new` and `form.choices`.
They don't cover reading your files or printing the answers, and they don't rule out a crash.

**Which results count**
- A placing is a win exactly when its place and field meet one of the level's `placings`, under the
  rules for ties and merges, and she was allowed to enter. Its verdict says the same.
- Each win counts exactly once in its own dance, and at most once in each dance that it's linked to.
- A list of results is refused exactly when it repeats a date, feis, dance and level, or has one from
  before her birth. Telling that two spellings name one feis is only tested. A win counts twice if you
  list it again under other words for the feis or under another date, and its "Check" line is only
  tested. There's no line if both differ, or if the dates are more than 14 days apart.
- Her entries for a date don't depend on the order of her results, or on any from that date on. On a
  form, that date is each competition's own day. So a result from during the feis counts for its later
  days.

**What she's offered**
- Her competition age is right. She's offered just the age groups that it fits, and a level only if
  it fits that level and some group.
- She's offered a level above the one that you've started her at or moved her to only if she has
  outgrown the level below, or has as many separate wins there as it asks for. Each is from before
  that date, in that dance or a linked one, with the required number competing.
- If she may enter a level, has its wins and is old enough for the next, she's offered the next.
- She's never offered a level below her starting one, or below one that she was allowed to enter and
  has danced. Once she's old enough for the next, she isn't offered one that `move_up` or `win_limit`
  has put her out of.
- Unless you start her in the championship or have moved her there, she's offered it only after she
  has won the top grade in as many different dances of each shoe as the rules ask for, with all of its
  wins in each, and none by a link.
- Wins never close every level of a dance. Only her age, or a championship that closes the grades,
  can leave her none. Once she's offered the championship, only her age can take it away. If she
  outgrows one that has closed her grades, she has nothing to enter.
- She's never told to win a level where no placing counts, or that she's too old to dance. That she's
  told of every win that she needs is only tested.

**Your dated moves**
- Until a move takes effect, it changes none of her entries, nor whether a result is a win, no win or
  not counted, nor where a win is carried. That the reasons given and her needs also stay the same is
  only tested.
- Once it has, she's never offered a lower level in that event. She's offered its level or a higher
  one, unless she's the wrong age for the event or her grades are closed.
- Once a move into a championship that closes the grades has taken effect, she's offered no grade.

**One dance and another**
- Add, change or remove results anywhere in her history, and her entries in a dance stay the same,
  unless those results are in that dance or one with a chain of links to it. A chain matters because
  a carried win can make a later result count, which is then carried itself.
- That proof stops at her first championship result, if the rules have `closes_grades`. From then on
  any dance can matter, by deciding whether she was allowed to dance that championship.

**Her form**
- She has at most one entry in a dance. It's at a level that she's offered on its competition's day,
  and that competition takes her dance, her level and her age on that day.
- If the rules have `closes_grades`, none of her entries is on a day after her championship entry.
- If she dances one entry unplaced, and has no later results, then on every later day it has closed
  to her just what the entry says. That's nothing, unless you named its level, its number or the
  championship. Dancing a whole form at once is only tested.
- What you name is entered exactly, if some competition for it takes her on its own day. If you name
  no level, she's entered only at the lowest that she's offered that day in that dance or number.
  But a grade is left out if it's on a day after a championship entry that closes the grades, even if
  she could have danced the championship later.
- If a grade's line isn't an entry, though some competition would take her but for her championship
  entry, it says `closed to a championship dancer`. That's so whether or not you named the grade.
- Otherwise, if what you name isn't entered, the reason is true of one of the feis's days, but it may
  not be what kept her out on another. Which day's reason is given, and why she isn't offered a level,
  are only tested.
- A row that names nothing gives her a line for each of the syllabus's dances where she's offered a
  level on a day that it's held. That she's then entered wherever she can be is only tested. Without
  such a row, she has no line for a dance that you didn't name.

**Only tested.** On random rules and careers:
- Exactly which levels are open, against a separate model. Beyond the proofs, that covers that a link
  does carry a win, that outgrowing a level opens the next, that the championship opens once she has
  its prerequisites, and just when a lower level or the grades close.
- The dances and wins needed for the championship, against the same model.
- The dates of moves and the wins needed for the next level, against the entries that follow.
- That the order of the results changes no move or need.
- That raising her starting level in one dance changes no other event without a "Check" line.
- That when a dated move takes effect, she keeps her entries at its level and above.
- Which results that don't count have a "Check" line, and the lines for several wins on one day, for a
  win that's repeated within 14 days and for results dated after the competition.
- Her whole form, on random syllabuses and wishes, against a model. That covers which of several
  competitions is chosen, which dances are skipped and which reason comes first. Where a syllabus has
  several days, the model covers her entries, and the other lines are tested by examples.
- That both outputs show each entry on its competition's day, and that a syllabus with no dates gives
  the choices of a one-day feis.
- That a one-day form has the same "Check" lines as her entries. A longer one flags every result that
  `entries` would on each entry's day, and is the same without those that it says are dated too late.

Reading a result's places, ties and fields is tested on generated values, and refusing a merged
result that can't have happened, or that lacks `group_tied`, is tested on every field of up to five.
That levels and dates have to rise is tested on every order of up to three, and the limits on a
syllabus's dates on generated days. The rest of reading the files, the other needs, the reason given
for a refusal or a move, the wording of the reports and the exit codes are tested by examples. A school
of 500 pupils with 180,000 results takes about half a second.

**Checked at run time.** Rules that make no sense are refused as they're read. `Career.new`,
`refusal` and `allowed_levels` panic if they're given the number of an event or a level that the
rules don't have. Building a `Pupil` panics if her levels and dates in an event don't rise together.
`form.choices` panics if a wish names an event or a level that the rules don't have. Building
`Wishes` panics if they name an event twice, and a `Listing` if it has no level or its ages cross.
