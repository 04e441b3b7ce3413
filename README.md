# Step Dance Entry Levels

This program tells an Irish dance teacher which level each pupil may enter at a *feis*, which is a
dance festival with many competitions. You give it birth dates, results and your organization's rules.
It lists what each pupil may enter, when she has to move up and which wins she still needs, and it can
fill in your entry form. It's a library with a small command.

A *grade* is a level in one dance, such as beginner or novice. A pupil moves through the grades of each
dance separately, and wins in the top grade qualify her for the championship, which has levels of its
own. An *event* is anything that she has a level in, so it's a dance or the championship.

## Finding what each pupil may enter
You keep two spreadsheets, saved as CSV. [example/pupils.csv](example/pupils.csv) has each pupil's birth
date and the levels that she starts at. A blank dance means the lowest grade.

    name,born,reel,light jig,single jig,slip jig,treble jig,hornpipe,championship
    Aoife Byrne,2016-05-14,,,,,,,
    Niamh Kelly,2013-09-02,prizewinner,prizewinner,prizewinner,novice,novice,prizewinner,
    Seán O'Neill,2011-01-20,,,,,,,preliminary

[example/results.csv](example/results.csv) has a row for each result, and begins like this:

    pupil,date,feis,dance,level,place,competed,tied,merged,group_place,group_competed
    Aoife Byrne,2026-10-10,Harvest Feis,reel,beginner,2,11,,,,
    Aoife Byrne,2026-10-10,Harvest Feis,hornpipe,beginner,1,4,,,,
    Aoife Byrne,2027-02-06,St Brigid's Feis,light jig,beginner,3,8,2,,,
    Aoife Byrne,2027-02-06,St Brigid's Feis,slip jig,novice,1,6,,,,

From the top of this project, build the command and ask about the day of a feis:

    stet build -o tmp/stepdance
    tmp/stepdance entries example/rules.json example/pupils.csv example/results.csv --on 2027-03-17

[The answer](example/entries.txt) begins with Aoife:

    Entries for 2027-03-17

    Aoife Byrne, age 10: U12
      reel          novice              must move up to novice now (wins)
                                        needs 1 win in novice for prizewinner
      light jig     beginner or novice  must move up to novice from 2028-01-01 (wins)
                                        needs 1 win in novice for prizewinner
      single jig    beginner or novice  must move up to novice from 2028-01-01 (wins)
                                        needs 1 win in novice for prizewinner
      slip jig      beginner            must move up to novice from 2029-01-01 (age)
                                        needs 1 win in beginner for novice
      treble jig    beginner            must move up to novice from 2029-01-01 (age)
                                        needs 1 win in beginner for novice
      hornpipe      beginner            must move up to novice from 2029-01-01 (age)
                                        needs 1 win in beginner for novice
      championship  -                   needs to win prizewinner in 1 soft shoe dance (reel, slip jig)
                                        needs to win prizewinner in 1 hard shoe dance (treble jig, hornpipe)
      Check 2027-02-06 St Brigid's Feis, novice slip jig: not counted, not yet qualified for the level

A line that begins with "Check" points to [a likely slip](#check-lines) in your results. Here a novice
slip jig is listed for a beginner. To see [why each result did or didn't count](example/placings.txt), run:

    tmp/stepdance placings example/rules.json example/pupils.csv example/results.csv

## Filling in an entry form
A form needs two more spreadsheets. [The syllabus](example/syllabus.csv) lists the feis's competitions,
and [the wishes](example/wishes.csv) say what you want each pupil to dance.

    tmp/stepdance form example/rules.json example/pupils.csv example/results.csv \
      example/syllabus.csv example/wishes.csv --on 2027-03-17

It prints each entry's number and level, for every pupil who has wishes:

    Form for 2027-03-17

    Aoife Byrne, age 10
      reel       212  novice
      light jig  222  novice, which closes beginner
      slip jig   -    not entered, not yet qualified for the level
      Check 2027-02-06 St Brigid's Feis, novice slip jig: not counted, not yet qualified for the level

    Niamh Kelly, age 13
      reel       313  prizewinner
      light jig  323  prizewinner
      slip jig   240  prizewinner

    Seán O'Neill, age 15
      championship  900  preliminary

    6 entered, 1 not entered, 1 to check

`which closes` lists the lower levels that she's offered that day, and gives up by dancing the entry.
For a championship it may say `the grades`, though her grade entries on that day still stand.

If the feis lasts several days, `--on` is the first, and a later entry reads `novice on 2027-03-18`. Each
competition is judged by her age and levels on its own day.

With `--csv` it prints only the entries, as `pupil,born,number,dance,level`, and the counts go to
standard error. If any row of the syllabus gives a date, a last column, `date`, has the day of every
entry. The CSV doesn't say what an entry closes, so read the plain form first.

## Limits that could mislead you
- If a championship is held on several days, the order of the syllabus's rows can decide whether she
  loses a grade to it. Name the later one's number to keep her grades until then.
- A form doesn't foresee a win at its own feis. If you run it again during the feis, it can enter her
  in a dance that she has already danced.
- A ditto mark (`"`) in `notes` can hide a result, since CSV reads on to the next quotation mark.
- A blank `place` means that she was unplaced in the whole field, whatever `group_place` says.
- A rule with `places` and `competed` swapped is accepted.
- Names that differ only in the apostrophe, such as O'Neill and O’Neill, are two pupils.
- A dated move into the championship isn't listed beforehand, and a move's mistyped year gets no
  Check line.
- Raising a starting level can carry old wins along a link, and move her further than you meant. Use
  a dated move instead.
- A win that's listed again under both another feis name and another date, or over 14 days away, counts
  twice with no Check line.

## The files
The spreadsheets are CSV files in UTF-8, and each may also have a `notes` column. The command exits
with 1 for a mistake in a file, 2 for a wrong command or a file that can't be read, and 3 if its output
was lost.

**Pupils** has the columns `name` and `born` (as 2016-05-14). A column that's named after an event
gives the level that she starts at, which applies to all of her listed results. Use it when you don't
have all her old ones.

When you move her up yourself, write a *dated move*, as in `novice from 2027-01-01`. Put several
between semicolons, as in `novice; prizewinner from 2027-06-01`. Only the first may lack a date, and
that's her starting level. The levels and the dates both have to rise. A move takes effect on its date,
or on the first later day that she's old enough, and closes the levels below it.

**Results** can be in any order.

| Column | What it holds |
|-|-|
| `pupil`, `date`, `feis` | Who danced, when and where |
| `dance`, `level` | A dance or `championship`, and the level that she entered |
| `place` | Blank if she wasn't placed. List those too when they're her first at a new level |
| `competed` | How many danced, not how many entered |
| `tied` | Optional. How many share her place, including her |
| `merged` | Optional. `ages` or `levels`, if several groups danced as one |
| `group_place`, `group_competed`, `group_tied` | For a merged competition, the same within her own group |

If ties go by `lowest_place`, and that kind of merge by `own_group`, a merged result with `tied` above
1 is refused without `group_tied`. Write 1 if she tied with another group. Otherwise a blank means 1.

**Rules** is a JSON file. Start from [example/rules.json](example/rules.json), which is no real
organization's, and check it against your rulebook.

| Rule | What it says |
|-|-|
| `age_on` | When age is taken: `competition_day`, `january_1` or `last_december_31` (by year of birth) |
| `age_groups` | Each has a `name`, and maybe a `min_age` and a `max_age`, both included. Let them overlap to allow dancing up |
| `judging.ties` | Two who tie for 1st are both 1st (`highest_place`) or both 2nd (`lowest_place`) |
| `judging.merged_ages`, `judging.merged_levels` | Whether the place and the field are those of the `whole_field` or of her `own_group` |
| `dances` | Each has a `name` and a `shoe`, `soft` or `hard`. `"counts_for_championship": false` keeps it out of the prerequisites |
| `grades` | The levels of every dance, lowest first |
| `links` | Optional. A win in the dance `from` also counts in the dance `to` |
| `championship` | Optional. It has its own `levels`. A pupil first needs the top grade's wins in `soft_shoe` different soft shoe dances and `hard_shoe` hard shoe ones. With `closes_grades`, dancing it ends her grades |

| In a level | What it says |
|-|-|
| `name`, `min_age`, `max_age` | As for an age group. A pupil who outgrows a level moves up without a win |
| `placings` | What a win is. `{ "places": 2, "competed": 20 }` is a 1st or 2nd among at least 20. Any one in the list will do |
| `wins` | How many she needs, which is 1 if it's left out. From the next day she may dance the next level |
| `move_up` | When she has to: `at_once`, `next_year` (from January 1) or `optional`. The last level has none |
| `win_limit` | Optional. With this many wins she moves at once |

**The syllabus** has `number`, `dance` and `level`, and optionally `min_age`, `max_age` and `date`. A
number is text, such as `212A`, and can't be repeated. A merged competition has several levels between
semicolons. The ages are competition ages, both included, and blank means no limit. A blank date means
the `--on` date. An earlier one is refused, and so is one that's more than 14 days later.

**The wishes** have `pupil`, and optionally `number`, `dance` and `level`. A pupil has at most one row
for each event, and one that names nothing. In both of these files, `dance` may be `championship`.

| A row names | She's entered |
|-|-|
| A number | In that competition, at the lowest of its levels that she's offered |
| A dance and level | At that level |
| A dance | At the lowest level that she's offered, even if the feis only holds a higher one |
| Nothing | Likewise, in each of the syllabus's dances that her other rows don't name. Those where she's offered no level are skipped, unless that would leave her no line |

Without a number, she gets the closest in age of the competitions that take her. A championship that
would close her grades is entered only if a row names it or its number.

## Check lines
| The line says | What to look for |
|-|-|
| `not counted`, and a reason | She couldn't have entered that level. It may be mistyped, or an earlier win may be missing. If a real win `isn't carried` to a linked dance, check her starting level there too |
| `also won on 2026-10-10` | She won that dance and level 1 to 14 days earlier, at a feis of the same name. Both count, so remove one if it's one result under two dates |
| `2 wins on one day` | Both count, so remove one if it's one result under two names for the feis |
| `1 result dated after` | It's later than the feis's last day, so its year may be mistyped |

## The library
It reads no files and no clock. Build a `Career` from your own values, as here, or from CSV text with
`sheets.read_pupils` and `sheets.read_results`. One `Career` answers for any date.

```stet
import time { Date }
import /src/career { Career, Performance, Pupil }
import /src/placing { Outcome, Standing }
import /src/rulebook { Rulebook }

fn reel_levels(rules_json: [u8], on: Date) -> List<Text> {
  rules = Rulebook.parse(rules_json)
  pupil = Pupil { name: "Aoife", born: Date { year: 2016, month: 5, day: 14 } }
  second_of_eleven = Performance {
    date: Date { year: 2026, month: 10, day: 10 },
    feis: "Harvest Feis",
    competition: rules.competition("reel", "beginner"),
    outcome: Outcome { overall: Standing { place: 2, competed: 11 } },
  }

  aoife = Career.new(rules, pupil, [second_of_eleven])
  reel = rules.event("reel")
  aoife.allowed_levels(reel, on).map(level => rules.levels(reel)[level].name)
}
```

`Career` also has `age_groups`, `refusal` and `history`. `moves.compulsory`, `needs.remaining` and
`checks.for_feis` give the rest of the report. A `Pupil` may have `starts` and dated `moves`.

`form.choices(career, listings, wishes, first_day)` gives a `Choice` for each line of her form, with an
`Entry` or the `Obstacle` that kept her out. `form.sections` does a whole school, with its checks. Build
the `Listing`s and `Wishes` yourself, or with `sheets.read_syllabus` and `sheets.read_wishes`. Only
`read_syllabus` limits their dates.

## What's proved and what's tested
The proofs are about the library, and hold for any rules and results. They don't cover reading your
files or printing the answers, and they don't rule out a crash. Their exact words are in
[src/promises.stet](src/promises.stet), and on `Career.new`, `needs.remaining` and `form.choices`.

**This is proved of her results and levels.**
- A placing is a win exactly when she was allowed to enter, and its place and field meet the level's
  rule, under the rules for ties and merges. Each listed win counts once in its own dance, and at most
  once in each linked one.
- Results are refused exactly when one is from before her birth, or repeats a date, feis, dance and
  level. Telling that two spellings name one feis is only tested.
- What she's offered on a date doesn't depend on the order of her results, or on any from that date on.
- Her competition age is right, and she's offered a level only if that age fits it and some age group.
- She's offered a level above the one that you gave her only if she has outgrown the level below, or
  has its wins, with the required number competing. If she may enter a level, has its wins and is old
  enough for the next, she's offered the next.
- She's never offered a level below her starting one, or below one that she was allowed to enter and
  has danced. Once she's old enough for the next, she isn't offered one that her wins have put her out of.
- Unless you put her in the championship, she's offered it only after she has won the top grade in
  enough different dances of each shoe, with no win by a link.
- Only her age, or a championship that closes the grades, can leave her no level in a dance. Once she's
  offered the championship, only her age can take it away.
- A dated move changes nothing that she's offered, and no win, until it takes effect. Then she's offered
  no lower level in that event, and no grade if it's into a championship that closes them. She's offered
  its level or a higher one, unless she's the wrong age for the event or her grades are closed.
- Her levels in a dance depend only on the results in it, and in dances with a chain of links to it. If
  the rules have `closes_grades`, that's proved only up to her first championship result.
- She's never told to win a level where no placing counts, or that she's too old to dance.

**This is proved of her form.**
- She has at most one entry in an event. On its own day she's offered its level, and its competition
  takes her dance, level and age. If the rules have `closes_grades`, no entry is on a day after her
  championship entry.
- If she dances one entry unplaced, and has no later results, it closes just what it says. That's
  nothing, unless you named its level, its number or the championship.
- What you name is entered exactly, if some competition for it takes her. If you name no level, it's
  at the lowest that she's offered in that dance or number. The exception is a grade that's lost to her
  championship entry, and then its line says `closed to a championship dancer`, named or not.
- Any other reason for not entering what you name is true on one of the feis's days. Which day's
  reason is given, and why she isn't offered a level, are only tested.
- A row that names nothing gives her a line for each event where she's offered a level on a day that
  it's held. Without such a row, she has no line that you didn't name.

**The rest is only tested.**
- Random rules and careers are compared with a separate model, for exactly which levels are open,
  what she needs for the championship and which competitions go on her form. That covers that a link
  does carry a win, that age does move her up, and that the championship does open.
- They also test the Check lines, the dates of moves, the wins that she still needs, the day that's
  shown for each entry, and what dancing a whole form closes.
- Reading places, ties, merges, dated moves and a syllabus's dates is tested on generated values. The
  rest of reading the files, the reasons for a refusal or a move, the wording and the exit codes are
  tested by examples. A school of 500 pupils with 180,000 results takes under half a second.

**Some things are checked as it runs.** Rules that contradict themselves, or have an unknown name, are
refused as they're read. The library panics if it's given an event or a level that the rules don't have,
a `Pupil` whose levels and dates don't rise together, `Wishes` that name an event twice, or a `Listing`
with no level or with ages that cross.

## For the next programmer
[NOTES.md](NOTES.md) has the rules that must always hold, and the fine print that this page leaves out.
A change has to pass `stet prove --thorough` and `stet test --thorough --scripts`.

In src/, `rulebook` and `sheets` read the files, and `career` judges one pupil's results. `moves`,
`needs`, `checks` and `form` work from that, and `report` words their answers. A module's tests are beside
it, the command's are in src/command/, and those on random careers are in src/random/. The model there
and the spec functions repeat the code on purpose, so never merge them with what they check.
