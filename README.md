# Step Dance Entry Levels

Works out which level an Irish dancer may enter in each dance. Give it birth dates, results and your
organization's rules, and it lists allowed entries, compulsory moves and the wins still needed. It's
a library in src/, with a small command.

    stet build -o tmp/stepdance
    tmp/stepdance entries example/rules.json example/pupils.csv example/results.csv --on 2027-03-17
    tmp/stepdance placings example/rules.json example/pupils.csv example/results.csv

`entries` prints this for each pupil ([all of it](example/entries.txt)):

    Niamh Kelly, age 13: U15
      reel          prizewinner
      light jig     prizewinner
      single jig    prizewinner
      slip jig      prizewinner  must move up to prizewinner now (wins)
      treble jig    novice       needs 1 win in novice for prizewinner
      hornpipe      prizewinner  needs 1 win in prizewinner to count for the championship
      championship  -            needs to win prizewinner in 1 hard shoe dance (treble jig, hornpipe)

A line that begins with "Check" is a result at a level that the pupil couldn't have entered, which
usually means that a level is mistyped or an earlier win is missing. `placings` says
[why each result did or didn't count](example/placings.txt).

It exits with 1 for a mistake in a file, 2 for a wrong command or a file that can't be read, and 3
if its output was lost. A reader that stops early, such as `head`, ends it with the usual 141.

## The files
**Pupils** is a CSV file in UTF-8, with the columns `name` and `born` (as 2016-05-14). A column that's
named after a dance, or `championship`, gives the level that she starts at. Use it when you don't
have all her old results, or have moved her up yourself. Blank means the lowest grade.

**Results** is another, in any order. Either file may also have a `notes` column.

| Column | What it holds |
|-|-|
| `pupil`, `date`, `feis` | Who danced, when and where |
| `dance`, `level` | A dance or `championship`, and the level that she entered |
| `place` | Blank if she wasn't placed. List those too when they're her first at a new level |
| `competed` | How many danced, not how many entered |
| `tied` | Optional. How many share her place, including her |
| `merged` | Optional. `ages` or `levels`, if several groups danced as one |
| `group_place`, `group_competed`, `group_tied` | For a merged competition, the same within her own group |

**Rules** is a JSON file. Start from [example/rules.json](example/rules.json), which is no real
organization's, and check it against your rulebook.

| Rule | What it says |
|-|-|
| `age_on` | When age is taken: `competition_day`, `january_1` or `last_december_31` (by year of birth) |
| `age_groups` | Each has a `name`, and maybe a `min_age` and a `max_age`, both included. Let them overlap to allow dancing up |
| `judging.ties` | Two who tie for 1st are both 1st (`highest_place`) or both 2nd (`lowest_place`) |
| `judging.merged_ages`, `judging.merged_levels` | Whether the place and the field are those of the `whole_field` or of her `own_group` |
| `dances` | Each has a `name` and a `shoe`, `soft` or `hard`. `"counts_for_championship": false` keeps it out of the prerequisites |
| `grades` | The levels of every dance, lowest first |
| `links` | Optional. A win in the dance `from` also counts in the dance `to` |
| `championship` | Optional. It has its own `levels`. A pupil first needs the top grade's wins in `soft_shoe` different soft shoe dances and `hard_shoe` hard shoe ones. With `closes_grades`, dancing it ends her grades |

| In a level | What it says |
|-|-|
| `name`, `min_age`, `max_age` | As for an age group. A pupil who outgrows a level moves up without a win |
| `placings` | What a win is. `{ "places": 2, "competed": 20 }` is a 1st or 2nd among at least 20. Any one in the list will do |
| `wins` | How many she needs, which is 1 if it's left out. From the next day she may dance the next level |
| `move_up` | When she has to: `at_once`, `next_year` (from January 1) or `optional`. The last level has none |
| `win_limit` | Optional. With this many wins she moves at once |

## The library
It reads no files and no clock. Build a `Career` from your own values, as here, or from CSV text with
`sheets.read_pupils` and `sheets.read_results`. One `Career` answers for any date.

```stet
import time { Date }
import /src/career { Career, Performance, Pupil }
import /src/placing { Outcome, Standing }
import /src/rulebook { Rulebook }

fn reel_levels(rules_json: [u8], on: Date) -> List<Text> {
  rules = Rulebook.parse(rules_json)
  pupil = Pupil { name: "Aoife", born: Date { year: 2016, month: 5, day: 14 } }
  second_of_eleven = Performance {
    date: Date { year: 2026, month: 10, day: 10 },
    feis: "Harvest Feis",
    competition: rules.competition("reel", "beginner"),
    outcome: Outcome { overall: Standing { place: 2, competed: 11 } },
  }

  aoife = Career.new(rules, pupil, [second_of_eleven])
  reel = rules.event("reel")
  aoife.allowed_levels(reel, on).map(level => rules.levels(reel)[level].name)
}
```

`Career` also has `age_groups`, `refusal` and `history`. `moves.compulsory` and `needs.remaining` give
the rest of the report.

## What's proved and what's tested
Proved, for any rules and results:
- A placing is a win exactly when its place and field meet one of the level's `placings`, under the
  rules for ties and merges.
- A pupil is offered a level above her starting one only if she has outgrown the level below, or
  danced it before that date, in that dance or a linked one, with the required number competing.
  Every win on her record comes from such a placing that was high enough.
- Recording a result changes what she may enter in no other dance, unless there's a link to it, or
  it's a championship that closes the grades.
- Her competition age is right. She's offered just the age groups that it fits, and a level only if
  it fits that level and some group.
- Unless you start her in the championship, she's offered it only after her own top grade win in each
  kind of shoe that the rules ask for.
- Wins never close every level of a dance. Only her age, or a championship that closes the grades,
  can leave her none.

Tested against a separate model, on random rules and careers:
- Exactly which levels are open. That includes how many wins and how many championship dances are
  needed, when a lower level closes, and which results were allowed.
- That the order of the results makes no difference.

The dates of moves and the wins needed for the next level are tested against the entries that follow
from them. The other needs, reading the files, refusing a repeated result and the wording of the
reports are tested by examples. A school of 500 pupils with 180,000 results takes about half a second.
