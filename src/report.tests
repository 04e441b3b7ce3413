import ./helpers { career_of, checks_in, date, example_rules, rules_with }
import ./ladder
import ./sheets

// One pupil's entries, with a single space between columns.
fn entry_lines(career: Career, on: Str) -> List<Text> {
  entries([career], date(on)).lines().map(line => line.words().list().join(" "))
}

fn checks_on(career: Career, on: Str) -> List<Text> { checks_in(entries([career], date(on))) }

test "all of her age groups are named when they overlap" {
  career = career_of(rules_with(`"U12", "min_age": 10`, `"U12", "min_age": 8`), "2017-05-01")
  expect entry_lines(career, "2027-06-01").has("Aoife, age 9: U10 or U12")
}

test "a move has a date until the day that it takes effect" {
  career =
    career_of(example_rules(), "2019-05-01", rows: [("2027-02-06", "reel", "beginner", 1, 9)])
  expect entry_lines(career, "2027-12-31")
    .has("reel beginner or novice must move up to novice from 2028-01-01 (wins)")
  expect entry_lines(career, "2028-01-01").has("reel novice must move up to novice now (wins)")
}

test "a doubtful result is flagged from the day after it" {
  career = career_of(example_rules(), "2019-05-01", rows: [("2027-02-06", "reel", "novice", 1, 9)])
  expect checks_on(career, "2027-02-06") == []
  expect checks_on(career, "2027-02-07")
    == ["Check 2027-02-06 Feis, novice reel: not counted, not yet qualified for the level"]
}

test "a need for several wins or dances says how many" {
  var rules = rules_with(`"soft_shoe": 1`, `"soft_shoe": 2`)
  rules.grades = rules.grades.map(grade => ladder.Level { ..grade, wins: 3 })
  career = career_of(rules, "2014-05-01", [("reel", "prizewinner"), ("hornpipe", "novice")])

  lines = entry_lines(career, "2027-02-06")
  expect lines.has("reel prizewinner needs 3 wins in prizewinner to count for the championship")
  expect lines.has("hornpipe novice needs 3 wins in novice for prizewinner")
  expect lines.has("championship - needs to win prizewinner in 2 soft shoe dances (reel, slip jig)")
}

test "a win that a raised starting level takes from a linked dance is flagged" {
  career = career_of(
    example_rules(),
    "2019-05-01",
    [("light jig", "novice")],
    [("2026-02-07", "light jig", "beginner", 1, 9)],
  )

  expect checks_on(career, "2027-03-17") == [
    "Check 2026-02-07 Feis, beginner light jig: not counted, below the starting level, so it isn't carried to single jig",
  ]
}

test "one win that's listed under two names for its feis counts twice, and is flagged" {
  rules = example_rules()
  pupils = sheets.read_pupils(rules, "name,born,championship\nSeán,2011-01-20,preliminary")
  [career] = sheets.read_results(rules, pupils, """
    pupil,date,feis,dance,level,place,competed
    Seán,2027-02-06,St Brigid's Feis,championship,preliminary,1,9
    Seán,2027-02-06,Brigid's Feis,championship,preliminary,1,9
    """)
    else panic("there's one pupil")

  expect career.allowed_levels(rules.championship_event(), date("2027-02-07")) == [0, 1]
  expect checks_on(career, "2027-02-06") == []
  expect checks_on(career, "2027-02-07")
    == ["Check 2027-02-06, preliminary championship: 2 wins on one day"]
}

test "a win whose year is mistyped into the future is flagged" {
  career = career_of(
    example_rules(),
    "2016-05-14",
    [("reel", "novice")],
    [("2062-10-10", "reel", "novice", 1, 9)],
  )

  expect entry_lines(career, "2027-03-17").last()
    == "Check 1 result dated after 2027-03-17: not counted"
}
