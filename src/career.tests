import random
import ./helpers { Row, career_of, date, example_rules, rules_with }

fn Career.allowed(self, event_name: Str, on: Str) -> List<Text> {
  event = @rules.event(event_name)
  @allowed_levels(event, date(on)).map(level => @rules.levels(event)[level].name)
}

fn Career.verdicts(self) -> List<Verdict> { @history.map(judged => judged.verdict) }

test "a win moves her up in that dance alone, and only in a full field" {
  career = career_of(
    example_rules(),
    "2016-05-01",
    [("reel", "novice"), ("hornpipe", "novice")],
    [("2027-02-06", "reel", "novice", 1, 5), ("2027-02-06", "hornpipe", "novice", 1, 4)],
  )

  expect career.verdicts() == [:win, :no_win(:too_few(5))]
  expect career.allowed("reel", "2027-02-06") == ["novice"]
  expect career.allowed("reel", "2027-02-07") == ["prizewinner"]
  expect career.allowed("hornpipe", "2027-02-07") == ["novice"]
  expect career.allowed("slip jig", "2027-02-07") == ["beginner"]
}

test "results are judged in the order of their dates" {
  career = career_of(example_rules(), "2016-05-01", rows: [
    ("2027-03-06", "reel", "novice", 1, 9),
    ("2027-02-06", "reel", "beginner", 3, 9),
  ])

  expect career.verdicts() == [:win, :win]
  expect career.allowed("reel", "2027-03-07") == ["prizewinner"]
}

test "a result at a level that she couldn't enter changes nothing" {
  career = career_of(example_rules(), "2016-05-01", rows: [
    ("2027-02-06", "reel", "beginner", 1, 9),
    ("2027-02-06", "reel", "novice", 1, 9),
  ])

  expect career.verdicts() == [:win, :not_allowed(:level(:not_qualified))]
  expect career.allowed("reel", "2027-02-07") == ["beginner", "novice"]
}

test "dancing the higher level closes the lower one, even without a win" {
  career = career_of(example_rules(), "2016-05-01", rows: [
    ("2027-02-06", "reel", "beginner", 1, 9),
    ("2027-03-06", "reel", "novice", 9, 9),
  ])

  expect career.allowed("reel", "2027-03-07") == ["novice"]
}

test "she can enter nothing until an age group takes her" {
  career = career_of(example_rules(), "2023-05-01")
  expect career.allowed("reel", "2027-12-31") == []
  expect career.allowed("reel", "2028-01-01") == ["beginner"]
}

test "groups that overlap let her dance up an age" {
  career = career_of(rules_with(`"U12", "min_age": 10`, `"U12", "min_age": 8`), "2017-05-01")
  expect career.age_groups(date("2027-06-01")).map(group => group.name) == ["U10", "U12"]
}

test "a repeated result, or one from before she was born, is refused" {
  rules = example_rules()
  expect career_of(rules, "2016-05-01", rows: [
    ("2027-02-06", "reel", "beginner", 1, 9),
    ("2027-02-06", "reel", "beginner", 2, 9),
  ]) fails BadPerformance { index: 1, problem: :repeated }

  expect career_of(rules, "2016-05-01", rows: [
    ("2016-04-30", "reel", "beginner", 1, 9),
  ]) fails BadPerformance { index: 0, problem: :before_birth }
}

test "a link carries a win one way" {
  rules = example_rules()
  light = career_of(rules, "2016-05-01", rows: [("2026-02-07", "light jig", "beginner", 1, 9)])
  expect light.allowed("single jig", "2027-01-01") == ["novice"]
  expect light.allowed("slip jig", "2027-01-01") == ["beginner"]

  single = career_of(rules, "2016-05-01", rows: [("2026-02-07", "single jig", "beginner", 1, 9)])
  expect single.allowed("light jig", "2027-01-01") == ["beginner"]
}

test "a carried win isn't carried on again" {
  rules = rules_with(`"links": [`, `"links": [{ "from": "reel", "to": "light jig" }, `)
  career = career_of(rules, "2016-05-01", rows: [("2026-02-07", "reel", "beginner", 1, 9)])
  expect career.allowed("light jig", "2027-01-01") == ["novice"]
  expect career.allowed("single jig", "2027-01-01") == ["beginner"]
}

test "a result can reach along a chain of links, by making a later one count" {
  rules = rules_with(`"links": [`, `"links": [{ "from": "reel", "to": "light jig" }, `)
  starts = [("single jig", "novice")]
  jig: Row = ("2026-03-07", "light jig", "novice", 1, 9)
  reel: Row = ("2026-02-07", "reel", "beginner", 1, 9)
  expect career_of(rules, "2016-05-01", starts, [jig]).allowed("single jig", "2026-04-04")
    == ["novice"]
  expect career_of(rules, "2016-05-01", starts, [jig, reel]).allowed("single jig", "2026-04-04")
    == ["prizewinner"]
}

test "a win isn't carried to a level that she hasn't reached, or kept for later" {
  career = career_of(
    example_rules(),
    "2016-05-01",
    [("light jig", "novice")],
    [("2026-02-07", "light jig", "novice", 1, 9), ("2026-03-07", "single jig", "beginner", 1, 9)],
  )

  expect career.allowed("single jig", "2026-03-07") == ["beginner"]
  expect career.allowed("single jig", "2027-01-01") == ["novice"]
}

const prizewinner: List<(Str, Str)> = [
  ("reel", "prizewinner"),
  ("light jig", "prizewinner"),
  ("slip jig", "prizewinner"),
  ("hornpipe", "prizewinner"),
]

test "the championship needs a win in each kind of shoe" {
  career = career_of(example_rules(), "2014-05-01", prizewinner, [
    ("2027-02-06", "reel", "prizewinner", 1, 9),
    ("2027-02-06", "slip jig", "prizewinner", 1, 9),
    ("2027-02-06", "hornpipe", "prizewinner", 1, 4),
    ("2027-03-06", "hornpipe", "prizewinner", 1, 5),
  ])

  expect career.allowed("championship", "2027-03-06") == []
  expect career.allowed("championship", "2027-03-07") == ["preliminary"]
  expect career.allowed("reel", "2027-03-07") == ["prizewinner"]
}

test "two wins in one dance are one dance, and some dances don't count" {
  career = career_of(rules_with(`"soft_shoe": 1`, `"soft_shoe": 2`), "2014-05-01", prizewinner, [
    ("2027-02-06", "hornpipe", "prizewinner", 1, 9),
    ("2027-02-06", "light jig", "prizewinner", 1, 9),
    ("2027-02-06", "reel", "prizewinner", 1, 9),
    ("2027-03-06", "reel", "prizewinner", 1, 9),
    ("2027-04-03", "slip jig", "prizewinner", 1, 9),
  ])

  expect career.allowed("championship", "2027-04-03") == []
  expect career.allowed("championship", "2027-04-04") == ["preliminary"]
}

test "a link can't stand in for a hard shoe win" {
  rules = rules_with(`"links": [`, `"links": [{ "from": "reel", "to": "hornpipe" }, `)
  career =
    career_of(rules, "2014-05-01", prizewinner, [("2027-02-06", "reel", "prizewinner", 1, 9)])
  expect career.allowed("championship", "2027-03-06") == []
}

test "dancing a championship closes the grades only if the rules say so" {
  closes = each(true, false)
  rules = rules_with(`"closes_grades": true`, "\"closes_grades\": {closes}")
  career = career_of(rules, "2014-05-01", prizewinner, [
    ("2027-02-06", "reel", "prizewinner", 1, 9),
    ("2027-02-06", "hornpipe", "prizewinner", 1, 9),
    ("2027-03-06", "championship", "preliminary", 7, 9),
  ])

  expect career.allowed("slip jig", "2027-03-06") == ["prizewinner"]
  expect career.allowed("slip jig", "2027-03-07").is_empty() == closes
}

test "a result can close another dance, by making a later championship count" {
  rows: List<Row> = [
    ("2027-02-06", "reel", "prizewinner", 1, 9),
    ("2027-03-06", "championship", "preliminary", 7, 9),
  ]

  without = career_of(example_rules(), "2014-05-01", prizewinner, rows)
  expect without.allowed("slip jig", "2027-03-07") == ["prizewinner"]

  hornpipe: Row = ("2027-02-13", "hornpipe", "prizewinner", 1, 9)
  qualified = career_of(example_rules(), "2014-05-01", prizewinner, rows + [hornpipe])
  expect qualified.allowed("slip jig", "2027-03-07") == []
}

test "the grades stay closed after she outgrows the championship" {
  levels = [ladder.Level { name: "junior", max_age: 12 }]
  junior = rulebook.Championship { soft_shoe: 1, hard_shoe: 0, closes_grades: true, levels }
  career = career_of(
    Rulebook { ..example_rules(), championship: junior },
    "2014-05-01",
    prizewinner,
    [("2027-02-06", "reel", "prizewinner", 1, 9), ("2027-03-06", "championship", "junior", 7, 9)],
  )

  expect career.allowed("championship", "2027-12-31") == ["junior"]
  expect career.allowed(each("championship", "reel"), "2028-01-01") == []
}

test "a pupil who starts in the championship needs no prerequisites" {
  career = career_of(
    example_rules(),
    "2014-05-01",
    [("championship", "preliminary")],
    [
      ("2025-02-01", "reel", "novice", 1, 9),
      ("2027-02-06", "championship", "preliminary", 1, 9),
      ("2027-03-06", "championship", "preliminary", 1, 9),
    ],
  )

  expect career.verdicts() == [:not_allowed(:is_championship_dancer), :win, :win]
  expect career.allowed("championship", "2027-03-07") == ["preliminary", "open"]
  expect career.allowed("championship", "2028-01-01") == ["open"]
}

test "nobody has the prerequisites of a championship that isn't held" {
  career = career_of(Rulebook { ..example_rules(), championship: none }, "2014-05-01")
  expect not career.has_prerequisites(date("2027-02-06"))
}

// Each row has the ways in which one word might be typed.
const feis_words: List<List<Text>> = [
  ["St", "ST", "St."],
  ["Brigid's", "Brigid’s", "Brigids", "Brigid`s"],
  ["Féile", "FÉILE", "Feile", "Fe\u{301}ile"],
  ["1", "#1", "(1)"],
  ["2", "#2", "(2)"],
  ["Ceilí", "ceili"],
]

const word_gaps: List<Text> = [" ", "  ", "\u{a0}", "\u{200b} ", "-", " – ", ", ", "\n"]

fn random_spelling(edit rng: random.Rng, words: [Size]) -> Text {
  var name = ""
  for word in words {
    name.add(feis_words[word][rng.below(feis_words[word].size)])
    name.add(word_gaps[rng.below(word_gaps.size)])
  }

  name
}

test "a feis is told from another by its words, and not by how they're typed" (seed: u64) {
  var rng = random.new(seed)
  words: List<Size> = List.filled_by(1 + rng.below(4), _ => rng.below(feis_words.size))
  var other_words = copy words
  if rng.below(2) == 0 {
    other_words[rng.below(words.size)] = rng.below(feis_words.size)
  }

  rules = example_rules()
  pupil = Pupil { name: "Aoife", born: date("2016-05-01") }
  performances = [words, other_words].map(name => Performance {
    date: date("2027-02-06"),
    feis: random_spelling(edit rng, name),
    competition: rules.competition("reel", "beginner"),
    outcome: Outcome { overall: placing.Standing { place: 1, competed: 9 } },
  })

  if other_words == words {
    expect Career.new(rules, pupil, performances) fails BadPerformance {
      index: 1,
      problem: :repeated,
    }
  } else {
    expect Career.new(rules, pupil, performances).verdicts() == [:win, :win]
  }
}

test "a linked win from before a dated move isn't carried to her new level, but a later one is" {
  (won_on, level) = each(("2026-10-10", "novice"), ("2027-01-01", "prizewinner"))
  career = career_of(
    example_rules(),
    "2016-05-14",
    [("light jig", "novice")],
    [(won_on, "light jig", "novice", 1, 8)],
    [("single jig", "novice", "2027-01-01")],
  )

  expect career.allowed("single jig", "2026-12-31") == ["beginner"]
  expect career.allowed("single jig", "2027-03-17") == [level]
}

test "a win from before a dated move is still carried from her old level" {
  career = career_of(
    example_rules(),
    "2016-05-14",
    rows: [("2026-10-10", "light jig", "beginner", 2, 11)],
    moves: [("light jig", "novice", "2026-12-01")],
  )

  expect career.allowed("light jig", "2026-11-30") == ["beginner", "novice"]
  expect career.allowed("light jig", "2026-12-01") == ["novice"]
  expect career.allowed("single jig", "2027-01-01") == ["novice"]
}

test "a dated move waits until she's old enough, and opens no level on the way" {
  career = career_of(example_rules(), "2020-06-01", moves: [("reel", "prizewinner", "2026-11-01")])
  expect career.allowed("reel", "2027-12-31") == ["beginner"]
  expect career.allowed("reel", "2028-01-01") == ["prizewinner"]
}

test "a dated move doesn't bring her down from a level that she has won or grown into" {
  moves = [("reel", "novice", "2027-01-01"), ("hornpipe", "beginner", "2029-01-01")]
  career = career_of(
    example_rules(),
    "2016-05-14",
    rows: [("2026-02-07", "reel", "beginner", 1, 9), ("2026-03-07", "reel", "novice", 1, 9)],
    moves: moves,
  )

  expect career.allowed("reel", "2027-01-01") == ["prizewinner"]
  expect career.allowed("hornpipe", "2029-01-01") == ["novice"]
}

test "a dated move into the championship needs no prerequisites, and may close the grades" {
  closes = each(true, false)
  rules = rules_with(`"closes_grades": true`, "\"closes_grades\": {closes}")

  // If she's born in 2018, she's first old enough on that day.
  (born, from) = each(("2014-05-01", "2027-01-01"), ("2018-05-01", "2025-06-01"))
  level = each("preliminary", "open")
  career = career_of(rules, born, [("reel", "novice")], moves: [("championship", level, from)])

  expect career.allowed("championship", "2026-12-31") == []
  expect career.allowed("reel", "2026-12-31") == ["novice"]
  expect career.allowed("championship", "2027-01-01") == [level]
  expect career.allowed("reel", "2027-01-01").is_empty() == closes
}
