import ./helpers { career_of, date, example_rules, rules_with }
import ./ladder
import ./rulebook { Championship, Rulebook }

fn needs_in(career: Career, event: Str, on: Str) -> List<Need> {
  remaining(career, career.rules.event(event), date(on))
}

test "each win that counts leaves one fewer to get" {
  career = career_of(
    example_rules(),
    "2012-05-01",
    [("championship", "preliminary")],
    [
      ("2027-02-06", "championship", "preliminary", 1, 4),
      ("2027-03-06", "championship", "preliminary", 1, 9),
      ("2027-04-03", "championship", "preliminary", 1, 9),
    ],
  )

  expect needs_in(career, "championship", "2027-03-06") == [:wins(0, 2)]
  expect needs_in(career, "championship", "2027-03-07") == [:wins(0, 1)]
  expect needs_in(career, "championship", "2027-04-04") == []
  expect needs_in(career, "reel", "2027-03-06") == []
}

test "a young dancer needs the age as well as the wins" {
  career = career_of(
    example_rules(),
    "2021-05-01",
    [("reel", "novice"), ("hornpipe", "prizewinner")],
    [("2027-02-06", "reel", "novice", 1, 9)],
  )

  expect needs_in(career, "reel", "2027-02-06") == [:wins(1, 1), :age(2)]
  expect needs_in(career, "reel", "2027-02-07") == [:age(2)]
  expect needs_in(career, "hornpipe", "2027-02-07") == [:age(2)]
}

test "she is old enough for a level at exactly its lowest age" {
  career = career_of(example_rules(), "2020-05-01", [("reel", "prizewinner")])
  expect needs_in(career, "reel", "2027-12-31") == [:age(2)]
  expect needs_in(career, "reel", "2028-01-01") == [:top_grade_wins(1)]
}

test "a top grade win is needed only while it would help toward the championship" {
  starts = [("reel", "prizewinner"), ("light jig", "prizewinner"), ("slip jig", "prizewinner")]
  career =
    career_of(example_rules(), "2014-05-01", starts, [("2027-02-06", "reel", "prizewinner", 1, 9)])

  expect needs_in(career, "slip jig", "2027-02-06") == [:top_grade_wins(1)]
  expect needs_in(career, "light jig", "2027-02-06") == []
  expect needs_in(career, "championship", "2027-02-06")
    == [:dances(:soft, 1, [0, 3]), :dances(:hard, 1, [4, 5])]

  expect needs_in(career, "slip jig", "2027-02-07") == []
  expect needs_in(career, "championship", "2027-02-07") == [:dances(:hard, 1, [4, 5])]
}

test "every dance that a shoe lacks is asked for" {
  var rules = example_rules()
  rules.championship =
    rules.championship.map(held => Championship { ..held, soft_shoe: 2, hard_shoe: 2 })
  expect needs_in(career_of(rules, "2014-05-01"), "championship", "2027-02-06")
    == [:dances(:soft, 2, [0, 3]), :dances(:hard, 2, [4, 5])]
}

test "a dance that she has won isn't offered as a second prerequisite" {
  rules = rules_with(`"soft_shoe": 1`, `"soft_shoe": 2`)
  career = career_of(
    rules,
    "2014-05-01",
    [("reel", "prizewinner")],
    [("2027-02-06", "reel", "prizewinner", 1, 9)],
  )
  expect needs_in(career, "championship", "2027-02-07")[0] == :dances(:soft, 1, [3])
  expect needs_in(career, "reel", "2027-02-07") == []
}

test "no wins are asked for where no placing counts" {
  rules = rules_with(`[{ "places": 3, "competed": 5 }]`, "[]")
  expect needs_in(career_of(rules, "2019-05-01"), "reel", "2027-02-06") == []
}

test "nothing is needed for a championship that she has reached or outgrown, or that isn't held" {
  starts = [("reel", "prizewinner")]
  open_grades = rules_with(`"closes_grades": true`, `"closes_grades": false`)
  champion = career_of(open_grades, "2014-05-01", starts + [("championship", "preliminary")])
  expect needs_in(champion, "reel", "2027-02-06") == []

  grades_only = Rulebook { ..example_rules(), championship: none }
  expect needs_in(career_of(grades_only, "2014-05-01", starts), "reel", "2027-02-06") == []

  junior = Championship {
    soft_shoe: 1,
    hard_shoe: 1,
    levels: [ladder.Level { name: "junior", max_age: 11 }],
  }

  outgrown = career_of(Rulebook { ..example_rules(), championship: junior }, "2014-05-01", starts)
  expect needs_in(outgrown, "championship", "2027-02-06") == []
  expect needs_in(outgrown, "reel", "2027-02-06") == []
}

test "no wins are asked for in a top grade that she has outgrown" {
  rules = Rulebook {
    ..example_rules(),
    grades: [
      ladder.Level { name: "only", max_age: 11, placings: example_rules().grades[0].placings },
    ],
  }

  career = career_of(rules, "2015-05-01")
  expect needs_in(career, "reel", "2027-12-31") == [:top_grade_wins(1)]
  expect needs_in(career, "reel", "2028-01-01") == []
}

test "no dances are asked for if the top grade can't be won" {
  open_top = example_rules().grades[2]
  top = each(ladder.Level { ..open_top, max_age: 17 }, ladder.Level { ..open_top, placings: [] })

  rules = Rulebook { ..example_rules(), grades: [top] }
  expect needs_in(career_of(rules, "2005-05-01"), "championship", "2027-02-06") == []
}

test "no wins are asked for once she's too old for every age group" {
  rules = rules_with(`"min_age": 15`, `"min_age": 15, "max_age": 17`)
  career = career_of(rules, "2009-05-01")
  expect needs_in(career, "reel", "2027-12-31") == [:wins(1, 1)]
  expect needs_in(career, each("reel", "championship"), "2028-01-01") == []
}
