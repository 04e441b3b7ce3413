import ./helpers { career_of, date, example_rules, rules_with }
import ./rulebook { Rulebook }

fn moves_in(career: Career, event: Str, on: Str) -> List<Text> {
  number = career.rules.event(event)
  compulsory(career, number, date(on)).map(move => {
    "{career.rules.levels(number)[move.to].name} from {move.from} by {move.cause}"
  })
}

test "a move is listed from the win until she dances the new level" {
  career = career_of(example_rules(), "2019-05-01", rows: [
    ("2027-02-06", "reel", "beginner", 2, 9),
    ("2028-02-05", "reel", "novice", 8, 9),
  ])

  expect moves_in(career, "reel", "2027-02-06") == ["novice from 2032-01-01 by age"]
  expect moves_in(career, "reel", "2027-02-07") == ["novice from 2028-01-01 by wins"]
  expect moves_in(career, "reel", "2028-02-05") == ["novice from 2028-01-01 by wins"]
  expect moves_in(career, "reel", "2028-02-06") == []
}

test "a move is put off until she is old enough" {
  career = career_of(
    example_rules(),
    "2021-05-01",
    [("reel", "novice")],
    [("2027-02-06", "reel", "novice", 1, 9)],
  )

  expect moves_in(career, "reel", "2027-03-01") == ["prizewinner from 2029-01-01 by wins"]
}

test "the win limit brings a move forward" {
  career = career_of(
    example_rules(),
    "2012-05-01",
    [("championship", "preliminary")],
    [
      ("2027-02-06", "championship", "preliminary", 1, 9),
      ("2027-03-06", "championship", "preliminary", 1, 9),
      ("2027-04-03", "championship", "preliminary", 1, 9),
    ],
  )

  expect moves_in(career, "championship", "2027-04-03") == ["open from 2028-01-01 by wins"]
  expect moves_in(career, "championship", "2027-04-04") == ["open from 2027-04-04 by wins"]
}

test "outgrowing two levels at once is one move" {
  rules = rules_with(`"name": "novice",`, `"name": "novice", "max_age": 11,`)
  career = career_of(rules, "2016-05-01")
  expect moves_in(career, "reel", each("2027-03-01", "2030-03-01"))
    == ["prizewinner from 2029-01-01 by age"]
}

test "a move in force is followed by the next one" {
  rules = rules_with(`"name": "novice",`, `"name": "novice", "max_age": 14,`)
  expect moves_in(career_of(rules, "2014-05-01"), "reel", "2027-03-01")
    == ["novice from 2027-01-01 by age", "prizewinner from 2030-01-01 by age"]
}

test "a move is listed once on the day that it takes effect" {
  career =
    career_of(example_rules(), "2019-05-01", rows: [("2027-02-06", "reel", "beginner", 2, 9)])
  expect moves_in(career, "reel", "2028-01-01") == ["novice from 2028-01-01 by wins"]
}

test "two moves that fall due on one day are one move, to the higher level" {
  career = career_of(rules_with(`"at_once"`, `"next_year"`), "2019-05-01", rows: [
    ("2027-02-06", "light jig", "beginner", 1, 9),
    ("2027-03-06", "light jig", "novice", 1, 9),
  ])

  expect moves_in(career, "single jig", "2027-04-03") == ["prizewinner from 2028-01-01 by wins"]
}

test "a move after the end of the calendar isn't listed" {
  career =
    career_of(example_rules(), "9990-05-01", rows: [("9999-02-06", "reel", "beginner", 1, 9)])
  expect moves_in(career, "reel", "9999-12-31") == []
}

test "outgrowing every level at once is no move" {
  grades: List<Level> = [
    Level { name: "novice", max_age: 18, move_up: :at_once },
    Level { name: "prizewinner", max_age: 18 },
  ]

  career = career_of(Rulebook { ..example_rules(), grades }, "2012-05-01")
  expect moves_in(career, "reel", "2027-03-01") == []
}

test "her teacher's move is listed from when it takes effect until she dances its level" {
  career = career_of(
    example_rules(),
    "2020-06-01",
    rows: [("2028-02-05", "reel", "prizewinner", 8, 9)],
    moves: [("reel", "novice", "2026-10-01"), ("reel", "prizewinner", "2026-11-01")],
  )

  expect moves_in(career, "reel", "2026-09-30") == ["novice from 2026-10-01 by teacher"]
  expect moves_in(career, "reel", "2026-11-01")
    == ["novice from 2026-10-01 by teacher", "prizewinner from 2028-01-01 by teacher"]
  expect moves_in(career, "reel", "2028-02-05") == ["prizewinner from 2028-01-01 by teacher"]
  expect moves_in(career, "reel", "2028-02-06") == []
}

test "the earliest move to a level is named, and on one date it isn't the teacher's" {
  (from, reel, hornpipe) = each(
    ("2027-12-31", "2027-12-31 by teacher", "2027-12-31 by teacher"),
    ("2028-01-01", "2028-01-01 by wins", "2028-01-01 by age"),
    ("2028-01-02", "2028-01-01 by wins", "2028-01-01 by age"),
  )

  career = career_of(
    example_rules(),
    "2015-05-01",
    rows: [("2027-02-06", "reel", "beginner", 1, 9)],
    moves: [("reel", "novice", from), ("hornpipe", "novice", from)],
  )

  on = each("2027-03-01", "2028-03-01")
  expect moves_in(career, "reel", on) == ["novice from {reel}"]
  expect moves_in(career, "hornpipe", on) == ["novice from {hornpipe}"]
}

test "her teacher's move into the lowest level isn't listed" {
  career = career_of(example_rules(), "2019-05-01", moves: [("reel", "beginner", "2027-01-01")])
  expect moves_in(career, "reel", each("2026-03-01", "2027-03-01"))
    == ["novice from 2032-01-01 by age"]
}

test "her teacher's move in the championship is listed only once she can enter it" {
  career = career_of(example_rules(), "2014-05-01", moves: [
    ("championship", "preliminary", "2027-01-01"),
    ("championship", "open", "2027-06-01"),
  ])

  expect moves_in(career, "championship", "2026-12-31") == []
  expect moves_in(career, "championship", each("2027-01-01", "2027-06-01"))
    == ["open from 2027-06-01 by teacher"]
}
