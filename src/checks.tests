import ./career { Refusal }
import ./helpers { career_of, date, example_rules, rules_with }

// For each of her results that's taken for a mistake, why it wasn't allowed.
fn mistakes(career: Career) -> List<Refusal?> {
  career.history.map(judged => {
    if not is_mistake(career, judged) { return none }

    :not_allowed(refusal) = judged.verdict else panic("a result that counts is no mistake")
    refusal
  })
}

test "a result below her starting level is no mistake, but one above her level is" {
  career = career_of(
    example_rules(),
    "2016-05-01",
    [("reel", "novice")],
    [("2025-02-01", "reel", "beginner", 1, 9), ("2027-02-06", "reel", "prizewinner", 1, 9)],
  )

  expect mistakes(career) == [none, :level(:not_qualified)]
}

test "a result below her starting level is no mistake if it would change no linked dance" {
  (single_jig, place) = each(("novice", 1), ("beginner", 4))
  career = career_of(
    example_rules(),
    "2016-05-01",
    [("light jig", "novice"), ("single jig", single_jig)],
    [("2026-02-07", "light jig", "beginner", place, 9)],
  )

  expect mistakes(career) == [none]
}

test "a result below a dated move is flagged from its day, whatever else is wrong with it" {
  (born, starts) = each(
    ("2016-05-14", List<(Str, Str)>()),
    ("2010-05-14", []),
    ("2025-05-14", []),
    ("2016-05-14", [("reel", "novice")]),
    ("2016-05-14", [("championship", "preliminary")]),
  )

  career = career_of(
    rules_with(`"prizewinner", "min_age": 7`, `"prizewinner"`),
    born,
    starts,
    [("2027-02-05", "reel", "beginner", 1, 9), ("2027-02-06", "reel", "beginner", 1, 9)],
    [("reel", "prizewinner", "2027-02-06")],
  )

  expect career.history[0].verdict != :not_allowed(:level(:moved_up))
  expect career.history[1].verdict == :not_allowed(:level(:moved_up))
  expect mistakes(career)[1] == :level(:moved_up)
}

test "an old grade result is no mistake if she starts in the championship" {
  career = career_of(
    example_rules(),
    "2014-05-01",
    [("championship", "preliminary")],
    [
      ("2025-02-01", "reel", "novice", 1, 9),
      ("2027-02-06", "championship", "preliminary", 1, 9),
      ("2027-03-06", "championship", "preliminary", 1, 9),
    ],
  )

  expect mistakes(career) == [none, none, none]
}

test "a grade result is flagged from the day of a dated move in the championship" {
  career = career_of(
    example_rules(),
    "2016-05-01",
    each(List<(Str, Str)>(), [("championship", "preliminary")]),
    [("2027-02-05", "reel", "beginner", 1, 9), ("2027-02-06", "hornpipe", "beginner", 1, 9)],
    [("championship", "open", "2027-02-06")],
  )

  expect mistakes(career) == [none, :is_championship_dancer]
}
