import ./helpers { example_rules, rules_with }

fn problem_with(original: Str, replacement: Str) -> Text {
  _ = rules_with(original, replacement) catch e { return "{e}" }
  "no problem"
}

test "names are found whatever their case" {
  rules = example_rules()
  expect rules.competition(" Slip Jig", "NOVICE ") == Competition { event: 3, level: 1 }
  expect rules.competition("waltz", "novice") fails UnknownName.event("waltz")
  expect rules.competition("Reel", "expert") fails UnknownName.level("reel", "expert")
}

test "a misspelled or missing rule is refused" {
  expect problem_with(`"max_age": 11,`, `"max_aeg": 11,`)
    == `"grades[0]": line 22: max_aeg isn't allowed here. Did you mean max_age?`
  expect problem_with(`"ties": "highest_place", `, "") == `"judging.ties": is needed`
  expect problem_with(`"min_age": 7,`, `"move_up": "at_once",`)
    == `"grades": every level but the last needs a move_up, and the last can't have one`
}

test "numbers that make no sense are refused" {
  expect problem_with(`"competed": 20`, `"competed": 0`)
    == `"grades[1].placings[1].competed": must be at least 1`
  expect problem_with(`"min_age": 4`, `"min_age": 8`) == `"age_groups[0]": min_age is above max_age`
  expect problem_with(`"min_age": 7,`, `"max_age": 17,`)
    == `"grades": the age limits can't go down or leave a gap from one level to the next`
}

test "two things can't share a name" {
  expect problem_with(`"name": "slip jig"`, `"name": "Reel"`)
    == `each dance needs a name of its own`
  expect problem_with(`"name": "novice"`, `"name": "beginner"`)
    == `each grade needs a name of its own`
  expect problem_with(`"name": "U8"`, `"name": " "`) == `each age group needs a name of its own`
}

test "a link joins two different dances of the rules" {
  expect problem_with(`"to": "single jig"`, `"to": "hop jig"`)
    == "a link has to spell its dances as they are in dances"
  expect problem_with(`"to": "single jig"`, `"to": "light jig"`)
    == `"links[0]": a dance can't be linked to itself`
}

test "a championship that nobody could reach is refused" {
  expect problem_with(`"soft_shoe": 1`, `"soft_shoe": 2`) == "no problem"
  expect problem_with(`"soft_shoe": 1`, `"soft_shoe": 3`)
    == "the championship asks for more soft or hard shoe dances than count for it"
  expect problem_with(`"name": "reel"`, `"name": "Championship"`)
    == "a dance can't be called championship"
}
