import ./helpers { example_rules, rules_with }

fn problem_with(original: Str, replacement: Str) -> Text {
  _ = rules_with(original, replacement) catch e { return "{e}" }
  "no problem"
}

test "names are found whatever their case" {
  rules = example_rules()
  expect rules.competition(" Slip Jig", "NOVICE ") == Competition { event: 3, level: 1 }
  expect rules.competition("waltz", "novice") fails UnknownName.event("waltz")
  expect rules.competition("Reel", "expert") fails UnknownName.level("reel", "expert")
}

test "names are found whatever their case in the rules" {
  rules = rules_with(`"name": "novice"`, `"name": "Novice"`)
  expect rules.competition("reel", "novice") == Competition { event: 0, level: 1 }
}

test "the rules have no competition past their last event or level" {
  rules = example_rules()
  expect rules.has(Competition { event: 5, level: 2 })
    and rules.has(Competition { event: 6, level: 1 })
  expect not rules.has(Competition { event: 5, level: 3 })
  expect not rules.has(Competition { event: 6, level: 2 })
  expect not rules.has(Competition { event: 7, level: 0 })
}

// The problem with the smallest rules there can be, once one piece of their text is replaced.
fn smallest_problem(original: Str, replacement: Str) -> Text {
  smallest = [
    `{ "age_on": "january_1", "age_groups": [{ "name": "all" }],`,
    `"judging": { "ties": "highest_place", "merged_ages": "own_group", "merged_levels": "own_group" },`,
    `"dances": [{ "name": "reel", "shoe": "soft" }], "grades": [{ "name": "open" }] }`,
  ].join("\n")
  _ = Rulebook.parse(smallest.replace(original, replacement)) catch e { return "{e}" }
  "no problem"
}

test smallest_problem {
  "january_1", "competition_day"                 => "no problem"
  `{ "name": "all" }`, ""                        => "needs at least one age group"
  `{ "name": "reel", "shoe": "soft" }`, ""       => "needs at least one dance"
  `{ "name": "open" }`, ""                       => `"grades": needs at least one level`
  `"open"`, `"open", "win_limit": 2`             => `"grades": the last level can't have a win_limit`
  `"open"`, `"open", "wins": 3, "win_limit": 2`  => `"grades[0]": win_limit is below wins`
  `"open"`, `"open", "min_age": 9, "max_age": 8` => `"grades[0]": min_age is above max_age`
}

test "a misspelled or missing rule is refused" {
  expect problem_with(`"max_age": 11,`, `"max_aeg": 11,`)
    == `"grades[0]": line 22: max_aeg isn't allowed here. Did you mean max_age?`
  expect problem_with(`"ties": "highest_place", `, "") == `"judging.ties": is needed`
  expect problem_with(`"min_age": 7,`, `"move_up": "at_once",`)
    == `"grades": every level but the last needs a move_up, and the last can't have one`
}

test "numbers that make no sense are refused" {
  expect problem_with(`"competed": 20`, `"competed": 0`)
    == `"grades[1].placings[1].competed": must be at least 1`
  expect problem_with(`"min_age": 4`, `"min_age": 8`) == `"age_groups[0]": min_age is above max_age`
  expect problem_with(`"min_age": 7,`, `"max_age": 17,`)
    == `"grades": the age limits can't go down or leave a gap from one level to the next`
}

test "two things can't share a name" {
  expect problem_with(`"name": "slip jig"`, `"name": "Reel"`)
    == `each dance needs a name of its own`
  expect problem_with(`"name": "novice"`, `"name": "beginner"`)
    == `each grade needs a name of its own`
  expect problem_with(`"name": "open"`, `"name": "Preliminary"`)
    == `"championship": each level needs a name of its own`
  expect problem_with(`"name": "U8"`, `"name": " "`) == `each age group needs a name of its own`
}

test "a link joins two different dances of the rules" {
  expect problem_with(`"to": "single jig"`, `"to": "hop jig"`)
    == "a link has to spell its dances as they are in dances"
  expect problem_with(`"to": "single jig"`, `"to": "light jig"`)
    == `"links[0]": a dance can't be linked to itself`
}

test "a championship that nobody could reach is refused" {
  expect problem_with(`"soft_shoe": 1`, `"soft_shoe": 2`) == "no problem"
  expect problem_with(`"soft_shoe": 1`, `"soft_shoe": 3`)
    == "the championship asks for more soft or hard shoe dances than count for it"
  expect problem_with(`"name": "reel"`, `"name": "Championship"`)
    == "a dance can't be called championship"
}
