import /src/helpers { example_rules, rules_with }

const columns = "pupil,date,feis,dance,level,place,tied,competed,merged,group_place,group_competed"

fn careers_from(rows: Str) -> List<Career> {
  rules = example_rules()
  read_results(rules, read_pupils(rules, pupils_sheet), "{columns}\n{rows}")
}

fn results_problem(rows: Str) -> Text {
  _ = careers_from(rows) catch e { return "{e}" }
  "no problem"
}

// The cells from `place` on, in a row that's otherwise right.
fn outcome_problem(cells: Str) -> Text {
  results_problem("Aoife,2027-02-06,Cork,reel,beginner,{cells}")
}

test "each result goes to its pupil, with its tie and its merge" {
  careers = careers_from(
    "SEÁN,2027-02-06,Cork,reel,novice,2,3,9,Levels,1,4\nAoife,2027-02-06,Cork,reel,beginner,,,7,,,"
  )
  expect careers[0].history.map(judged => judged.performance.outcome)
    == [Outcome { overall: Standing { competed: 7 } }]
  expect careers[1].history.map(judged => judged.performance.outcome) == [
    Outcome {
      overall: Standing { competed: 9, place: 2, tied: 3 },
      merge: Merge { kind: :levels, own_group: Standing { competed: 4, place: 1 } },
    },
  ]
}

test "a tie within her own group counts as the rules say" {
  (ties, verdict) =
    each(("highest_place", career.Verdict.win), ("lowest_place", :no_win(:lost_on_tie)))
  rules = rules_with("highest_place", ties)
  sheet = "{columns},group_tied\nAoife,2027-02-06,Cork,reel,beginner,4,2,12,levels,3,6,2"
  careers = read_results(rules, read_pupils(rules, pupils_sheet), sheet)
  expect careers[0].history.map(judged => judged.verdict) == [verdict]
}

// The cells for place, tied and competed.
fn standing_cells(standing: Standing) -> Text {
  place = standing.place else return ",,{standing.competed}"
  "{place},{standing.tied},{standing.competed}"
}

const outcome_columns = "place,tied,competed,merged,group_place,group_tied,group_competed"

test "every cell of an outcome is read from its own column" (outcome: Outcome) {
  merge_cells = match outcome.merge {
    some(merge) => "{merge.kind},{standing_cells(merge.own_group)}"
    none => ",,,"
  }

  rules = example_rules()
  pupils = read_pupils(rules, pupils_sheet)
  sheet = """
    pupil,date,feis,dance,level,{outcome_columns}
    Aoife,2027-02-06,Cork,reel,beginner,{standing_cells(outcome.overall)},{merge_cells}
    """
  if outcome.overall.place is not none
      and outcome.merge is some(merge)
      and merge.own_group.place is none {
    expect read_results(rules, pupils, sheet) fails SheetError {
      line: 2,
      message: "group_place is blank, though she was placed",
    }
  } else {
    expect read_results(rules, pupils, sheet)[0].history.map(judged => judged.performance.outcome)
      == [outcome]
  }
}

test results_problem {
  "Niamh,2027-02-06,Cork,reel,novice,1,,9,,,"  => "line 2: there is no pupil called Niamh"
  "Aoife,2027-02-30,Cork,reel,novice,1,,9,,,"  => "line 2: date has to be a date such as 2027-03-17"
  "Aoife,2027-02-06,Cork,waltz,novice,1,,9,,," => `line 2: the rules have no dance called "waltz"`
  "Aoife,2007-02-06,Cork,reel,novice,1,,9,,,"  => "line 2: this result is from before Aoife was born"
}

test "a repeated result is refused, but two feiseanna on one day are not" {
  first = "Aoife,2027-02-06,Cork,reel,beginner,1,,9,,,\nSeán,2027-02-06,Cork,reel,novice,1,,9,,,\n"
  expect results_problem("{first}aoife,2027-02-06,CORK,Reel,beginner,2,,9,,,")
    == "line 4: an earlier line has the same pupil, date, feis, dance and level"
  expect results_problem("{first}Aoife,2027-02-06,Cobh,reel,beginner,2,,9,,,") == "no problem"
}

test outcome_problem {
  "5,,5,,,"                    => "no problem"
  "4,2,5,,,"                   => "no problem"
  "6,,5,,,"                    => "line 2: competed is too few for that place and tie"
  "4,3,5,,,"                   => "line 2: competed is too few for that place and tie"
  "1,,,,,"                     => "line 2: competed is blank"
  "0,,5,,,"                    => "line 2: place has to be a whole number, at least 1"
  "1,,99999999999999999999,,," => "line 2: competed has to be a whole number, at least 1"
  ",2,5,,,"                    => "line 2: tied is filled in, but place is blank"
  "1,,5,yes,1,3"               => "line 2: merged has to be ages, levels or blank"
  "1,,5,,1,3"                  => "line 2: the group columns are filled in, but merged is blank"
  "1,,5,ages,1,"               => "line 2: group_competed is blank"
  "1,,5,ages,1,6"              => "line 2: group_competed is more than competed"
  "1,,5,ages,,3"               => "line 2: group_place is blank, though she was placed"
  " , ,9, , , "                => "no problem"
  ",,9,ages,2,3"               => "no problem"
}

// The cells are place, tied, competed, merged, group_place and group_competed.
test "a place in her own group that the whole field's rules out is refused" {
  last_but_first = "9,,9,levels,1,5"
  swapped_places = "1,,9,ages,4,5"
  tie_left_out = "1,3,6,levels,1,5"
  expect outcome_problem(each(last_but_first, swapped_places, tie_left_out))
    == "line 2: the group columns don't fit her place and tie in the whole field"
}

type Rival { marks: Int, is_in_her_group: Bool }

// Her own marks are 1.
fn standing_among(rivals: [Rival]) -> Standing {
  Standing {
    competed: 1 + rivals.size,
    place: 1 + rivals.count(rival => rival.marks > 1),
    tied: 1 + rivals.count(rival => rival.marks == 1),
  }
}

// Her standings overall and in her group, in every competition that adds up to `more` rivals.
fn real_standings(rivals: [Rival], more: Int) -> Set<(Standing, Standing)> {
  own_group = rivals.filter(rival => rival.is_in_her_group)
  var standings = Set.of([(standing_among(rivals), standing_among(own_group))])
  if more == 0 { return standings }

  for marks in 0..3 {
    for is_in_her_group in [true, false] {
      standings.add_all(real_standings(rivals + [Rival { marks, is_in_her_group }], more - 1))
    }
  }

  standings
}

test "a merged result is read exactly when some competition could have ended that way" {
  rules = example_rules()
  pupils = read_pupils(rules, pupils_sheet)
  real = real_standings([], 4)
  standings = Set.of(real.map(pair => pair.0))
  for overall in standings {
    for own_group in standings {
      sheet = """
        pupil,date,feis,dance,level,{outcome_columns}
        Aoife,2027-02-06,Cork,reel,beginner,{standing_cells(overall)},ages,{standing_cells(own_group)}
        """
      if real.has((overall, own_group)) {
        expect read_results(rules, pupils, sheet)[0].history.size == 1
      } else {
        expect read_results(rules, pupils, sheet) fails SheetError { line: 2, .. }
      }
    }
  }
}

test "a repeated result is refused even if its apostrophe is curly" {
  expect results_problem("""
    Aoife,2027-02-06,St Brigid's Feis,reel,beginner,1,,9,,,
    Aoife,2027-02-06,St Brigid’s Feis,reel,beginner,1,,9,,,
    """)
    == "line 3: an earlier line has the same pupil, date, feis, dance and level"
}

// The verdict on one beginner reel, whose cells are those of `outcome_columns`.
fn verdict_on(rules: Rulebook, cells: Str) -> career.Verdict {
  sheet =
    "pupil,date,feis,dance,level,{outcome_columns}\nAoife,2027-02-06,Cork,reel,beginner,{cells}"
  read_results(rules, read_pupils(rules, pupils_sheet), sheet)[0].history[0].verdict
}

test "leaving out group_tied never changes a verdict, and is refused only where it might" {
  ties = each(placing.TieRule.all)
  (merged_ages, merged_levels) = (each(placing.MergeRule.all), each(placing.MergeRule.all))
  var rules = rules_with(`"places": 3, "competed": 5`, `"places": 1, "competed": 2`)
  rules.judging = placing.Judging { ties, merged_ages, merged_levels }
  (kind, merge_rule) = each(("ages", merged_ages), ("levels", merged_levels))

  for (overall, own_group) in real_standings([], 4) {
    place = own_group.place else panic("she's placed in each of these")
    filled_in = "{standing_cells(overall)},{kind},{standing_cells(own_group)}"
    blank = "{standing_cells(overall)},{kind},{place},,{own_group.competed}"
    real_verdict = verdict_on(rules, filled_in)
    is_needed = ties == :lowest_place and merge_rule == :own_group and overall.tied > 1
    verdict = verdict_on(rules, blank) catch SheetError(e) {
      expect e.line == 2 and e.message.contains("group_tied") == is_needed

      // A blank is otherwise a 1, which the whole field's standing may rule out.
      expect is_needed or not Standing { ..own_group, tied: 1 }.is_within(overall)
      continue
    }

    expect verdict == real_verdict
    expect not is_needed
  }
}
